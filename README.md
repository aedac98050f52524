# Soccer Tryout Tier Board

A web page, written in Stet, that places young players into ability tiers. SPEC.md has the brief.
