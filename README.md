# Soccer Tryout Tier Board

A web page that places young players into teams, after correcting for generous and strict
evaluators, and shows who needs another look. It has no server, and keeps its data in the browser.
It's written in Stet, whose pages are experimental, and it has only been tried in Chromium.

    stet run --watch    # serves the page, which opens on a made-up sample
    stet test
    stet prove
    stet release        # writes the site to site/dist

## Using it

1. **Import a sheet,** or type into **Scores**. A sheet has `Name` and `Age` columns, perhaps `Bib`
   and `Goalkeeper`, and then a column for each evaluator, or else `Evaluator` and `Score` columns.
   Later sheets are merged in by bib or name.
2. On the **Board**, set each team's size, oldest age and goalkeepers from its menu. Drag a card to
   pin that child to a column, and the teams are proposed again around the pin. While you hold the
   card, the page says who else would move. Click a name for the scores and the reason.
3. **Evaluators** shows who marks high or low, and who is linked to whom.
4. **Second look** pairs each child in doubt with a fresh evaluator. Print the slips, which show no
   ratings or teams, and type in the scores that come back.

Changes can be undone until the page is reloaded or another tab saves. The **Tryout** menu downloads
the rosters, or a copy for another coach.

## The rules that it keeps

The rules are in site/src/rules. The proofs are about what those files work out. That the page
draws and prints their answers faithfully is only tested.

| Rule | Proved | Only tested |
|-|-|-|
| Each child is in exactly one column | The columns list each child once. | |
| A missing score never counts as zero | A score can't be zero. A child has a rating if and only if they have a score. One with none is flagged, and only a pin can put them on a team. | That a rating averages just the scores that were given, and that an import reads blanks as missing. |
| Evaluators are compared only through a chain of shared children | The evaluators who are fitted together are always joined by such a chain. Every evaluator is in a circle, and no two circles share a child. | The fit itself, and that one circle's scores don't change another's ratings. |
| No team is over its size or age limit | It holds of every board, whatever is pinned. The goalkeepers' places come from a search, and are checked against the limits on every call. | |
| Nobody is passed over | Among unpinned children with scores, none is left out while a team that they're young enough for has room, and no such team takes a lower-ranked field player in place of a higher-ranked one. | That the ranking follows the ratings, and that an accepted pin is followed. |
| Goalkeepers are held back when, and only when, it fills a place | | All of it, and the reason that's shown, on drawn tryouts and against a slow model that tries every way. |
| A second look is fresh | Each child in doubt is paired with an available evaluator who hasn't scored them, unless there is none. | Which calls are close, and how the work is shared. |

## What was decided where the brief is silent

- **Scores** run from 1 to 10, in tenths. A zero in a sheet is read as not seen, and the preview says
  so. An age is a whole number, as the association counts it for the season.
- **The correction** is a least-squares fit of score = ability + the evaluator's lean. It corrects
  for marking high or low, but not for using more or less of the scale.
- **Unlinked evaluators** are corrected only among themselves. The main circle is the one that saw
  the most children. Children outside it are still ranked with everyone else, on ratings that may be
  on a different scale, so each is flagged "Not linked" and goes on the second-look list.
- **Each team in turn** takes the goalkeepers that it asks for, and then the strongest children left
  who are young enough. A tie goes to the child who was entered first.
- **Goalkeepers.** A team takes the strongest who are young enough. When a further one is next by
  rating, it takes them too, unless holding them back gives the lower teams a goalkeeper that they'd
  otherwise go without. That's judged by picking the rest of the teams both ways.
  - Only an unpinned goalkeeper with a score, who is young enough, can fill a team's need. A team
    whose places are all pinned needs nobody.
  - One is held back only if they can fill a goalkeeper's place, and never just so that a younger
    one's turn comes. The lower teams take them in their turn, and they pass over a team only if
    that's what it takes to fill the place. Nobody else passes over a team, so the only young
    goalkeeper can still be a higher team's first pick.
  - No team has an unpinned extra goalkeeper who is young enough for a lower team that is short of
    one and has a place that no pin or goalkeeper holds. That comes first in the rare case where
    filling that place leaves a team further down without one.
  - Goalkeepers are judged one at a time. So once one has had to be held back, a weaker one who comes
    up next can get the team's last place.
  - With 300 children and 25 goalkeepers, the board is worked out in about 50 ms. With 100
    goalkeepers and six age limits, it takes a second or more.
- **A close call** is a place that a child in another column could have had, where the chance that
  the two belong the other way round is at least 1 in 3, or the level that you choose. That chance is
  an estimate, which assumes that every evaluator is equally noisy. A pinned child is never one.
  Nor is a goalkeeper who'd be held back anyway. That's judged by whether the others are young enough
  to take over, so where age limits differ it can ask for a look that wouldn't change the place.
- **A pin** is refused if the child is too old or every place is pinned. It's dropped, with a notice,
  if a later change makes it impossible.

## Stet's parts

It uses the look, sortable, data_table, undo, uploads, icons, dialog, menus, tabs, toasts, tooltips
and shortcuts. It leaves data_table's grid, which edits only the fixed fields of a record, while the
score columns come and go with the evaluators. It leaves combobox, since every choice is from a
short list, and panes, since the board has any number of equal columns.
