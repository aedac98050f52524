# Soccer Tryout Tier Board

A web page that places young players into teams, after correcting for generous and strict
evaluators, and shows who needs another look. It has no server, and keeps its data in the browser.
It's written in Stet, whose pages are experimental, and it has only been tried in Chromium.

    stet run --watch    # serves the page, which opens on a made-up sample
    stet test
    stet prove
    stet release        # writes the site to site/dist

## Using it

1. **Import a sheet,** or type into **Scores**. A sheet has `Name` and `Age` columns, perhaps `Bib`
   and `Goalkeeper`, and then a column for each evaluator, or `Evaluator` and `Score` columns, or
   `Evaluator` and a column for each skill. For a volunteer's own sheet, a name in **Marked by** acts
   as the `Evaluator` column. Any sheet may have a `Day` or `Session` column, and the **Day** box
   serves the rows that give none. Later sheets are merged in by bib or name. The preview names new
   goalkeepers, evaluators, skills and days, the columns that are skipped and the children whose
   details would change. A sheet is refused if it's unclear which column to read, which of two
   namesakes a row is about, or whether someone is a goalkeeper. Each skill's column has a tick box,
   and so has a column that would become a new evaluator. It starts ticked unless the column has only
   blanks or dashes. An unticked column is skipped, whatever is in it.
2. On the **Board**, set each team's size, oldest age and goalkeepers from its menu. Drag a card to
   pin that child to a column, and the teams are proposed again around the pin. While you hold the
   card, the page says who else would move, or just how many if that's more than four. Click a name for the scores and the reason.
3. **Evaluators** shows who marks high or low, and who is linked to whom.
4. **Second look** pairs each child in doubt with a fresh evaluator. Print the slips, which show no
   ratings or teams, and type in the scores that come back. Each is kept once you press Enter or
   leave its box, even if the list changes, and they count once you save them. What's printed stays listed until its score is in.

The last 100 changes, but not printing, can be undone until the page is reloaded or another tab saves. The
**Tryout** menu downloads the rosters, or a copy for another coach. The page warns before anything
but the untouched sample is replaced.

## How a sheet is read

- **Names match** whatever their capitals. Straight and curly apostrophes are the same, and so is any
  run of spaces. That goes for children, evaluators, skills, days, teams and headings, in a sheet or
  a form, and the first spelling stays. Any other misspelling, even a missing accent, is a new child.
- **A known name with a new bib** is a new child, since namesakes exist. The preview warns of each new
  child who shares a name, and gives the bibs. If the one who's entered has no bib, it becomes theirs.
- **A tryout that was saved with two spellings** of one name keeps both. If they're children, they're
  namesakes, so each needs a bib, and so do their rows. If they're evaluators, skills or days, the one
  that's spelled exactly alike is used, or else the first.
- **Where tabs separate the cells,** a quoted cell never takes in a tab. Those quotation marks are just
  text. Lines between two quotation marks with no tab among them are still one cell.
- **With other separators** nobody can tell, so the preview names each row where a cell runs over
  several lines. Importing anyway loses any rows inside that cell. A quotation mark that's never
  closed gets the sheet refused. Two on one line, as in `"fast,9,5'2"`, make one cell of what's between.
- **A lone ditto mark,** straight or curly, is refused in a column that's read, naming the row.
- **A position's parts** are separated by slashes, commas, "or" or "and". It makes a goalkeeper if a
  whole part is G, GK, Goal, Goalie, Keeper, Goalkeeper or Goal keeper, in any capitals. Any other
  position that mentions goal, keeper or GK is refused, and so is a number, which might be a mark.
  A yes or a tick makes a goalkeeper too, and all else a field player, even "G.K." or "Portero".
  "Not wing or goal" has a goalkeeper's part, so check the preview, which names the new goalkeepers.
- **A dash, "n/a" or "absent"** under `Evaluator`, or in **Marked by**, counts as empty. Any other word
  is an evaluator's name, even "none" or "NA", and the preview names the new ones.
- **Exact names.** If a tryout has two spellings of a name, a name that's a ditto mark, or an
  evaluator called "-" or the like, its scores download with an empty `Exact names` column, so that
  they import as they were. In a sheet with that heading, every name is taken as it's spelled, apart
  from capitals, and the preview says so.

## Forms and other tabs

- **Saving a form** changes only what was edited in it, and only for the child, team, evaluator or
  skill that it was opened for. Anything else that another tab has changed stays, though the form
  goes on showing what it opened with. If both edit one field, the later save wins.
- **If that one is gone, or the tryout was replaced,** nothing changes, and the page says why. Opening
  a saved copy replaces the tryout, even if it's a copy of the same one. A score that's still being
  typed then is dropped.
- **An import** goes ahead only on a preview of the tryout as it now is.
- Browsers have no lock, so if two tabs save within a few milliseconds, one change may be lost.

## Marks, skills and days

- **A mark** is one evaluator's number for one child and one skill, with a named day or none. It
  replaces only a mark for the same child, evaluator, skill and day, and a sheet with two such is
  refused. Skills and days match as names do. A plain score is a mark for Overall, with no day.
- **One score.** Each skill is averaged over its days. The evaluator's score for the child is the
  weighted average of the skills that they marked, rounded once, to a tenth, half up. Ratings, links,
  flags and "Seen by" use that score. Any mark ends that evaluator's printed pairing and unsaved
  score for the child.
- **Skills,** in the Tryout menu, adds, renames and removes skills, and sets weights from 1 to 5.
  Weights act within one evaluator's score, so they do nothing if each evaluator marks one skill.
  Removing a skill removes its marks. Overall has a weight too, but can't be renamed or removed.
- **A child's sheet** has each skill's plain, uncorrected average, and every mark, to add, change or
  clear. A score box sets the Overall mark with no day. Where that evaluator has other marks for the
  child, it shows their score and leads to the marks.
- **A sheet is refused** while a ticked column would make a new evaluator with a skill's name, or a
  new skill with the name in **Marked by** or that of an evaluator who's already in the tryout.
- **Download the scores** has a row for each child, evaluator and day, and a column for each skill,
  once any mark has a day or another skill. Imported as a new tryout, it gives the same children and
  marks. It has no weights, which only a saved copy carries.

## Pairs

- **Goes with,** on a child's sheet, names one other child, their *partner*, or nobody, and shows on
  both sheets. A child who's in another pair isn't offered. Making or ending a pair moves nobody and
  changes no pin. Removing a child ends their pair.
- **Each card** says "With Bo" if the two are in the same column, and "Apart from Bo" if not. That
  isn't a doubt, and the ratings propose the teams without regard to pairs.
- **Pinning either child** pins both to that column, as one step, even if the other was pinned
  elsewhere. Unpinning either unpins both.
- **Reloads, saved copies and imports** into the open tryout keep the pairs. Spreadsheets and slips
  don't carry them.

## The rules that it keeps

The proofs are about the rules in site/src/rules, which work out the board from a tryout. Most of
the claims are on `Standings.new`, and promises.stet defines their words.

**What comes before and after those rules is only tested.** That's reading a sheet and matching its
rows to children, the forms and dragging, reloads, saved copies, Undo, and all that the page draws,
prints or downloads. So if a sheet is misread, the board follows the wrong ages, goalkeepers or
scores. "How a sheet is read" says where that can happen.

Below, a *ranked* child has a score and no pin. A *circle* is a group of evaluators who are linked
by shared children, and the *main* one saw the most children.

| Rule | Proved | Only tested |
|-|-|-|
| Each child is in exactly one column | The columns list each child of the tryout once. | |
| A missing score never counts as zero | A score can't be zero. A child has a rating if and only if they have a score. Their average is never below their lowest score, and their rating is that average, corrected for those who scored them. A child with no score is flagged, and only a pin can put them on a team. | The exact average, and the size of the correction. |
| An evaluator's marks for a child count as one score | An evaluator has a score for a child if and only if they gave a mark. It's between their lowest and highest marks, and is worked out again when a mark or a weight changes. | That it's the weighted average of just the skills that were marked, its rounding, and each skill's average. |
| No mark is lost to one for another day or skill | Setting a mark changes no other mark. Adding, renaming or weighing a skill changes none, and removing a skill removes only its own. | That days match as names do. |
| Plain scores give the board that they did before there were skills | A lone Overall mark is its own score. | The rest, by the tests from before. |
| Evaluators are compared only through a chain of shared children | Evaluators are corrected together only if such a chain joins them. All of a child's evaluators are in one circle. A child outside the main circle is flagged, though still ranked with the others. No close call crosses circles. | Who marks high or low and by how much, which circle is the main one, and that one circle's scores don't change another's ratings. |
| No team is over its size or age limit | It holds of every board, whatever is pinned, and for goalkeepers too. | |
| Nobody is passed over | Children are ranked by corrected rating, and a tie goes to whoever was entered first. No ranked child is left out while a team that they're young enough for has room. If a ranked field player is below such a team, it's full, and the only weaker children it picked are goalkeepers, no more than it asks for. | That a team puts a weaker goalkeeper ahead only if it would otherwise be short. |
| An accepted pin is followed | The child ends up in that column, and no other pinned child moves, apart from their partner. A pin is refused only if the child or their partner is too old, or other pins leave too few places. It's dropped only if its team has gone, the child is too old, or the team has more pins than places. | Which pins are dropped, and how many, when a team has too many. |
| Pinning one child of a pair never leaves the other behind | After an accepted pin, both are pinned and in that column. Unpinning either unpins both, and nobody else. A later change to an age or a team can still drop one of the two pins. | |
| A pair goes both ways | A child goes with at most one other, who is in the tryout and goes with them. Making or ending a pair changes no pin or score, and ends no pair but that child's own. | That a pair changes no place or flag. |
| A tryout with no pairs behaves as it did | | All of it, by the tests from before. |
| A team gets its goalkeepers | A team goes short only if pins and goalkeepers hold all its places, or every ranked goalkeeper who's young enough is on it or above it. | That no team is short while one above has an extra who'd fit it. |
| Goalkeepers are held back when, and only when, it fills a place | A ranked goalkeeper is never left out while a weaker child is picked for a team that they're young enough for. Holding back changes the board only if that fills more goalkeepers' places, or if a team would otherwise be short while one above has an extra who'd fit it. | That it helps in that second case, which is the usual one. Also that each hold fills a place, that none is missed, who is held, and the reason that's given. |
| A stronger goalkeeper is never below a weaker one | It holds of any two ranked goalkeepers who are each young enough for the other's team. Where anyone was held back, it's checked on every call. | That putting them in order always works, and leaves no more places unfilled. |
| A second look is fresh | Each child in doubt is paired with an available evaluator who hasn't scored them, if there is one. | How the work is shared. |
| Close calls are flagged | A close call is always between two unpinned children in different columns. Two such field players of the main circle are both flagged if the lower one is young enough for the higher team, and the chance of error reaches the level that you chose. | The estimate of that chance, which rival is named, and close calls that involve a goalkeeper. Some of those are missed (see Limits). |
| A printed pairing stays | It's on the list whatever the ratings are, and no child is listed twice. Its evaluator is available and hasn't scored the child. Changes to marks, pins, pairs, skills, evaluators or a child's details end it only if its score is in, or its evaluator is unavailable or gone. | That printing fixes every pairing on the list. |
| A place that's lost to an unlinked child is flagged | Only a linked, unpinned child is told that they may move up, and only to a higher team that they're young enough for. | That every child who could move up is told, and which team is named. |
| An unticked column stays out | | That the sheet is read as if it didn't have that column. |
| An import loses no row, and adds no second child with one name, unless the preview says so | | All of it, on drawn spellings, bibs and quotation marks. |
| Downloaded scores import as the same children and marks | | All of it, on drawn marks and on odd names. |
| Saving a form changes only what was edited in it | Given what a child's or a team's form opened with, what it holds and what's there now, each edited detail is saved and every other stays. | That the forms pass those three rightly, all the other forms, and that nothing is saved once the subject or the tryout has gone. |
| The board can always be worked out | Working out the ratings, teams, reasons, flags and pairings always ends, and never crashes, with the three exceptions below. | That it ends in good time. |

**Where the proofs stop.**

- Working out the board could crash if it runs out of stack, if the teams ask for a billion
  goalkeepers, or if a rating doesn't come out as a number, which is checked on every call. The
  first is tested on 300 goalkeepers, and the last on a chain of 150 evaluators.
- The search for which goalkeepers to hold back isn't proved, so its answer is checked on every
  call. The answer must do better than holding nobody, place everyone who was held, and keep the
  goalkeepers in order. If no answer passes, nobody is held back. So a search that never held anyone
  would meet every claim. Tests check that it finds the holds, and that its cache and shortcuts
  change no answer.
- The goalkeepers' rules are tested on drawn tryouts of up to 40 children, 10 teams and 24
  goalkeepers, on 100,000 small ones that are crowded with goalkeepers, and on clubs of 60. A slow
  model that tries every way checks those with up to 13 children, and 400 larger ones with up to 7
  goalkeepers. The limit on the search is tested on 40 clubs of up to 400 children, by the memory
  that it takes. Some mistakes show once in a million, so after a change to keepers.stet,
  draft.stet, picking.stet or keeper_order.stet, run `stet test site/src/rules/keepers.tests --for 10m`.

## What was decided where the brief is silent

- **Scores** run from 1 to 10, in tenths. A zero in a sheet is read as not seen, and the preview says
  so. An age is a whole number, as the association counts it for the season.
- **A skill** can't be given a name that means something else in a sheet, such as Age, Position or
  Total, since its marks wouldn't survive a download and an import. For the same reason, the scores
  download with a column for each skill if an evaluator has such a name, or is called Overall.
- **A day** keeps the spelling that it was first given, and days are listed in that order. A dash or
  "n/a" names no day. A sheet with both a `Day` and a `Session` column is refused.
- **A row with no evaluator** is accepted in any layout, as long as it has no marks. A mark that's
  given again with the same number isn't counted as replaced.
- **The correction** is a least-squares fit of score = ability + the evaluator's lean. It corrects
  for marking high or low, but not for using more or less of the scale.
- **Unlinked evaluators** are corrected only among themselves. The main circle is the one that saw
  the most children. Children outside it are still ranked with everyone else, on ratings that may be
  on a different scale, so each is flagged "Not linked" and goes on the second-look list.
  A linked, unpinned child who'd be in a higher column if every unpinned one of those were left in
  Not placed is marked "May move up", unless they're a close call. Either way their sheet names the
  team. That alone doesn't put them on the list.
- **Each team in turn** takes the goalkeepers that it asks for, and then the strongest children left
  who are young enough. A tie goes to the child who was entered first.
- **Goalkeepers.** A team takes the strongest who are young enough. When a further one is next by
  rating, it takes them too, unless holding them back gives the lower teams a goalkeeper that they'd
  otherwise go without. That's judged by picking the rest of the teams both ways.
  - Only an unpinned goalkeeper with a score, who is young enough, can fill a team's need. A team
    whose places are all pinned needs nobody.
  - One may be held back just to bring up a younger one's turn, if that fills a place. Whoever is
    held back gets a place on a lower team.
  - The lower teams take a held goalkeeper in their turn, who passes over a team only if that's what
    it takes to fill the place. Nobody else passes over a team in this draft, so the only young
    goalkeeper can still be a higher team's first pick.
  - No team has an unpinned extra goalkeeper who is young enough for a lower team that is short of
    one and has a place that no pin or goalkeeper holds. That comes first in the rare case where
    filling that place leaves a team further down without one.
  - Of two unpinned goalkeepers who could swap teams, the stronger is never on the lower one. If the
    draft leaves two the wrong way round, the teams pick again to fill the same goalkeepers' places.
    This time any goalkeeper is held back or passes over a team, if and only if the others are too
    few or too old for those places. If that would leave an extra whom a short team could use, they
    fill every place that they can. It usually comes to just swapping the two, but others can move.
  - Picking again never leaves more places unfilled. Very rarely it's a different place, since no
    goalkeeper may pass a team that's short.
  - A hold that only brings up a turn is judged by the first draft. Picking again sometimes fills
    more, so pinning that goalkeeper to the team that they earned may turn out to cost no place.
    That showed in about 1 of 8,000 drawn tryouts that were mostly goalkeepers.
  - With 300 children and 25 goalkeepers, the board is worked out in about 50 ms. With 100
    goalkeepers and six age limits, it can take a second or more.
  - The search has a limit, which is counted in work and so is the same on every machine. After
    about four seconds nobody is held back, and the board says so. Then a team may be short below
    one with an extra. That has only been seen with 80 goalkeepers or more. The plain averages'
    board has a search of its own, and so does the one without any unlinked children. So a change
    can take about twelve seconds at worst.
- **A close call** is a place that a child in another column could have had, where the chance that
  the two belong the other way round is at least 1 in 3, or the level that you choose. That chance is
  an estimate, which assumes that every evaluator is equally noisy. A pinned child is never one.
  Nor is a goalkeeper who'd be held back anyway. That's judged by whether the others are young enough
  to take over, so where age limits differ it can ask for a look that wouldn't change the place.
- **Printed slips.** **Print slips** fixes each pairing that it prints, which the browser's own
  Print doesn't. A fixed pairing ends only when that evaluator's score for that child is saved,
  either of them is removed, the evaluator is marked unavailable, or you press **Start a new list**.
  Until then the child is listed and counted, if need be as "No longer in doubt". Any other child in
  doubt is marked "Not printed yet", and is paired with the fixed ones counted in each load.
  - Undoing the change that ended a pairing brings it back, even over one that was printed since.
  - Printing isn't a step to undo, and the slips stay valid when an earlier change is undone.
- **A pin** is refused if the child is too old or every place is pinned. It's dropped, with a notice,
  if a later change makes it impossible.
- **A pair's pin** is refused for both if either child is too old, or if the other children's pins
  leave fewer than two places. If a later change to an age or a team makes just one of their pins
  impossible, only that one is dropped, since a pin that fits is never taken out. The notice names
  the child, and the cards say if the two are then apart.
- **Goes with** is searched by typing, and adds the bib where two children have one name. Choosing
  another child ends the pair that was there. Leaving the box accepts a whole name, takes an empty
  box as nobody, and takes back any other words.

## Limits

- A tie between two goalkeepers can decide who is on which team, with nobody flagged.
- Where age limits differ, a better score can move a child down a team, with no warning. It's rare
  for a field player. A goalkeeper who wins a second look may then be held back for a lower team.
- A team may take the only goalkeeper who is young enough for a lower team, which is shown as short.
- Holding a goalkeeper back can leave another child out, while a younger team has an empty place.
- A team that shrinks may split a pinned pair, though dropping another pin would have kept it whole.
- A new evaluator may be sent to watch just one child. That lone score settles nothing, and can
  shift every rating alike.
- A child in doubt who is pinned to Not placed still goes on a slip, until they're removed.
- Two columns with one heading are one evaluator, even if two people filled them in. Their children
  are then compared with no chain between them.
- An import never clears a mark, so a zero or a blank in a corrected sheet leaves the old one.
- If several files are dropped on the import, only the first is read, and nothing says so.
- The downloaded rosters don't say who isn't linked.
- A reload loses the second-look score that's still being typed.
- Escape on a child's sheet drops the score that's being typed, and clearing a skill's only mark
  takes its row away.
- Enter in **Goes with** takes the first match, so "Ed" may choose Fred, and "No" ends the pair.
- Undo stops after 100 steps, so a child who was removed before those can't be brought back.

## Stet's parts

It uses the look, sortable, data_table, undo, uploads, icons, dialog, menus, tabs, toasts, tooltips,
combobox and shortcuts. It leaves data_table's grid, which edits only the fixed fields of a record,
while the score columns come and go with the evaluators. An evaluator's marks on a child's sheet are
a plain table, since data_table's columns were too wide for three days on a phone. It leaves panes,
since the board has any number of equal columns.
