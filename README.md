# Soccer Tryout Tier Board

After a youth soccer tryout, each volunteer has scored only some of the children, and some mark
higher than others. This web page corrects for that, proposes teams from the most competitive down,
and shows who needs a second look. It has no server, and keeps its data in the browser.

    stet run --watch    # serves the page, which opens on a made-up sample

After the example come [the rules](#the-rules), [the limits](#limits),
[what is proved](#what-is-proved-and-what-is-only-tested) and
[a guide for programmers](#for-programmers).

## An example

1. Press **Import a sheet**, and paste this. Leave "Start a new tryout in place of this one" ticked,
   and press **Import**.

   ```
   Name,Age,Goalkeeper,Gail,Stan
   Ann,10,,9,7
   Bo,10,,,5.5
   Cy,10,,7.2,
   Di,10,yes,6,4
   Ed,10,yes,4,2
   Flo,10,,,
   ```

2. An import starts with teams of 12. In Team 1's menu, choose **Edit name and limits**, set the
   roster size to 3, and save. That form also sets a team's oldest age and its goalkeepers.
3. Press **Add team**, call it Team 2, and save. It has the limits of the team above it.

The board now looks like this:

| Team 1 | Team 2 | Not placed |
|-|-|-|
| Ann 8.0 | Cy 6.2, Close call | Flo, No scores |
| Bo 6.5, Close call | Ed 3.0 | |
| Di 5.0 | | |

Gail and Stan both saw Ann, Di and Ed, which shows that Gail marks a point high and Stan a point
low. So Bo's 5.5 is worth more than Cy's 7.2, though only just. Di is on Team 1 since it asks for a
goalkeeper. Nobody scored Flo, so she has no rating.

From here you can click a name for that child's scores and the reason for their place, or drag a
card to another column. **Second look** has slips to print for Bo, Cy and Flo. **Evaluators** shows
who marks high or low and who is linked to whom, and **Scores** lets you type scores in. The
**Tryout** menu downloads the rosters, or a copy for another coach.

## The rules

### Marks and scores

- Scores run from 1 to 10, in tenths. A missing score never counts as zero.
- A *mark* is one evaluator's number for one child and one skill, on a named day or none. It
  replaces only a mark for the same child, evaluator, skill and day. A plain score is a mark for
  Overall, with no day.
- An evaluator's marks for a child count as one score, which is what ratings, links, flags and "Seen
  by" use. Each skill is averaged over its days. The score is the weighted average of the skills
  that they marked, rounded once, to a tenth, half up.
- **Skills**, in the Tryout menu, adds, renames and removes skills, and sets weights from 1 to 5.
  Weights act within one evaluator's score, so they do nothing if each evaluator marks one skill.
  Removing a skill removes its marks. Overall has a weight too, but can't be renamed or removed.
- A skill can't have a name that means something else in a sheet, such as Age, Position or Total,
  since its marks wouldn't survive a download and an import.
- Days are listed in the order that they were first named. A dash or "n/a" names no day.
- A child's sheet shows each skill's plain, uncorrected average, and every mark, to add, change or
  clear. A score box sets the plain score. If that evaluator has other marks for the child, it shows
  their score and leads to the marks.

### Ratings

- A child's *rating* is their average score, corrected for who gave it. The correction is a
  least-squares fit of score = ability + the evaluator's lean. It corrects for marking high or low,
  but not for using more or less of the scale.
- A *circle* is a group of evaluators who are linked by a chain of shared children. They're
  corrected only among themselves. The *main* circle is the one that saw the most children.
- Children outside the main circle are ranked with everyone else, on ratings that may be on another
  scale, so each is flagged "Not linked".
- A linked, unpinned child "May move up" if they'd be in a higher column with every unpinned child
  who isn't linked left in Not placed. Their sheet names the team, and their card is marked unless
  they're a close call.

### Teams

- Each child is in exactly one column, and no team is over its size or its age limit. An age is a
  whole number, as the association counts it for the season.
- Pinned children are placed first. Then each team in turn, from the top, takes the goalkeepers that
  it asks for, and then the strongest children left who are young enough. A tie goes to the child
  who was entered first.
- A child with no score is flagged, and only a pin can put them on a team.

### Goalkeepers

A coach could put it to a parent like this.

1. Each team needs its goalkeepers, so it picks them first. It takes the strongest who are young
   enough, even if a field player has a higher rating.
2. Any other goalkeeper is picked by rating like everyone else, so a team may have an extra.
3. But if a lower team would then go without a goalkeeper, the extra is *held back*. Whoever is held
   back always gets a place on a lower team.
4. Of two goalkeepers who could swap teams, the stronger is never on the lower one.

Only a goalkeeper with a score and no pin is picked or held back. A team whose places are all pinned
needs nobody. [The search](#the-search-for-goalkeepers-to-hold-back) has the fine print.

### Pins

- Dragging a card pins that child to a column, as does **Placement** on their sheet, and the teams
  are proposed again around the pin. While you hold the card, the page names who else would move. If
  that's more than four children, it gives only their number.
- A pin is refused if the child is too old, or every place is pinned. It's dropped, with a notice
  that names the child, if a later change makes it impossible. A pin that still fits is never
  dropped.

### Pairs

- **Goes with**, on a child's sheet, names one other child as their *partner*, or nobody, and shows
  on both sheets. A child who's in another pair isn't offered, and namesakes are shown with their
  bibs.
- You search that box by typing. Leaving it accepts a whole name, takes an empty box as nobody, and
  takes back any other words.
- Choosing another partner ends the pair, and so does removing either child. Making or ending a pair
  moves nobody and changes no pin, and the teams are proposed without regard to pairs.
- Each card says "With Bo" if the two are in one column, and "Apart from Bo" if not. That isn't a
  doubt.
- Pinning either child pins both, as one step, even if the other was pinned elsewhere. It's refused
  for both if either is too old, or if other children's pins leave fewer than two places. Unpinning
  either unpins both, but a later change to an age or a team can drop just one of the two pins.
- Reloads, saved copies and imports into the open tryout keep the pairs. Spreadsheets and slips
  don't carry them.

### Second looks

- A child is *in doubt* if they have no score, aren't linked, or are a close call. "May move up"
  isn't a doubt. Each child in doubt is paired with an available evaluator who hasn't scored them,
  if there is one.
- A *close call* is a place that a child in another column could have had, where the chance that the
  two belong the other way round is at least 1 in 3, or the level that you choose. That chance is an
  estimate, which assumes that every evaluator is equally noisy.
- A pinned child is never a close call, and nor is a goalkeeper who'd be held back anyway. That's
  judged by whether the others are young enough to take over, so where age limits differ, the page
  can ask for a look that wouldn't change the place.
- The slips show no ratings or teams. **Print slips** fixes each pairing that it prints, which the
  browser's own Print doesn't.
- A fixed pairing ends only when a mark from that evaluator for that child is saved, either of them
  is removed, the evaluator is marked unavailable, or you press **Start a new list**. Until then the
  child is listed and counted, if need be as "No longer in doubt". Any other child in doubt is
  marked "Not printed yet", and the fixed pairings count in each evaluator's load.
- A score that you type beside a name is kept once you press Enter or leave its box, even if the
  list then changes. It counts once you press **Save new scores**, and any mark from that evaluator
  for that child takes its place.

### Names

- Names match whatever their capitals. Straight and curly apostrophes are the same, and so is any
  run of spaces. Any other difference, even a missing accent, makes another name. That goes for
  children, evaluators, skills, days, teams and headings, in a sheet or a form, and the first
  spelling stays.
- A sheet's rows are matched to children by bib, or else by name. A known name with a new bib is a
  new child, since namesakes exist. But if the one who's entered has no bib, it becomes theirs.
- A tryout that was saved with two spellings of one name keeps both. If they're children, they're
  namesakes, so each needs a bib, and so do their rows. If they're evaluators, skills or days, the
  one that's spelled exactly alike is used, or else the first.
- In a sheet with an `Exact names` column, names are taken as they're spelled, apart from capitals.
  The warning about namesakes, the tick boxes and the checks that keep skills and evaluators apart
  still overlook the other differences.

### Importing a sheet

A sheet has `Name` and `Age` columns, and perhaps `Bib`, and `Goalkeeper` or `Position`. Then it has
a column for each evaluator, or `Evaluator` and `Score` columns, or `Evaluator` and a column for
each skill. Later sheets are merged into the open tryout.

- For a volunteer's own sheet, a name in **Marked by** acts as the `Evaluator` column. In either
  place, a dash, "n/a" or "absent" counts as empty. Any other word is a name, even "none" or "NA".
- Any sheet may have a `Day` or `Session` column, and the **Day** box serves the rows that give
  none.
- A zero is read as not seen.
- Each skill's column has a tick box, and so has a column that would become a new evaluator. It
  starts ticked unless the column has only blanks or dashes. An unticked column is skipped, whatever
  is in it.
- A position's parts are separated by slashes, commas, "or" or "and". It makes a goalkeeper if a
  whole part is G, GK, Goal, Goalie, Keeper, Goalkeeper or Goal keeper, in any capitals, so even
  "Not wing or goal" does. A yes or a tick does too. Any other position that isn't refused makes a
  field player, even "G.K." or "Portero".
- Between tabs, a quoted cell never takes in a tab, and those quotation marks are just text. Lines
  between two quotation marks with no tab among them are still one cell.
- With other separators, whatever is between two quotation marks is one cell, as in `"fast,9,5'2"`.
  Any rows inside such a cell are lost.

The preview names the new goalkeepers, evaluators, skills and days, the skipped columns, and the
children whose details would change. It counts the zeros, and the marks that would be replaced by
another number, and says if names are exact. It warns of each new child who shares a name, with the
bibs. Where tabs aren't the separator, it also warns of each row in which a cell runs over several
lines.

A sheet is refused in each of these cases.

- It's unclear which column to read, as when there's both a `Day` and a `Session`.
- It's unclear which of two namesakes a row is about.
- It's unclear whether someone is a goalkeeper. That includes an unknown answer under `Goalkeeper`,
  a position that mentions goal, keeper or GK but has no such part, and a position that's a number,
  which might be a mark.
- It has two marks for the same child, evaluator, skill and day.
- A row has a mark but no evaluator. With no marks, such a row is accepted in any layout.
- A column that's read has a lone ditto mark, straight or curly. The refusal names the row.
- A quotation mark is never closed, and tabs aren't the separator.
- A ticked column would make a new evaluator with a skill's name, or a new skill with the name in
  **Marked by** or that of an evaluator who's already in the tryout.

### Downloading the scores

- The download imports as a new tryout with the same children and marks. It has no weights, which
  only a saved copy carries.
- It has a row for each child, evaluator and day, and a column for each skill, once any mark has a
  day or a skill other than Overall. It does too if an evaluator is called Overall, or has a name
  that means something else in a sheet.
- It has an empty `Exact names` column if the tryout has two spellings of a name, a name that's a
  ditto mark, or an evaluator called "-" or the like.

### Undo and other tabs

- The last 100 changes can be undone, until the page is reloaded or another tab saves.
- Printing isn't a step to undo, and the slips stay valid when an earlier change is undone. Undoing
  the change that ended a pairing brings it back, even over one that was printed since.
- The page warns before anything but the untouched sample is replaced. Opening a saved copy replaces
  the tryout, even if it's a copy of the same one.
- Saving a form changes only what was edited in it, and only for the child, team, evaluator or skill
  that it was opened for. Anything else that another tab has changed stays, though the form goes on
  showing what it opened with. If both edit one field, the later save wins.
- If a form's subject is gone, or the tryout was replaced, nothing changes and the page says why. A
  score that's still being typed then is dropped.
- An import goes ahead only on a preview of the tryout as it now is.

## Limits

- A tie between two goalkeepers can decide who is on which team, with nobody flagged.
- Where age limits differ, a better score can move a child down a team, with no warning. It's rare
  for a field player. A goalkeeper who wins a second look may then be held back for a lower team.
- A team may take the only goalkeeper who is young enough for a lower team, which is shown as short.
- Holding a goalkeeper back can leave another child out, while a younger team has an empty place.
- A team that shrinks may split a pinned pair, though dropping another pin would have kept it whole.
- Enter in **Goes with** takes the first match, so "Ed" may choose Fred, and "No" ends the pair.
- A new evaluator may be sent to watch just one child. That lone score settles nothing, and can
  shift every rating alike.
- A child with no scores who is pinned to Not placed still goes on a slip, until they're removed.
- Two columns with one heading are one evaluator, even if two people filled them in. Their children
  are then compared with no chain between them.
- An import never clears a mark, so a zero or a blank in a corrected sheet leaves the old one.
- If several files are dropped on the import, only the first is read, and nothing says so.
- The downloaded rosters don't say who isn't linked.
- A score that's still being typed is lost by a reload on **Second look**, or by Escape on a child's
  sheet. Clearing a skill's only mark on that sheet takes its row away.
- A removed child is gone for good once there have been 100 more changes.
- Browsers have no lock, so if two tabs save within a few milliseconds, one change may be lost.
- The page has only been tried in Chromium.

## What is proved, and what is only tested

The proofs are about working out the board from a tryout. **What comes before and after that is only
tested.** That's reading a sheet and matching its names, the forms and dragging, reloads, saved
copies, Undo, and all that the page draws, prints or downloads. So if a sheet is misread, the board
follows the wrong ages, goalkeepers or scores. Imports and downloads are tested on drawn spellings,
bibs, marks and quotation marks.

The table says how much of each rule above is proved. A *ranked* child has a score and no pin.

| Subject | Proved | Only tested |
|-|-|-|
| Columns | One column for each child, and the size and age limits, are proved whatever is pinned. | |
| Missing scores | A score can't be zero. A child has a rating if and only if they have a score. Their average is never below their lowest score, and their rating is that average, corrected for those who scored them. The rule for a child with no score is proved in full. | Tests check the exact average, and the size of the correction. |
| Marks | An evaluator has a score for a child if and only if they gave a mark. It's between their lowest and highest marks, and is worked out again when a mark or a weight changes. Setting a mark changes no other. Adding, renaming or weighing a skill changes none, and removing one removes only its own. | Tests check the weighted average and its rounding, and each skill's average. |
| Circles | Evaluators are corrected together only if a chain of shared children joins them. All of a child's evaluators are in one circle. A child outside the main circle is flagged, and still ranked. No close call crosses circles. | Tests check who marks high or low and by how much, which circle is the main one, and that one circle's scores don't change another's ratings. |
| Picking | Children are ranked by rating, and then by who was entered first. No ranked child is left out while a team that they're young enough for has room. If a ranked field player is below such a team, it's full, and the only weaker children it picked are goalkeepers, no more than it asks for. | Tests check that a team puts a weaker goalkeeper ahead only if it would otherwise be short. |
| Short teams | A team goes short of a goalkeeper only if pins and goalkeepers hold all its places, or every ranked goalkeeper who's young enough is on it or above it. | Tests check that no team is short while one above has an extra who'd fit it. |
| Holding back | A ranked goalkeeper is never left out while a weaker child is picked for a team that they're young enough for. Holding back changes the board only if that fills more goalkeepers' places, or if a team would otherwise be short while one above has an extra who'd fit it. | Tests check that it helps in that second case, which is the usual one. They also check that each hold fills a place, that none is missed, who is held, and the reason that's given. |
| Goalkeepers' order | The goalkeepers' fourth rule holds of any two ranked ones who are each young enough for the other's team. Where anyone was held back, that's because it's checked on every call. | Tests check that putting them in order always works, and leaves no more places unfilled. |
| Pins | An accepted pin puts the child and any partner in that column, and moves no other pinned child. A pin is refused only if one of them is too old, or other pins leave too few places. It's dropped only if its team has gone, the child is too old, or the team has more pins than places. | Tests check which pins are dropped, and how many, when a team has too many. |
| Pairs | A child goes with at most one other, who is in the tryout and goes with them. Pinning or unpinning either does the same to both, and to nobody else. Making or ending a pair changes no pin or score, and ends no pair but that child's own. | Tests check that a pair changes no place or flag. |
| Close calls | A close call is between two unpinned children in different columns. Two such field players of the main circle are both flagged if the lower one is young enough for the higher team, and the chance of error reaches your level. | Tests check the estimate of that chance, which rival is named, and close calls that involve a goalkeeper. |
| "May move up" | Only a linked, unpinned child is told so, and only of a higher team that they're young enough for. | Tests check that every child who could move up is told, and which team is named. |
| Second looks | Each child in doubt has a fresh, available evaluator if there is one, and no child is listed twice. A printed pairing is with such an evaluator, and is listed whatever the ratings are. Changes to marks, pins, pairs, skills, evaluators or a child's details end it only if its score is in, or its evaluator is unavailable or gone. | Tests check how the work is shared, and that printing fixes every pairing on the list. |
| Forms | Given what a child's or a team's form opened with, what it holds and what's there now, each edited detail is saved and every other stays. | Tests check all the other forms, that these two pass those three things rightly, and that nothing is saved once the subject or the tryout has gone. |
| Finishing | Working out the ratings, teams, reasons, flags and pairings always ends, and never crashes, with the three exceptions below. | Tests check that it ends in good time. |

Working out the board could crash if it runs out of stack, if the teams ask for a billion
goalkeepers, or if a rating doesn't come out as a number, which is checked on every call. The first
is tested on 300 goalkeepers, and the last on a chain of 150 evaluators.

The search for which goalkeepers to hold back isn't proved, so its answer is checked on every call.
It must do better than holding nobody, place everyone who was held, and keep the goalkeepers in
order. If no answer passes, nobody is held back, so a search that never held anyone would meet every
claim. Tests check that it finds the holds, and that its cache and shortcuts change no answer.

## For programmers

The page is written in Stet, whose pages are experimental.

    stet test
    stet prove
    stet release        # writes the site to site/dist

| In site/src | What it does |
|-|-|
| rules/tryout.stet, rules/tryout/ | These hold all that people enter, which is what's saved. |
| rules/standings.stet | It works out the board. Most of the claims are on `Standings.new`, and promises.stet defines their words. |
| rules/picking.stet | It picks the teams, with draft.stet, keepers.stet and keeper_order.stet. |
| rules/sheets/ | It reads and writes spreadsheets. Start at importing.stet. |
| state.stet | It keeps the open tryout, and Undo. |
| views/ | These are the screens and forms. The page tests share views/pages.tests. |

The slow model in rules/model.tests and the spec functions repeat some of the code on purpose. Keep
them apart from it, or one slip would change both.

The page uses Stet's look, sortable, data_table, undo, uploads, icons, dialog, menus, tabs, toasts,
tooltips, combobox and shortcuts. It leaves data_table's grid, which edits only the fixed fields of
a record, while the score columns come and go with the evaluators. An evaluator's marks on a child's
sheet are a plain table, since data_table's columns were too wide for three days on a phone. It
leaves panes, since the board has any number of equal columns.

### The search for goalkeepers to hold back

- Whether to hold a goalkeeper back is judged by picking the rest of the teams both ways. One may be
  held just to bring up a younger one's turn, if that fills a place.
- The lower teams take a held goalkeeper in their turn, who passes over a team only if that's what
  it takes to fill the place. Nobody else passes over a team in this first draft.
- No team has an unpinned extra who is young enough for a lower team that is short, and has a place
  that no pin or goalkeeper holds. That comes first, even in the rare case where filling that place
  leaves a team further down without one.
- If the draft leaves two goalkeepers the wrong way round, the teams pick again to fill the same
  goalkeepers' places. This time any goalkeeper is held back or passes over a team, if and only if
  the others are too few or too old for those places. If that would leave an extra whom a short team
  could use, they fill every place that they can. It usually just swaps the two, but others can
  move.
- Picking again never leaves more places unfilled. Very rarely it's a different place, since no
  goalkeeper may pass a team that's short.
- A hold that only brings up a turn is judged by the first draft. Picking again sometimes fills
  more, so pinning that goalkeeper to the team that they earned may turn out to cost no place. That
  showed in about 1 of 8,000 drawn tryouts that were mostly goalkeepers.
- With 300 children and 25 goalkeepers, the board is worked out in about 50 ms. With 100 goalkeepers
  and six age limits, it can take a second or more.
- The search has a limit, which is counted in work and so is the same on every machine. After about
  four seconds nobody is held back, and the board says so. Then a team may be short below one with
  an extra. That has only been seen with 80 goalkeepers or more. The plain averages' board has a
  search of its own, and so does the one without any unlinked children, so a change can take about
  twelve seconds at worst.

These rules are tested on drawn tryouts of up to 40 children, 10 teams and 24 goalkeepers, on
100,000 small ones that are crowded with goalkeepers, and on clubs of 60. A slow model that tries
every way checks those with up to 13 children, and 400 larger ones with up to 7 goalkeepers. The
limit is tested on 40 clubs of up to 400 children, by the memory that the search takes. Some
mistakes show once in a million, so after a change to the picking, run
`stet test site/src/rules/keepers.tests --for 10m`.
