# Reviews

## 2027-01-09, of b418417

**Tried,** on the page unless it says otherwise:

- About 30 odd sheets, bad scores, full storage, saved data that's cut short, two tabs, Undo,
  printing, and typing in "Goes with".
- 60 children's ratings from skills and days, against a separate least-squares fit. All agreed.
- Random drags with pairs, goalkeepers and age limits. No child was lost or listed twice, no team
  broke a limit, and no partner was left behind.
- 400 children with 28,800 marks, which imported and reloaded in seconds.
- On the rules alone, 38,630 swaps of two neighbors in the ranking, to see whose place changes
  without a flag. That found bug 3.
- On the rules alone, downloading and importing 17 odd names. All came back but one with eight
  semicolons in it, whose sheet was refused.

### Bugs, worst first

Each was seen in Chromium. A board is written as Reds / Blues / Not placed.

**1. A child whose position is "Anywhere but goal" becomes a goalkeeper, and takes another's place.**
Reds has 2 places and asks for 1 goalkeeper. Blues has 1 place and asks for none. Import:

    Name,Age,Position,Gail
    Ann,10,Defender,9
    Bo,10,Midfield,7
    Cy,10,Wing,5
    Di,10,Anywhere but goal,3

- *Right:* Ann Bo / Cy / Di, with Reds shown as short of a goalkeeper. Or else a refusal, since
  README.md says that a sheet is refused if it's unclear whether someone is a goalkeeper.
- *Seen:* Ann Di / Bo / Cy, with "1 GK" on Reds. The preview says nothing of goalkeepers.
- "Goalscorer", "Defender (not GK)" and "no goalie please" make goalkeepers too, while "G/D" and "?"
  make field players. If a skill's column is headed Position, a mark of 1 makes a goalkeeper, and
  its marks are neither read nor named as skipped.

**2. "Edit details" can overwrite a different child, or take back a corrected age.** Start a tryout
with two teams and import `Name,Age,Gail` with `Ann,10,9`, `Bo,10,7` and `Cy,10,5`. Open Ann's
"Edit details" and type a bib. In a second tab, import `Name,Age,Stan` with `Wes,12,9`, `Xia,12,7`,
`Yul,12,5` and `Zed,12,3`, as a new tryout. Press Save in the first tab.

- *Right:* the form closes or is refused, since Ann isn't in this tryout. Xia stays as she is.
- *Seen:* Xia is gone, and "Ann", aged 10, has her score of 7. There's no warning.
- If the second tab just corrects Ann's age to 12, saving the bib sets it back to 10. She then moves
  back to a team for age 10 and under, and the notice names the move but not the age.

**3. A tie between two goalkeepers decides who is on which team, and nobody is flagged.** Reds and
Blues each have 2 places and ask for 1 goalkeeper. Reds is for any age, and Blues for 10 and under.
Import:

    Name,Age,Goalkeeper,Gail
    Ava,10,yes,8
    Bea,11,yes,8
    Cal,10,,6
    Dan,10,,4

- *Right:* Ava and Bea get a second look, since SPEC.md "flags placements too close to call". If Bea
  has 8.1, the board is Bea Cal / Ava Dan / nobody, and the page does flag them both.
- *Seen:* Ava Bea / Cal Dan / nobody, with no goalkeeper on Blues, and "Nobody needs a second look."
- README.md's "close call" takes two children in different columns, so it allows this. The swaps
  found 61 unflagged changes of place, and in none did the two neighbors simply trade places.

**4. Ditto marks in a skipped column make an import lose a row.** With Ann, Bo, Cy and Di entered,
paste this, with tabs between the cells:

    Name  Gail  Notes
    Ann   9     fast
    Bo    7     "
    Cy    8     "
    Di    4     slow

- *Right:* four scores, or a refusal or warning that names the row. README.md says that the preview
  names what's skipped, and a note shouldn't cost another child their score.
- *Seen:* "0 new children and 3 scores", and Cy is in Not placed with "No scores".
- If the sheet brings in the children too, Cy isn't on the board at all. A note of `"fast` and a
  later one of `tall 5'2"` lose every row after the first, up to and including the second.

**5. The second-look score that was typed last is lost on a reload.** Type 6 into a box on Second
look, stay in the box, wait five seconds and reload.

- *Right:* the 6 is still there. README.md says that they're "kept as you type".
- *Seen:* the box is empty, with no warning. It's kept only after Enter or leaving the box.

**6. Undo stops after 100 steps.** Remove a child, change 100 scores, and press Undo until it's
disabled.

- *Right:* the child is back. README.md says that changes can be undone until the page is reloaded
  or another tab saves, and gives no other limit.
- *Seen:* the 100 scores are undone, and the child and their scores are gone for good.

### For the owner to decide

These look deliberate, or could fairly be wanted, but each could hurt someone.

- **Should a known name with a new bib be a new child?** With Ann Li entered as bib 1, the row
  `Ann Li,11,10,7` adds a second Ann Li, and both get places. The preview says only "1 new child".
  A mistyped bib would do that, as would new bibs on the second day. `O'Neil` and `O’Neil` are two
  children as well, and so are names that differ by a doubled space.
- **Should two columns with one heading be one evaluator?** Two columns headed Dave, for different
  children, become one Dave. If they're two people, their children are compared with no chain
  between them, and none is marked "Not linked".
- **Should the downloaded rosters say who isn't linked?** Gail gives three children 9, 7 and 5, and
  Stan gives two others 4 and 2. With three places, Stan's two are left out, though he may just be
  strict. The board flags them, but the download shows ratings of 4.0 and 2.0 with no mark.
- **Should a team that shrinks split a pair?** Bo, his partner Ed, and Cy are pinned to Reds, which
  goes from 3 places to 2. Ed's pin is dropped, with a notice. Dropping Cy's would have kept the pair.
- **Should Enter in "Goes with" take the first match?** If Ed is in another pair, typing `Ed` and
  Enter pairs the child with Fred. Typing `No` for Nora, and Enter, ends the child's pair.
- **Should a team take the only goalkeeper who fits a lower team?** In bug 3's board, Reds has two
  and Blues has none, though Ava is young enough. README.md allows it, and Blues shows a warning.
- **Is it enough that holding goalkeepers back is mostly just tested?** Where picking straight down
  the ranking would waste a goalkeeper, which is the usual reason for a hold, the claim allows a
  board that's no better. I saw no such board, but didn't search for one. The search's limit wasn't
  reached in 500 drawn clubs of up to 300 children and 60 goalkeepers.

## 2027-01-09, of 3166ff0

The code is the same as in the review above, so its six bugs stand, and the numbers go on from there.

**Tried,** in Chromium unless it says otherwise:

- Dragging by keyboard and by touch, Escape and Undo in mid-drag, double clicks, bad numbers in a
  team's form and a mark's, a German browser's commas, and a tryout with no teams.
- Typing in a sorted or scrolled grid of 150 children, and printing that grid, the board, and the
  slips in dark mode to PDF. No score went to the wrong child, and no notice was printed.
- About 25 more sheets and files, with other separators, line ends and encodings, odd numbers, and
  dashes for blanks. That found bug 8. Odd skills and days survived a download and an import.
- Editing a tryout of 400 children and 40 evaluators. Each step took about a second at most, as does
  each letter typed in the import's Day box. Its downloaded scores gave the same board.
- On the rules alone, raising each child past the next rating, in 214,000 drawn tryouts. That found
  bug 7.
- On the rules alone, the last question above. Holding goalkeepers back changed 18,466 of 60,000
  drawn boards, and each time it left fewer goalkeepers' places unfilled.

### Bugs, worst first

Each was seen in Chromium. A board is written as its teams, from the top down.

**7. A better score moves a field player down a team.** Reds, Blues, Greens and Golds each have 2
places and ask for 1 goalkeeper. Golds is for 10 and under, and the others for any age. Import:

    Name,Age,Goalkeeper,Gail
    Ava,11,yes,9
    Bea,11,yes,8
    Cal,10,,7
    Dee,10,yes,5
    Eli,10,,4
    Fay,11,yes,2

The board is Ava Cal / Bea Eli / Fay / Dee, and each team has its goalkeeper. Change Eli's 4 to 6.

- *Right:* Eli is on Blues or higher, since nothing changed but that he did better. SPEC.md places
  children by ability, and the first board still keeps every limit.
- *Seen:* Ava Bea / Cal Dee / Eli Fay / nobody. Eli drops to Greens, and Cal to Blues. Reds has two
  goalkeepers, and Golds has none. Nobody is flagged, and Eli's sheet says "Placed by rating".
- README.md's draft allows both boards, and no claim compares them. I count it because no coach could
  explain it to a parent. It's rare: it showed twice in 4,000 drawn clubs, each with three to five
  teams of 12, of which the last was for the younger children.

**8. A dash in the Evaluator column becomes an evaluator, who is given second looks.** Reds and Blues
each have 2 places and ask for no goalkeeper. Di didn't come, so import:

    Name,Age,Evaluator,Score
    Ann,10,Gail,9
    Bo,10,Gail,7
    Cy,10,Gail,6.9
    Di,10,-,-

- *Right:* Bo and Cy are listed under "No fresh evaluator", with its warning, as they are if Di's
  cells are empty. README.md accepts a row with no evaluator, and a dash means nothing in a score or
  a day.
- *Seen:* there's no warning, and both are on a slip headed "Second look: -", which is nobody's. The
  preview does say "New evaluators: Gail and -.", but has no box to untick.
- "n/a" and "absent" become evaluators too. Scores beside "n/a" are accepted as one person's, and
  link their children to the main circle, while scores beside an empty cell are refused.

### For the owner to decide

- **Should a goalkeeper drop a team by winning a second look?** Reds, Blues and Greens each have 2
  places and ask for 1 goalkeeper, and Greens is for 10 and under. The goalkeepers are Ava 9, Bea 6.9
  and Dee 5, and the field players Cal 7 and Eli 3. Only Dee is over 10. Bea is on Blues, "Just behind
  Cal (Reds)". If she then outscores Cal, she's held back for Greens, which had no goalkeeper. That's
  README.md's rule, but nothing warns of it. Such a drop showed 39 times in bug 7's 4,000 clubs.
- **Should holding a goalkeeper back cost another child their place?** Reds has 2 places for 10 and
  under, and asks for no goalkeeper. Blues has 2 for any age, and asks for 1. Ava 9, the goalkeeper,
  and Bo 8 are 10, while Cy 6 and Di 4 are 11. The board is Bo / Ava Cy, so Di is left out and Reds
  has an empty place. Without the hold all four would play.
- **Should a new evaluator be sent to watch just one child?** Bo and Cy are a close call. Gail has
  scored both, and Stan has scored Bo. Add Walt, and he gets Bo while Stan gets Cy. Walt's lone score
  can only be taken for his own lean, so it settles nothing. A 1 left the chance at 46%, took 1.8 off
  every child's rating, and left Bo with no fresh evaluator.
- **Should a zero or a blank in a corrected sheet take back a score?** Ann's 9 was meant for Cy, so
  the sheet is imported again with 0 for Ann and 9 for Cy. The preview says "1 zero is read as not
  seen", but Ann keeps her 9. README.md doesn't say that an import never clears a mark.
- **Should dropping several files say that only one is read?** Drop two volunteers' sheets on the
  import together. The preview shows the first, and nothing mentions the second.
- **Should a child who's pinned to Not placed be on a slip?** One with no scores still is, so the
  only way to take a child who has withdrawn off the list is to remove them.
- **Should a child's sheet keep what's being typed?** Escape closes it and drops the score in the box,
  while a click outside keeps it. Clearing a skill's only mark, to type it under the next day, removes
  that row from under the cursor, so the new mark goes nowhere.
