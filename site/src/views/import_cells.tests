// Cells that are easy to misread: quotation marks, positions and words for nobody.
import random { Rng }
import test_tabs { BrowserTab, css }
import ../rules/sheets/importing { Outcome, Pasted, try_import }
import ../rules/tryout { Limits, Tryout }
import ./import_preview { warning_lines }
import ./pages {
  columns, findings, go_to, import_sheet, open_with, paste, paste_over, refusal, three_children,
  two_teams, warnings,
}

with test_tabs

fn with_notes(notes: [Str], separator: Str) -> Text {
  rows = List.filled_by(4, at => "{["Ann,10,9", "Bo,10,7", "Cy,10,8", "Di,10,4"][at]},{notes[at]}")
  (["Name,Age,Gail,Notes"] + rows).join("\n").replace(",", separator)
}

const dittos = ["fast", `"`, `"`, "slow"]

test "between tabs, quotation marks in the notes lose no child" {
  notes = each(dittos, [`"fast`, "ok", `tall 5'2"`, "slow"], ["\"fast\nand tall\"", "", "", ""])
  tab = open_with(two_teams())
  paste(tab, with_notes(notes, "\t"))
  expect findings(tab)[0] == "4 new children and 4 scores." and warnings(tab).is_empty()
  tab.click("Import")
  expect columns(tab) == ["Ann Cy", "Bo Di", ""]
}

test "between commas, the preview names a row where a cell runs over several lines" {
  tab = open_with(two_teams())
  paste(tab, with_notes(dittos, ","))
  expect warnings(tab) == [
    "A cell in row 3 runs over several lines. If that’s from a ditto mark or a stray quotation mark, take it out, or the rows inside the cell are lost.",
  ]
}

test "ditto marks for an evaluator and a day are refused" {
  separator = each("\t", ",")
  lines = ["Name,Age,Evaluator,Day,Score", "Ann,10,Gail,Sat,9", `Bo,10,",",7`]
  tab = open_with(two_teams())
  import_sheet(tab, lines.join("\n").replace(",", separator))
  expect refusal(tab)
    == "Row 3: there’s a ditto mark under “Evaluator”. Write out what it stands for."
  expect columns(tab) == ["", "", ""]
}

// What a volunteer might write, and then what a spreadsheet would make of some of it.
const odd_notes: List<Text> = [
  "", "ok", `"`, `" `, `"fast`, `tall 5'2"`, `"Speedy" again`, `""`, "fast, tall", `"fast, tall`,
  "\"fast\nand tall\"", `""""`, `"said ""no"""`,
]

// Each row has a note before the score, and two after it.
fn draw_noted_rows(edit rng: Rng, separator: Str) -> List<Text> {
  List.filled_by(rng.between(1, 5), at => {
    [a, b, c] = [0; 3].map(_ => if rng.chance(0.6) {
      ""
    } else {
      odd_notes[rng.below(odd_notes.size)]
    }) else panic("there are three")

    ["Child {at}", "10", a, "{at + 1}", b, c].join(separator)
  })
}

fn import_noted(rows: [Text], separator: Str, ending: Str) -> Outcome {
  headings = "Name,Age,Notes,Gail,Comments,Team".replace(",", separator)
  try_import(Pasted("{headings}{ending}{rows.join(ending)}"), Tryout("Test"), false)
}

test "between tabs, every child and score is read, whatever is in the notes" {
  var rng = random.new(1)
  ending = each("\n", "\r\n", "\r")
  for _ in 0..1000 {
    rows = draw_noted_rows(edit rng, "\t")
    :ready(imported, changes) = import_noted(rows, "\t", ending) else panic("refused: {rows}")
    found = imported.players.map(player => "{player.child.name}: {player.average() else 0.0}")
    expect found == List.filled_by(rows.size, at => "Child {at}: {at + 1}")
      and warning_lines(changes).is_empty()
  }
}

test "between other separators, a row is lost only if the preview names the row that took it in" {
  var rng = random.new(1), lost = 0
  separator = each(",", ";", "|")
  for _ in 0..3000 {
    rows = draw_noted_rows(edit rng, separator)
    :ready(imported, changes) = import_noted(rows, separator, "\n") else continue
    var read = 0
    for at in 0..rows.size {
      if imported.players.any(player => player.child.name == "Child {at}") {
        read += 1
      } else {
        expect warning_lines(changes).any(line => line.replace(",", "").contains(" {read + 1} "))
        lost += 1
      }
    }
  }

  expect lost >= 20
}

// Reds has two places and asks for a goalkeeper, and Blues has one place.
fn paste_position(position: Str) -> BrowserTab {
  var tryout = Tryout("Spring")
  tryout.add_team("Reds", Limits { size: 2, keepers: 1 })
  tryout.add_team("Blues", Limits { size: 1, keepers: 0 })
  tab = open_with(tryout)
  paste(
    tab,
    "Name,Age,Position,Gail\nAnn,10,Defender,9\nBo,10,Midfield,7\nCy,10,Wing,5\nDi,10,{position},3",
  )
  tab
}

test "a position that only mentions goal is refused" {
  position = each("Anywhere but goal", "Goalscorer", "Defender (not GK)")
  tab = paste_position(position)
  tab.click("Import")
  expect refusal(tab)
    == "Row 5: it’s unclear whether “{position}” is a goalkeeper. If so, write “GK” or “GK/Defender”. If not, leave out goal, keeper and GK."
  expect columns(tab) == ["", "", ""]
}

test "a number under Position is refused" {
  expect refusal(paste_position("1"))
    == "Row 5: “1” under “Position” might be a mark. Write the position in words, or rename the column if it’s a skill."
}

test "a position with a goalkeeper's part makes one, whom the preview names" {
  tab = paste_position(each("G/D", "Defender or keeper"))
  expect findings(tab)
    == ["4 new children and 4 scores.", "New goalkeepers: Di.", "New evaluators: Gail."]
  tab.click("Import")
  expect columns(tab) == ["Ann Di", "Bo", "Cy"]
}

test "any other position makes a field player" {
  tab = paste_position("Left back")
  expect findings(tab) == ["4 new children and 4 scores.", "New evaluators: Gail."]
  tab.click("Import")
  expect columns(tab) == ["Ann Bo", "Cy", "Di"]
  expect tab.texts(css(".keepers.short")) == ["0 of 1 GK"]
}

test "a child who's already a goalkeeper isn't named as a new one" {
  tab = paste_position("GK")
  tab.click("Import")
  paste(tab, "Name,Age,Goalkeeper\nDi,10,yes\nEd,10,yes\nFlo,10,no\nGus,10,yes")
  expect findings(tab) == ["3 new children and 0 scores.", "New goalkeepers: Ed and Gus."]
}

test "Goal is a goalkeeper's position, but no answer under Goalkeeper" {
  tab = open_with(three_children())
  paste(tab, each("Name,Position\nAnn,Goal", "Name,Goalkeeper\nAnn,1"))
  expect findings(tab)[1..] == ["Changed details: Ann (now a goalkeeper)."]
  paste_over(tab, "Name,Goalkeeper\nAnn,Goal")
  expect refusal(tab) == "Row 2: write yes or no for a goalkeeper, not “Goal”."
}

fn with_absent(row: Str) -> Text {
  "Name,Age,Evaluator,Score\nAnn,10,Gail,9\nBo,10,Gail,7\nCy,10,Gail,6.9\n{row}"
}

test "a dash under Evaluator is nobody, and gets no second looks" {
  tab = open_with(two_teams())
  import_sheet(tab, with_absent(each("Di,10,-,-", "Di,10,absent,")))
  go_to(tab, "Evaluators")
  expect tab.texts(css(".who b")) == ["Gail"]
  go_to(tab, "Second look")
  expect tab.texts(css(".assignment h3")) == ["No fresh evaluator 2 children", "Gail 1 child"]
  expect tab.texts(css(".assignment .name")) == ["Bo", "Cy", "Di"]
}

test "a score from n/a has no evaluator" {
  tab = open_with(two_teams())
  paste(tab, with_absent("Di,10,n/a,5"))
  expect refusal(tab) == "Row 5: the evaluator’s name is missing."
}

test "NA is an evaluator's name, but no day and no score" {
  tab = open_with(three_children())
  paste(tab, "Name,Evaluator,Day,Score\nAnn,NA,NA,6\nBo,NA,NA,NA")
  expect findings(tab) == ["0 new children and 1 score.", "New evaluators: NA."]
  expect warnings(tab).is_empty()
}
