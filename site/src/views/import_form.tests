import random { Rng }
import test_tabs { BrowserTab, css, open_tab, wait }
import ../rules/tryout { Age, Bib, Child, Tryout }
import ./pages {
  columns, enter, findings, go_to, open_with, paste, rated, skills_tryout, small_tryout, two_days,
}

with test_tabs

test "a sheet takes the place of the sample" {
  tab = open_tab("/")
  paste(
    tab,
    "Name\tAge\tGail\tStan\tEmail\nAnn\t9\t7\t5\ta@b\nBo\t9\t0\t6\tc@d\nCal\t9\t7.5\t\te@f",
  )
  expect findings(tab) == [
    "3 new children and 4 scores.",
    "New evaluators: Gail and Stan.",
    "1 zero is read as not seen.",
    "Skipped columns: Email.",
  ]
  tab.click("Import")
  expect columns(tab) == ["Bo Cal Ann", ""]
}

test "a volunteer's file joins the tryout that's open, in one step that can be undone" {
  tab = open_with(small_tryout())
  tab.click("Import a sheet")
  tab.add_file("stan.csv", "text/csv", "Bib,Stan\n7,9\n2,4.5\n".bytes)
  tab.drop_files(css("textarea"), ["stan.csv"])
  wait(1s)
  expect findings(tab) == [
    "0 new children and 2 scores.",
    "1 earlier score will be replaced. Naming a day keeps both.",
  ]
  tab.click("Import")
  expect columns(tab) == ["Gus Ava", "Cy Ben Flo", "Dee Eve"]
  tab.click("Undo")
  expect columns(tab) == ["Ava Ben", "Cy Dee Flo", "Gus Eve"]
}

test "the preview says that a child's age will change" {
  tab = open_with(small_tryout())
  paste(tab, "Name,Age,Stan\nDee,10,4")
  expect findings(tab) == ["0 new children and 1 score.", "Changed details: Dee (age 12 to 10)."]
}

test "the preview names a child who's already entered if and only if a detail changes" {
  bib: Bib? = each(some(7), none)
  known = Child { name: "Zed", age: 10, bib, is_keeper: each(true, false) }
  var tryout = small_tryout()
  tryout.remove_player(tryout.players[6].id)
  id = tryout.add_player(known)

  cells = "Name,Bib,Age,GK\nZed,{each("", "7")},{each("", "10", "11")},{each("", "yes", "no")}"
  :ready(merged, findings, _) = try_import(cells, tryout, false) else panic("the sheet is sound")
  expect findings.any(line => line.contains("Zed")) == (merged.tryout.player(id)?.child != known)
}

test "a sheet with a mistake changes nothing, even in the rows before it" {
  tab = open_with(small_tryout())
  paste(tab, "Name,Stan\nGus,9\nBen,55")
  tab.click("Import")
  expect tab.is_visible("Row 3: “55” isn’t a score from 1 to 10.")
  tab.click("Cancel")
  expect columns(tab) == ["Ava Ben", "Cy Dee Flo", "Gus Eve"]
}

test "an empty form and a file that isn't text each get an explanation" {
  tab = open_tab("/")
  tab.click("Import a sheet")
  tab.click("Import")
  expect tab.is_visible("Paste some cells or choose a file first.")
  tab.add_file("scores.xlsx", "application/zip", [0x50, 0x4b, 0xff, 0xfe])
  tab.drop_files(css("textarea"), ["scores.xlsx"])
  wait(1s)
  expect tab.has_text(css("form .alert"), "That file can’t be read.")
}

const with_jerseys = "Name,Age,Jersey,Years played,Gail,Stan\nAnn,10,7,1,8,\nBo,10,23,6,7,"

fn ticks(tab: BrowserTab) -> List<Text> {
  List.filled_by(tab.count(css("fieldset label")), at => {
    box = "fieldset label:nth-of-type({at + 1})"
    "{tab.texts(css(box))[0]} {if tab.is_checked(css("{box} input")) { "on" } else { "off" }}"
  })
}

test "a column that isn't an evaluator's can be left out, even if it gets the sheet refused" {
  tab = open_with(Tryout("Empty"))
  paste(tab, with_jerseys)
  expect tab.is_visible("Row 3: “23” isn’t a score from 1 to 10.")
  expect ticks(tab) == ["Jersey on", "Years played on", "Gail on", "Stan off"]

  tab.click("Jersey")
  tab.click("Years played")
  expect findings(tab) == [
    "2 new children and 2 scores.",
    "New evaluators: Gail.",
    "Skipped columns: Jersey, Years played and Stan.",
  ]

  tab.click("Import")
  expect columns(tab) == ["Ann Bo"] and tab.texts(css(".tier .rating")) == ["8.0", "7.0"]
  go_to(tab, "Evaluators")
  expect tab.texts(css(".who b")) == ["Gail"]
}

test "a blank column becomes an evaluator if it's ticked" {
  tab = open_with(small_tryout())
  paste(tab, "Name,Vic\nAva,-")
  expect findings(tab)[1] == "Skipped columns: Vic."
  tab.click("Vic")
  expect findings(tab)[1..] == ["New evaluators: Vic."]
}

test "only a column that would be a new evaluator has a box" {
  tab = open_with(small_tryout())
  paste(tab, "Name,Age,gail,Vic,Email\nAva,10,8,7,a@b")
  expect ticks(tab) == ["Vic on"]
  tab.click("Start a new tryout in place of this one")
  expect ticks(tab) == ["gail on", "Vic on"]

  // Once Gail is known again, her column is read.
  tab.click("gail")
  tab.click("Start a new tryout in place of this one")
  expect findings(tab)[0] == "0 new children and 2 scores."

  tab.type("Paste the cells here", "Name,Evaluator,Score,Station\nAva,Vic,7,1")
  expect ticks(tab).is_empty() and findings(tab)[1] == "New evaluators: Vic."
}

test "a box stays with its column when the sheet is edited, even if two have one heading" {
  tab = open_with(small_tryout())
  paste(tab, "Name,Vic,Vic\nAva,7,2")
  expect tab.is_visible("Row 2: Vic has two scores for this child.")
  tab.click(css("fieldset label:nth-of-type(2) input"))
  tab.type("Paste the cells here", "Name,Uma,Vic,Vic\nAva,6,7,3")
  expect ticks(tab) == ["Uma on", "Vic on", "Vic off"]
  expect findings(tab)[0] == "0 new children and 2 scores."
}

test "a second day replaces the first, unless it's named" {
  var tryout = Tryout("Spring")
  tryout.add_evaluator("Gail")
  enter(edit tryout, "Ann", 10, [8.0])
  tab = open_with(tryout)
  paste(tab, "Name,Gail\nAnn,5.5")
  expect tab.value("Day") == ""
  expect findings(tab)[1..] == ["1 earlier score will be replaced. Naming a day keeps both."]
  tab.click("Import")
  expect rated(tab) == ["Ann 5.5"]
  tab.click("Undo")

  for (day, news) in [("Sun", "New days: Sun."), ("sun", "")] {
    paste(tab, "Name,Gail\nAnn,5.5")
    tab.type("Day", day)
    expect findings(tab)[0] == "0 new children and 1 mark." and findings(tab)[1..].join("") == news
    tab.click("Import")
    expect rated(tab) == ["Ann 6.8"]
  }

  paste(tab, "Name,Day,Gail\nAnn,Mon,4\nAnn,Mon,6.5")
  expect tab.has_text(css("form .alert"), "Row 3: this child is listed twice for Mon.")
  tab.type("Paste the cells here", "Name,Day,Gail\nAnn,Sun,4")
  expect findings(tab)[1..] == ["1 earlier mark will be replaced. Naming another day keeps both."]
  tab.type("Paste the cells here", "Name,Day,Gail\nAnn,Mon,4\nAnn,Tue,6.5")
  expect findings(tab)[1..] == ["New days: Mon and Tue."]
  tab.click("Import")
  expect rated(tab) == ["Ann 6.0"]
}

test "a sheet of skills over two days gives each child one score" {
  tab = open_tab("/")
  paste(tab, two_days)
  expect ticks(tab) == ["Dribbling on", "Passing on", "Shooting on"]
  expect tab.is_visible("Which of these columns are skills?") and not tab.is_visible("Marked by")
  expect findings(tab) == [
    "4 new children and 8 marks.",
    "New evaluators: Gail.",
    "New skills: Dribbling, Passing and Shooting.",
    "New days: Sat and Sun.",
    "1 zero is read as not seen.",
  ]
  tab.click("Import")
  expect rated(tab) == ["Bo 7.0", "Ann 6.7", "Cy 4.0", "Di –"]
  expect tab.texts(css(".player .doubt")).last() == "No scores"
}

test "a skill's column can be left out, whether it's new or not" {
  tab = open_with(each(Tryout("Empty"), skills_tryout()))
  paste(tab, two_days.replace("0,4", "0,11"))
  expect tab.is_visible("Row 5: “11” isn’t a score from 1 to 10.")
  tab.click("Shooting")
  expect findings(tab)[0].ends_with("5 marks.")
    and findings(tab).last() == "Skipped columns: Shooting."
}

test "a volunteer's own sheet is refused until it's said who marked it" {
  tab = open_with(skills_tryout())
  paste(tab, "Name,Dribbling,Passing\nAnn,5,4.4\nBo,4,6")
  tab.click("Import")
  expect tab.has_text(css("form .alert"), "Who marked this sheet?")
  tab.click("Dribbling")
  expect tab.has_text(css("form .alert"), "“Passing” is a skill.")
  tab.click("Dribbling")

  tab.type("Marked by", "Stan")
  expect findings(tab) == ["0 new children and 4 marks.", "New evaluators: Stan."]
  tab.click("Import")
  expect rated(tab) == ["Bo 6.0", "Di –", "Ann 5.7", "Cy 3.0"]
  go_to(tab, "Evaluators")
  expect tab.texts(css(".who b")) == ["Gail", "Stan"]
  expect tab.texts(css(".verdict")) == ["marks 1.0 high", "marks 1.0 low"]
}

// The first three are one name.
const spellings: List<Text> = ["Bo O'Neil", "Bo O’Neil", "bo  o'neil", "Ann Li"]

fn draw_sheet(edit rng: Rng) -> Text {
  rows = List.filled_by(rng.between(1, 3), at => {
    bib = if rng.chance(0.3) { "" } else { "{rng.between(71, 76)}" }
    "{spellings[rng.below(4)]},{bib},10,Coach {at},5"
  })

  "Name,Bib,Age,Evaluator,Score{if rng.chance(0.2) { ",Exact names" } else { "" }}\n{rows.join("\n")}"
}

test "an import adds a child with another's name only if the preview gives the name and the bibs" {
  var rng = random.new(1), doubled = 0
  for _ in 0..500 {
    var tryout = Tryout("Test")
    for _ in 0..3 {
      :ready(merged, _, lines) = try_import(draw_sheet(edit rng), tryout, false) else continue
      children = merged.tryout.players.map(player => player.child)
      for is_ann in [true, false] {
        namesakes = children.filter(child => (child.name == "Ann Li") == is_ann)
        were = tryout.players.count(player => (player.child.name == "Ann Li") == is_ann)
        first = namesakes.first() else continue
        told = lines.filter(line => line.contains("called {first.name}"))
        expect told.size == if namesakes.size > max(were, 1) { 1 } else { 0 }
        for line in told {
          expect namesakes.all(child => line.contains(child.bib.map(bib => "{bib}") else "none"))
          doubled += 1
        }
      }

      tryout = merged.tryout
    }
  }

  expect doubled >= 200
}

// What a volunteer might write, and then what a spreadsheet would make of some of it.
const notes: List<Text> = [
  "", "ok", `"`, `" `, `"fast`, `tall 5'2"`, `"Speedy" again`, `""`, "fast, tall", `"fast, tall`,
  "\"fast\nand tall\"", `""""`, `"said ""no"""`,
]

// Each row has a note before the score, and two after it.
fn draw_noted_rows(edit rng: Rng, separator: Str) -> List<Text> {
  List.filled_by(rng.between(1, 5), at => {
    [a, b, c] = [0; 3].map(_ => if rng.chance(0.6) { "" } else { notes[rng.below(notes.size)] })
      else panic("there are three")
    ["Child {at}", "10", a, "{at + 1}", b, c].join(separator)
  })
}

fn import_noted(rows: [Text], separator: Str, ending: Str) -> Outcome {
  headings = "Name,Age,Notes,Gail,Comments,Team".replace(",", separator)
  try_import("{headings}{ending}{rows.join(ending)}", Tryout("Test"), false)
}

test "between tabs, every child and score is read, whatever is in the notes" {
  var rng = random.new(1)
  ending = each("\n", "\r\n", "\r")
  for _ in 0..1000 {
    rows = draw_noted_rows(edit rng, "\t")
    :ready(merged, _, warnings) = import_noted(rows, "\t", ending) else panic("refused: {rows}")
    found = merged.tryout.players.map(player => "{player.child.name}: {player.average() else 0.0}")
    expect found == List.filled_by(rows.size, at => "Child {at}: {at + 1}") and warnings.is_empty()
  }
}

test "between other separators, a row is lost only if the preview names the row that took it in" {
  var rng = random.new(1), lost = 0
  separator = each(",", ";", "|")
  for _ in 0..3000 {
    rows = draw_noted_rows(edit rng, separator)
    :ready(merged, _, warnings) = import_noted(rows, separator, "\n") else continue
    var read = 0
    for at in 0..rows.size {
      if merged.tryout.players.any(player => player.child.name == "Child {at}") {
        read += 1
      } else {
        expect warnings.any(line => line.replace(",", "").contains(" {read + 1} "))
        lost += 1
      }
    }
  }

  expect lost >= 20
}
