// Whom a name in a sheet is taken for.
import random { Rng }
import test_tabs
import ../rules/sheets/importing { Pasted, try_import }
import ../rules/tryout { Tryout }
import ./import_preview { warning_lines }
import ./pages {
  choose, columns, findings, import_sheet, open_with, paste, paste_over, rated, refusal, two_teams,
  warnings,
}

with test_tabs

test "a curly apostrophe or a doubled space doesn't make a second child" {
  tab = open_with(two_teams())
  import_sheet(tab, "Name,Age,Gail\nAnn Li,10,9\nBo O'Neil,10,7\nCy,10,5")
  paste(tab, "Name,Age,Gail\nAnn  Li,10,4\nBo O’Neil,10,8")
  expect findings(tab) == [
    "0 new children and 2 scores.",
    "2 earlier scores will be replaced. Naming a day keeps both.",
  ]
  tab.click("Import")
  expect columns(tab) == ["Bo O'Neil Cy", "Ann Li", ""]
}

const two_anns = "There would be two children called Ann Li, with bibs 1 and 11."

test "a known name with a new bib is a new child, and the preview warns of it" {
  tab = open_with(two_teams())
  import_sheet(tab, "Name,Bib,Age,Gail\nAnn Li,1,10,9")
  paste(tab, "Name,Bib,Age,Gail\nAnn Li,11,10,7")
  expect warnings(tab) == [two_anns]
  tab.click("Import")
  expect columns(tab) == ["Ann Li Ann Li", "", ""]
}

test "namesakes in one sheet are warned of only while they're new" {
  tab = open_with(two_teams())
  for count in [1, 0] {
    paste(tab, "Name,Bib,Age,Gail\nAnn Li,1,10,9\nAnn Li,11,10,7")
    expect warnings(tab) == List.filled(count, Text(two_anns))
    tab.click("Import")
    expect columns(tab) == ["Ann Li Ann Li", "", ""]
  }
}

test "an Exact names column tells two spellings apart, and is then in the download" {
  tab = open_with(two_teams())
  import_sheet(tab, "Name,Age,Gail\nBo O'Neil,10,7")
  rows = "Bo O’Neil,10,8\nBO O'NEIL,10,6"
  paste(tab, "Name,Age,Gail\n{rows}")
  expect refusal(tab).starts_with("Row 3: this child is listed twice.")

  paste_over(tab, "Name,Age,Gail,Exact names\n{rows}")
  expect warnings(tab) == ["There would be two children called Bo O'Neil, with bibs none and none."]
  expect findings(tab) == [
    "1 new child and 2 scores.",
    "1 earlier score will be replaced. Naming a day keeps both.",
    "Names are taken as they’re spelled, since there’s an “Exact names” column.",
  ]
  tab.click("Import")
  expect rated(tab) == ["Bo O’Neil 8.0", "Bo O'Neil 6.0"]
  choose(tab, "Download the scores")
  expect tab.downloads()[0].text().lines()[0].ends_with(",Gail,Exact names")
}

// The first three are one name.
const spellings: List<Text> = ["Bo O'Neil", "Bo O’Neil", "bo  o'neil", "Ann Li"]

fn draw_sheet(edit rng: Rng) -> Text {
  rows = List.filled_by(rng.between(1, 3), at => {
    bib = if rng.chance(0.3) { "" } else { "{rng.between(71, 76)}" }
    "{spellings[rng.below(4)]},{bib},10,Coach {at},5"
  })

  "Name,Bib,Age,Evaluator,Score{if rng.chance(0.2) { ",Exact names" } else { "" }}\n{rows.join("\n")}"
}

test "an import adds a child with another's name only if the preview gives the name and the bibs" {
  var rng = random.new(1), doubled = 0
  for _ in 0..500 {
    var tryout = Tryout("Test")
    for _ in 0..3 {
      :ready(imported, changes) =
        try_import(Pasted(draw_sheet(edit rng)), tryout, false) else continue
      children = imported.players.map(player => player.child)
      for is_ann in [true, false] {
        namesakes = children.filter(child => (child.name == "Ann Li") == is_ann)
        were = tryout.players.count(player => (player.child.name == "Ann Li") == is_ann)
        first = namesakes.first() else continue
        told = warning_lines(changes).filter(line => line.contains("called {first.name}"))
        expect told.size == if namesakes.size > max(were, 1) { 1 } else { 0 }
        for line in told {
          expect namesakes.all(child => line.contains(child.bib.map(bib => "{bib}") else "none"))
          doubled += 1
        }
      }

      tryout = imported
    }
  }

  expect doubled >= 200
}
