// Says what an import would change, before it's made.
import ../rules/sheets/importing { Changes }
import ../rules/tryout { Child }
import ./words

pub view ImportPreview(changes: Changes) {
  warnings = warning_lines(changes)

  if not warnings.is_empty() {
    <div class="alert warning">
      <ul class="warnings">
        for line in warnings { <li>{line}</li> }
      </ul>
    </div>
  }
  <ul class="findings">
    for line in finding_lines(changes) { <li>{line}</li> }
  </ul>
}

pub fn warning_lines(changes: Changes) -> List<Text> {
  var lines = changes.namesakes.map(namesake_warning)
  if not changes.run_on_rows.is_empty() { lines.push(run_on_warning(changes.run_on_rows)) }
  lines
}

fn namesake_warning(namesakes: List<Child>) -> Text {
  count = if namesakes.size == 2 { "two" } else { "{namesakes.size}" }
  bibs = namesakes.map(child => child.bib.map(bib => "{bib}") else "none")
  "There would be {count} children called {namesakes[0].name}, with bibs {words.listed(bibs)}."
}

fn run_on_warning(rows: [Int]) -> Text {
  numbers = words.listed(rows.map(row => "{row}"))
  "A cell in {if rows.size == 1 { "row" } else { "each of rows" }} {numbers} runs over several lines. If that’s from a ditto mark or a stray quotation mark, take it out, or the rows inside the cell are lost."
}

fn finding_lines(changes: Changes) -> List<Text> {
  noun = if changes.has_days or changes.has_skills { "mark" } else { "score" }
  added = changes.new_children.size.with_noun("new child", "new children")
  var lines: List<Text> = ["{added} and {changes.marks.with_noun(noun, "{noun}s")}."]

  keepers = changes.new_children.filter(child => child.is_keeper).map(child => child.name)
  add_list(edit lines, "New goalkeepers", keepers)
  add_list(edit lines, "New evaluators", changes.new_evaluators)
  add_list(edit lines, "New skills", changes.new_skills)
  add_list(edit lines, "New days", changes.new_days)
  add_list(
    edit lines,
    "Changed details",
    changes.changed.map(((was, now)) => differences(was, now)),
  )
  if changes.replaced > 0 {
    replaced = changes.replaced.with_noun("earlier {noun}", "earlier {noun}s")
    day = if changes.has_days { "another day" } else { "a day" }
    lines.push("{replaced} will be replaced. Naming {day} keeps both.")
  }

  if changes.zeros > 0 {
    lines.push("{changes.zeros.with_noun("zero is", "zeros are")} read as not seen.")
  }

  if changes.matching == :exact {
    lines.push("Names are taken as they’re spelled, since there’s an “Exact names” column.")
  }

  add_list(edit lines, "Skipped columns", changes.skipped)
  lines
}

fn add_list(edit lines: List<Text>, label: Str, items: [Text]) {
  if not items.is_empty() { lines.push("{label}: {words.listed(items)}.") }
}

// Such as "Ann (age 10 to 11, now a goalkeeper)".
fn differences(was: Child, now: Child) -> Text {
  var parts = List<Text>()
  if now.age != was.age { parts.push("age {was.age} to {now.age}") }
  if now.bib != was.bib { parts.push("bib {words.bib(now)}") }
  if now.is_keeper != was.is_keeper {
    parts.push(if now.is_keeper { "now a goalkeeper" } else { "no longer a goalkeeper" })
  }

  "{was.name} ({parts.join(", ")})"
}
