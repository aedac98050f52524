// Adds what a spreadsheet holds to a tryout, so that volunteers' sheets can come in one at a time.
import ../marks { Slot, overall }
import ../names { are_same, find_name, key_of }
import ./sheet { Entry, Problem, ScoreColumn, Sheet }
import ../tryout { Bib, Child, Player, Tryout }

pub data Merged {
  tryout: Tryout,
  // How many marks the sheet gave, and how many of those replaced a different one.
  marks: Int = 0,
  replaced: Int = 0,
}

// A blank cell leaves the mark that was already there.
pub fn merge(tryout: Tryout, sheet: Sheet) -> Merged fails Problem {
  var merged = Merged { tryout }
  var listed = Set<(Int, Text?)>(), marked = Set<(Int, Int, Slot)>()
  var player_ids = List<Int>()
  is_exact = sheet.is_exact
  var named = by_name(tryout.players, is_exact)
  shared = shared_names(tryout.players, sheet)
  for entry in sheet.entries {
    key = key_of(entry.name, is_exact)
    player_id =
      enter_child(edit merged.tryout, entry, edit named.get_or_insert(key, []), shared.has(key))
    player_ids.push(player_id)
    for_day = entry.day.map(day => " for {day}") else ""
    if not listed.add((player_id, entry.day.map(day => key_of(day, is_exact))))
        and not sheet.has_evaluator_per_row {
      fail problem(entry, "this child is listed twice{for_day}. If there are two, give each a bib.")
    }

    for mark in entry.marks {
      skill = find_skill(merged.tryout, mark.skill, is_exact) else {
        check_new_skill(tryout, mark.skill, sheet.marked_by)
        merged.tryout.add_skill(mark.skill)
      }

      if mark.evaluator.is_empty() { continue }
      if not sheet.has_evaluator_per_row { check_heading(merged.tryout, mark.evaluator) }
      evaluator_id = enter_evaluator(edit merged.tryout, mark.evaluator, is_exact)
      score = mark.score else continue
      slot = Slot { skill, day: entry.day.map(day => merged.tryout.enter_day(day, is_exact)) }
      if not marked.add((player_id, evaluator_id, slot)) {
        noun = if skill == overall.id { "scores" } else { "{mark.skill} marks" }
        fail problem(entry, "{mark.evaluator} has two {noun} for this child{for_day}.")
      }

      earlier = merged.tryout.player(player_id)?.mark(evaluator_id, slot)
      if earlier is not none and earlier != score { merged.replaced += 1 }
      merged.tryout.set_mark(player_id, evaluator_id, slot, score)
    }
  }

  for at, entry in sheet.entries {
    player = merged.tryout.player(player_ids[at]) else panic("each row's child was entered")
    check_details(player.child, entry)
  }

  merged.marks = marked.size
  merged
}

// A volunteer's own sheet has skills where the club's has evaluators.
fn check_heading(tryout: Tryout, heading: Str) {
  if find_evaluator(tryout, heading) is none and find_skill(tryout, heading) is not none {
    fail Problem {
      message: "“{heading}” is a skill. Who marked this sheet? Put their name in “Marked by”.",
    }
  }
}

// An evaluator's own sheet may have their name as its heading. Those whom an "Evaluator" column
// brings in don't count, so that a download imports whatever its skills are called.
fn check_new_skill(before: Tryout, heading: Str, marked_by: Text?) {
  is_marker = marked_by is some(name) and are_same(name, heading)
  if not is_marker and find_evaluator(before, heading) is none { return }
  mend = if marked_by is none { "Untick" } else { "Clear “Marked by”," }
  fail Problem {
    message: "“{heading}” is an evaluator, and can’t be a new skill. {mend} or rename the column.",
  }
}

// Rows that disagree about a child may well be about two children.
fn check_details(child: Child, entry: Entry) {
  if (entry.age else child.age) != child.age {
    fail problem(
      entry,
      "a later row gives {child.name} another age. If there are two, give each a bib.",
    )
  }

  if (entry.is_keeper else child.is_keeper) != child.is_keeper {
    fail problem(entry, "a later row disagrees about whether {child.name} is a goalkeeper.")
  }
}

// Each set of children with one name, if any of them is after the first `known`.
pub fn new_namesakes(players: [Player], known: Size) -> List<List<Child>> {
  by_name(players, false)
    .values()
    .filter(positions => positions.size > 1 and positions.any(at => at >= known))
    .map(positions => positions.map(at => players[at].child))
}

// The children's positions, under the keys of their names.
fn by_name(players: [Player], is_exact: Bool) -> Map<Text, List<Size>> {
  var named = Map<Text, List<Size>>()
  for at, player in players {
    named.get_or_insert(key_of(player.child.name, is_exact), []).push(at)
  }

  named
}

// The keys of the names that go with more than one bib, in the tryout or anywhere in the sheet.
fn shared_names(players: [Player], sheet: Sheet) -> Set<Text> {
  known = players.map(player => (player.child.name, player.child.bib))
  var bibs = Map<Text, Bib>(), shared = Set<Text>()
  for (name, given) in known + sheet.entries.map(entry => (entry.name, entry.bib)) {
    (key, bib) = (key_of(name, sheet.is_exact), given else continue)
    if bibs.get_or_insert(key, bib) != bib { shared.add(key) }
  }

  shared
}

fn problem(entry: Entry, message: Str) -> Problem {
  Problem { message: "Row {entry.row}: {message}" }
}

pub fn adds_evaluator(tryout: Tryout, column: ScoreColumn) -> Bool {
  find_evaluator(tryout, column.heading) is none
}

fn find_evaluator(tryout: Tryout, name: Str, is_exact: Bool = false) -> Int? {
  tryout.evaluators[
    try find_name(tryout.evaluators.map(evaluator => evaluator.name), name, is_exact)
  ].id
}

fn enter_evaluator(edit tryout: Tryout, name: Str, is_exact: Bool) -> Int {
  find_evaluator(tryout, name, is_exact) else tryout.add_evaluator(name)
}

fn find_skill(tryout: Tryout, name: Str, is_exact: Bool = false) -> Int? {
  tryout.skills[try find_name(tryout.skills.map(skill => skill.name), name, is_exact)].id
}

// Adds the child or updates their details, and returns their id. `namesakes` has the positions of
// those with the row's name.
fn enter_child(
  edit tryout: Tryout,
  entry: Entry,
  edit namesakes: List<Size>,
  is_shared: Bool,
) -> Int {
  if find_child(tryout.players, entry, namesakes, is_shared) is some(at) {
    (id, known) = (tryout.players[at].id, copy tryout.players[at].child)
    tryout.describe_player(id, Child {
      ..known,
      age: entry.age else known.age,
      bib: if entry.bib is none { known.bib } else { entry.bib },
      is_keeper: entry.is_keeper else known.is_keeper,
    })

    return id
  }

  if entry.name.is_empty() {
    fail problem(entry, "there’s no name, and no bib that’s already entered.")
  }

  age = entry.age else fail problem(entry, "{entry.name} is new, and needs an age.")
  namesakes.push(tryout.players.size)
  tryout.add_player(Child {
    name: entry.name,
    age,
    bib: entry.bib,
    is_keeper: entry.is_keeper else false,
  })
}

// A child is found by bib, or else by name. It fails rather than give a score to the wrong child.
fn find_child(players: [Player], entry: Entry, namesakes: [Size], is_shared: Bool) -> Int? {
  if entry.bib is some(bib) and players.find_where(player => player.child.bib == bib) is some(at) {
    if entry.name.is_empty() or namesakes.has(at) { return at }
    fail problem(entry, "bib {bib} belongs to {players[at].child.name}, and not to {entry.name}.")
  }

  possible = namesakes.filter(at => players[at].child.bib is none or entry.bib is none)
  first = try possible.first()
  if is_shared or possible.size > 1 {
    needy = if entry.bib is none { "the row" } else { "the one who’s already entered" }
    fail problem(entry, "more than one child is called {entry.name}, so {needy} needs a bib.")
  }

  first
}
