// Adds what a spreadsheet holds to a tryout, so that volunteers' sheets can come in one at a time.
import ../marks { Slot, overall }
import ../names { Matching, are_same }
import ../tryout { Bib, Child, Player, Tryout }
import ./rows { Problem, problem_in }
import ./sheet { Entry, Mark, Sheet }

pub data Merged {
  tryout: Tryout,
  // How many marks the sheet gave, and how many of those replaced a different one.
  marks: Int = 0,
  replaced: Int = 0,
}

// A tryout that has taken in some of a sheet's rows. Its methods match names as the sheet asks.
type Merging {
  tryout: Tryout,
  matching: Matching,
  // The children's positions, under the keys of their names.
  named: Map<Text, List<Size>>,
  // The keys of the names that go with more than one bib.
  shared: Set<Text>,
  // The ids of the child and the evaluator, and the slot, of each mark that the sheet has given.
  marked: Set<(Int, Int, Slot)> = Set(),
  replaced: Int = 0,
}

// A blank cell leaves the mark that was already there.
pub fn merge(tryout: Tryout, sheet: Sheet) -> Merged fails Problem {
  var merging = Merging {
    tryout,
    matching: sheet.matching,
    named: by_name(tryout.players, sheet.matching),
    shared: shared_names(tryout.players, sheet),
  }

  var listed = Set<(Int, Text?)>(), player_ids = List<Int>()
  for entry in sheet.entries {
    player_id = merging.enter_child(entry)
    player_ids.push(player_id)
    is_repeat = not listed.add((player_id, entry.day.map(day => sheet.matching.key_of(day))))
    if is_repeat and not sheet.has_evaluator_per_row {
      fail problem_in(
        entry.row,
        "this child is listed twice{for_day(entry)}. If there are two, give each a bib.",
      )
    }

    for mark in entry.marks {
      skill_id = find_skill(merging.tryout, mark.skill, sheet.matching) else {
        check_new_skill(tryout, mark.skill, sheet.marked_by)
        merging.tryout.add_skill(mark.skill)
      }

      if mark.evaluator.is_empty() { continue }
      if not sheet.has_evaluator_per_row { check_heading(merging.tryout, mark.evaluator) }
      merging.enter_mark(entry, mark, player_id, skill_id)
    }
  }

  for at, entry in sheet.entries {
    player = merging.tryout.player(player_ids[at]) else panic("each row's child was entered")
    check_details(player.child, entry)
  }

  Merged { marks: merging.marked.size, replaced: merging.replaced, tryout: take merging.tryout }
}

// Adds the child or updates their details, and returns their id.
fn Merging.enter_child(edit self, entry: Entry) -> Int {
  key = @matching.key_of(entry.name)
  edit namesakes = @named.get_or_insert(key, [])
  if find_child(@tryout.players, entry, namesakes, @shared.has(key)) is some(at) {
    (id, known) = (@tryout.players[at].id, copy @tryout.players[at].child)
    @tryout.describe_player(id, Child {
      ..known,
      age: entry.age else known.age,
      bib: if entry.bib is none { known.bib } else { entry.bib },
      is_keeper: entry.is_keeper else known.is_keeper,
    })

    return id
  }

  if entry.name.is_empty() {
    fail problem_in(entry.row, "there’s no name, and no bib that’s already entered.")
  }

  age = entry.age else fail problem_in(entry.row, "{entry.name} is new, and needs an age.")
  namesakes.push(@tryout.players.size)
  @tryout.add_player(Child {
    name: entry.name,
    age,
    bib: entry.bib,
    is_keeper: entry.is_keeper else false,
  })
}

// A child is found by bib, or else by name. It fails rather than give a score to the wrong child.
// `namesakes` has the positions of those with the row's name.
fn find_child(players: [Player], entry: Entry, namesakes: [Size], is_shared: Bool) -> Int? {
  if entry.bib is some(bib) and players.find_where(player => player.child.bib == bib) is some(at) {
    if entry.name.is_empty() or namesakes.has(at) { return at }
    fail problem_in(
      entry.row,
      "bib {bib} belongs to {players[at].child.name}, and not to {entry.name}.",
    )
  }

  possible = namesakes.filter(at => players[at].child.bib is none or entry.bib is none)
  first = try possible.first()
  if is_shared or possible.size > 1 {
    needy = if entry.bib is none { "the row" } else { "the one who’s already entered" }
    fail problem_in(
      entry.row,
      "more than one child is called {entry.name}, so {needy} needs a bib.",
    )
  }

  first
}

// The evaluator is entered even if the cell is blank.
fn Merging.enter_mark(edit self, entry: Entry, mark: Mark, player_id: Int, skill_id: Int) {
  evaluator_id =
    find_evaluator(@tryout, mark.evaluator, @matching) else @tryout.add_evaluator(mark.evaluator)
  score = mark.score else return
  day = entry.day.map(name => @matching.find_name(@tryout.days, name) else @tryout.add_day(name))
  slot = Slot { skill: skill_id, day }
  if not @marked.add((player_id, evaluator_id, slot)) {
    noun = if skill_id == overall.id { "scores" } else { "{mark.skill} marks" }
    fail problem_in(entry.row, "{mark.evaluator} has two {noun} for this child{for_day(entry)}.")
  }

  earlier = @tryout.player(player_id)?.mark(evaluator_id, slot)
  if earlier is not none and earlier != score { @replaced += 1 }
  @tryout.set_mark(player_id, evaluator_id, slot, score)
}

fn for_day(entry: Entry) -> Text { entry.day.map(day => " for {day}") else "" }

// Rows that disagree about a child may well be about two children.
fn check_details(child: Child, entry: Entry) {
  if (entry.age else child.age) != child.age {
    fail problem_in(
      entry.row,
      "a later row gives {child.name} another age. If there are two, give each a bib.",
    )
  }

  if (entry.is_keeper else child.is_keeper) != child.is_keeper {
    fail problem_in(entry.row, "a later row disagrees about whether {child.name} is a goalkeeper.")
  }
}

// The next four look out for a mix-up, which another spelling makes no less likely. So they match
// loosely, even for a sheet with exact names.

// A volunteer's own sheet has skills where the club's has evaluators.
fn check_heading(tryout: Tryout, heading: Str) {
  if not is_evaluator(tryout, heading) and find_skill(tryout, heading, :loose) is not none {
    fail Problem {
      message: "“{heading}” is a skill. Who marked this sheet? Put their name in “Marked by”.",
    }
  }
}

// An evaluator's own sheet may have their name as its heading. Those whom an "Evaluator" column
// brings in don't count, so that a download imports whatever its skills are called.
fn check_new_skill(before: Tryout, heading: Str, marked_by: Text?) {
  is_marker = marked_by is some(name) and are_same(name, heading)
  if not is_marker and not is_evaluator(before, heading) { return }
  mend = if marked_by is none { "Untick" } else { "Clear “Marked by”," }
  fail Problem {
    message: "“{heading}” is an evaluator, and can’t be a new skill. {mend} or rename the column.",
  }
}

pub fn is_evaluator(tryout: Tryout, heading: Str) -> Bool {
  find_evaluator(tryout, heading, :loose) is not none
}

// Each set of children with one name, if any of them is after the first `known`.
pub fn new_namesakes(players: [Player], known: Size) -> List<List<Child>> {
  by_name(players, :loose)
    .values()
    .filter(positions => positions.size > 1 and positions.any(at => at >= known))
    .map(positions => positions.map(at => players[at].child))
}

fn find_evaluator(tryout: Tryout, name: Str, matching: Matching) -> Int? {
  at = try matching.find_name(tryout.evaluators.map(evaluator => evaluator.name), name)
  tryout.evaluators[at].id
}

fn find_skill(tryout: Tryout, name: Str, matching: Matching) -> Int? {
  at = try matching.find_name(tryout.skills.map(skill => skill.name), name)
  tryout.skills[at].id
}

fn by_name(players: [Player], matching: Matching) -> Map<Text, List<Size>> {
  var named = Map<Text, List<Size>>()
  for at, player in players {
    named.get_or_insert(matching.key_of(player.child.name), []).push(at)
  }

  named
}

// This counts the bibs in the tryout, and anywhere in the sheet.
fn shared_names(players: [Player], sheet: Sheet) -> Set<Text> {
  known = players.map(player => (player.child.name, player.child.bib))
  var bibs = Map<Text, Bib>(), shared = Set<Text>()
  for (name, given) in known + sheet.entries.map(entry => (entry.name, entry.bib)) {
    (key, bib) = (sheet.matching.key_of(name), given else continue)
    if bibs.get_or_insert(key, bib) != bib { shared.add(key) }
  }

  shared
}
