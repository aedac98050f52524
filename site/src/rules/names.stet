// When two entries are the same child, evaluator, skill or team.
import unicode
import ./marks { Skill }
import ./sheets/sheet { is_reserved }
import ./tryout { Child, Evaluator, Player, Team }

// Capitals, the shape of an apostrophe and the length of a space don't make another name. With
// `is_exact`, only capitals are overlooked.
pub fn key_of(name: Str, is_exact: Bool = false) -> Text {
  if is_exact { return unicode.name_key(name) }
  var key = unicode.words(unicode.name_key(name)).join(" ")
  for curly in ["’", "‘", "ʼ"] {
    if key.contains(curly) { key = key.replace(curly, "'") }
  }

  key
}

pub fn are_same(first: Str, second: Str) -> Bool { key_of(first) == key_of(second) }

// An older tryout may have two spellings of one name, so the one that's spelled alike comes first.
pub fn find_name(names: [Text], name: Str, is_exact: Bool = false) -> Size? {
  if names.find_where(other => other == name) is some(at) { return at }
  key = key_of(name, is_exact)
  names.find_where(other => key_of(other, is_exact) == key)
}

// Two children can have the same name, as long as their bibs tell them apart.
pub fn could_be_confused(first: Child, second: Child) -> Bool {
  if first.bib is not none and second.bib is not none { return first.bib == second.bib }
  are_same(first.name, second.name)
}

// Each of these says what's wrong with an entry, if anything. `id` is that of the one being edited.

pub fn child_problem(players: [Player], child: Child, id: Int?) -> Text? {
  if child.name.is_blank() { return "Enter the child’s name." }
  was = players.first_where(player => player.id == id)?.child
  other = try players.first_where(player => {
    player.id != id
      and could_be_confused(player.child, child)
      and not (was is some(earlier) and is_old_clash(player.child, earlier, child))
  })

  if child.bib is some(bib) and other.child.bib == bib {
    return "{other.child.name} already has bib {bib}."
  }

  "{other.child.name} is already entered. If there are two, give each a bib."
}

// An older tryout may have two spellings of one name, and no bibs. One has to get a bib first.
fn is_old_clash(other: Child, was: Child, now: Child) -> Bool {
  now.name == was.name and could_be_confused(other, was) and (now.bib is none or other.bib is none)
}

pub fn evaluator_problem(evaluators: [Evaluator], name: Str, id: Int?) -> Text? {
  if name.is_blank() { return "Enter the evaluator’s name." }
  other =
    try evaluators.first_where(evaluator => evaluator.id != id and are_same(evaluator.name, name))
  "{other.name} is already an evaluator."
}

pub fn skill_problem(skills: [Skill], name: Str, id: Int?) -> Text? {
  if name.is_blank() { return "Enter the skill’s name." }

  // Its marks would be lost between a download and an import.
  if is_reserved(name) {
    return "In a sheet, “{name}” means something else. Choose another name."
  }

  other = try skills.first_where(skill => skill.id != id and are_same(skill.name, name))
  "{other.name} is already a skill."
}

pub fn team_problem(teams: [Team], name: Str, id: Int?) -> Text? {
  if name.is_blank() { return "Enter the team’s name." }
  if teams.any(team => team.id == id and team.name == name) { return none }
  other = try teams.first_where(team => team.id != id and are_same(team.name, name))
  "There’s already a team called {other.name}."
}
