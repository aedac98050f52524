// When two entries are the same child, evaluator, skill or team.
import unicode
import ./marks { Skill }
import ./sheet { is_reserved }
import ./tryout { Child, Evaluator, Player, Team }

pub fn are_same(first: Str, second: Str) -> Bool {
  unicode.name_key(first) == unicode.name_key(second)
}

// Two children can have the same name, as long as their bibs tell them apart.
pub fn could_be_confused(first: Child, second: Child) -> Bool {
  if first.bib is not none and second.bib is not none { return first.bib == second.bib }
  are_same(first.name, second.name)
}

// Each of these says what's wrong with an entry, if anything. `id` is that of the one being edited.

pub fn child_problem(players: [Player], child: Child, id: Int?) -> Text? {
  if child.name.is_blank() { return "Enter the child’s name." }
  other =
    try players.first_where(player => player.id != id and could_be_confused(player.child, child))
  if child.bib is some(bib) and other.child.bib == bib {
    return "{other.child.name} already has bib {bib}."
  }

  "{other.child.name} is already entered. If there are two, give each a bib."
}

pub fn evaluator_problem(evaluators: [Evaluator], name: Str, id: Int?) -> Text? {
  if name.is_blank() { return "Enter the evaluator’s name." }
  other =
    try evaluators.first_where(evaluator => evaluator.id != id and are_same(evaluator.name, name))
  "{other.name} is already an evaluator."
}

pub fn skill_problem(skills: [Skill], name: Str, id: Int?) -> Text? {
  if name.is_blank() { return "Enter the skill’s name." }

  // Its marks would be lost between a download and an import.
  if is_reserved(name) {
    return "In a sheet, “{name}” means something else. Choose another name."
  }

  other = try skills.first_where(skill => skill.id != id and are_same(skill.name, name))
  "{other.name} is already a skill."
}

pub fn team_problem(teams: [Team], name: Str, id: Int?) -> Text? {
  if name.is_blank() { return "Enter the team’s name." }
  other = try teams.first_where(team => team.id != id and are_same(team.name, name))
  "There’s already a team called {other.name}."
}
