// Why a form refuses a child, an evaluator, a skill or a team. Each of these says what's wrong with
// an entry, if anything. `id` is that of the one being edited.
import ./marks { Skill }
import ./names { are_same }
import ./sheets/layout { is_reserved }
import ./tryout { Child, Evaluator, Player, Team, could_be_confused }

pub fn child_problem(players: [Player], child: Child, id: Int?) -> Text? {
  if child.name.is_blank() { return "Enter the child’s name." }
  was = players.first_where(player => player.id == id)?.child
  other = try players.first_where(player => {
    player.id != id
      and could_be_confused(player.child, child)
      and not (was is some(earlier) and is_old_clash(player.child, earlier, child))
  })

  if child.bib is some(bib) and other.child.bib == bib {
    return "{other.child.name} already has bib {bib}."
  }

  "{other.child.name} is already entered. If there are two, give each a bib."
}

// An older tryout may have two spellings of one name, and no bibs. One has to get a bib first.
fn is_old_clash(other: Child, was: Child, now: Child) -> Bool {
  now.name == was.name and could_be_confused(other, was) and (now.bib is none or other.bib is none)
}

pub fn evaluator_problem(evaluators: [Evaluator], name: Str, id: Int?) -> Text? {
  if name.is_blank() { return "Enter the evaluator’s name." }
  other =
    try evaluators.first_where(evaluator => evaluator.id != id and are_same(evaluator.name, name))
  "{other.name} is already an evaluator."
}

pub fn skill_problem(skills: [Skill], name: Str, id: Int?) -> Text? {
  if name.is_blank() { return "Enter the skill’s name." }

  // Its marks would be lost between a download and an import.
  if is_reserved(name) {
    return "In a sheet, “{name}” means something else. Choose another name."
  }

  other = try skills.first_where(skill => skill.id != id and are_same(skill.name, name))
  "{other.name} is already a skill."
}

pub fn team_problem(teams: [Team], name: Str, id: Int?) -> Text? {
  if name.is_blank() { return "Enter the team’s name." }
  if teams.any(team => team.id == id and team.name == name) { return none }
  other = try teams.first_where(team => team.id != id and are_same(team.name, name))
  "There’s already a team called {other.name}."
}
