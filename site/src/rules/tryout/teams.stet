part of tryout

// The new team is the least competitive.
pub fn Tryout.add_team(edit self, name: Str, limits: Limits) -> ignorable Int {
  @teams.push(Team { id: @next_id, name, limits })
  @next_id += 1
  @next_id - 1
}

// Adds teams that are called Team 1, Team 2 and so on, with no age limit.
pub fn Tryout.add_plain_teams(edit self, count: Int, size: RosterSize) {
  for number in 1..=count { @add_team("Team {number}", Limits { size }) }
}

pub fn Tryout.update_team(edit self, team: Team) {
  at = @teams.find_where(other => other.id == team.id) else return
  @teams[at] = team
}

pub fn Tryout.remove_team(edit self, id: Int) {
  at = @teams.find_where(team => team.id == id) else return
  @teams.remove(at)
}

// Trades a team's tier with that of the one above it.
pub fn Tryout.raise_team(edit self, id: Int) {
  at = @teams.find_where(team => team.id == id) else return
  if at > 0 { @teams.swap(at - 1, at) }
}
