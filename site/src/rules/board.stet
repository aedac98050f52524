// Which column each child is in. However a board is made, it keeps the teams' limits.
//
// A child is known here by their position in `players`. There's a column for each team, in order,
// and then one for the children who aren't placed.
import ./tryout { Player, Team }

pub type Board {
  pub readonly players: List<Player>,
  pub readonly teams: List<Team>,
  // Each child's column.
  pub readonly places: List<Size>,
}
  claim @places.size == @players.size and every place in @places { place <= @teams.size }
  // No team is over its roster size.
  claim every column, team in @teams { @places.count(place => place == column) <= team.limits.size }
  // No child is too old for their team.
  claim every child, place in @places {
    if place < @teams.size and @teams[place].limits.max_age is some(max_age) {
      @players[child].child.age <= max_age
    }
  }

// Nobody is placed yet.
pub fn Board.new(players: [Player], teams: [Team]) -> Board {
  Board { players, teams, places: List.filled(players.size, teams.size) }
}

pub fn Board.position_of(self, player_id: Int) -> Size? {
  @players.find_where(player => player.id == player_id)
}

pub fn Board.partner_of(self, child: Size) -> Size? { @position_of(try @players[child].goes_with) }

pub fn Board.is_placed(self, child: Size) -> Bool { @places[child] < @teams.size }

pub fn Board.is_keeper(self, child: Size) -> Bool { @players[child].child.is_keeper }

pub fn Board.head_count(self, column: Size) -> Int { @places.count(place => place == column) }

pub fn Board.has_room(self, team: Size) -> Bool { @head_count(team) < @teams[team].limits.size }

pub fn Board.is_young_enough(self, child: Size, team: Size) -> Bool {
  // A child of exactly the oldest age may play.
  claim result
    == not (@teams[team].limits.max_age is some(oldest) and @players[child].child.age > oldest)

  max_age = @teams[team].limits.max_age else return true
  @players[child].child.age <= max_age
}

pub fn Board.can_join(self, child: Size, team: Size) -> Bool {
  // Nothing but age and a full roster keeps a waiting child out.
  claim result
    or @places[child] < @teams.size
    or not @is_young_enough(child, team)
    or @places.count(place => place == team) >= @teams[team].limits.size

  not @is_placed(child) and @is_young_enough(child, team) and @has_room(team)
}

pub fn Board.place(edit self, child: Size, team: Size) {
  proved require child < @players.size and team < @teams.size and @can_join(child, team)

  @places[child] = team
}

pub fn Board.keeper_count(self, column: Size) -> Int {
  var count = 0
  for child, place in @places {
    if place == column and @is_keeper(child) { count += 1 }
  }

  count
}

// How many goalkeepers the team has beyond those that it asks for.
pub fn Board.keepers_spare(self, team: Size) -> Int {
  max(0, @keeper_count(team) - @teams[team].limits.keepers)
}

// A team with an empty place that this child, who isn't placed, is too old to take.
pub fn Board.barred_from(self, child: Size) -> Size? {
  if @is_placed(child) { return none }
  for team in 0..@teams.size {
    if not @is_young_enough(child, team) and @has_room(team) { return team }
  }

  none
}

pub fn Board.column_name(self, column: Size) -> Text { @teams.get(column)?.name else "Not placed" }

// The children in each column, strongest first. Those who have no strength, since nobody scored
// them, come before all of those, so that they can't be mistaken for the weakest.
pub fn Board.columns(self, strengths: [Int?]) -> List<List<Size>> {
  require strengths.size == @players.size
  claim result.size == @teams.size + 1

  // Each child appears once in their own column, and in no other.
  claim every column, listed in result {
    every child in 0..@players.size {
      listed.count(other => other == child) == if @places[child] == column { 1 } else { 0 }
    }
  }

  claim every column, team in @teams { result[column].size <= team.limits.size }

  List.filled_by(@teams.size + 1, column => @list_column(column, strengths))
}

fn Board.list_column(self, column: Size, strengths: [Int?]) -> List<Size> {
  require strengths.size == @players.size
  claim result.size == @head_count(column)
  claim every child in 0..@players.size {
    result.count(other => other == child) == if @places[child] == column { 1 } else { 0 }
  }

  var listed = List<Size>()
  for child, place in @places {
    invariant every other in 0..@players.size {
      listed.count(it => it == other)
        == if other < child and @places[other] == column { 1 } else { 0 }
    }

    if place == column { listed.push(child) }
  }

  listed.sort_by(child => -(strengths[child] else Int.max_value()))
  listed
}
