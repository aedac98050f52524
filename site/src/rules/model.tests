// The rule for picking teams, written slowly and plainly. Wherever a team could let a goalkeeper go
// by, this drafts all the rest both ways, and lets them go by only if that turns out better. If two
// goalkeepers are then the wrong way round, the teams pick again.
import ./helpers { ranking_of }
import ./tryout { Pin, Tryout }

pub data Outcome {
  places: List<Size>,
  // The first team that held each child back.
  held_from: List<Size?>,
  extras: List<Size> = [],
  // The goalkeepers' places that stayed unfilled, and those of them that an extra could have
  // filled.
  unfilled: Int = 0,
  unfilled_needlessly: Int = 0,
  // Goalkeepers who were held back, and then passed over an unfilled place or never got one.
  wasted: Int = 0,
}

type Model { tryout: Tryout, ranking: List<Size> }

pub fn draft(tryout: Tryout) -> Outcome {
  places: List<Size> = tryout.players.map(player => {
    tryout.teams.find_where(team => player.pin == Pin.team(team.id)) else tryout.teams.size
  })

  start = Outcome { places, held_from: List<Size?>.filled(places.size, none) }
  model = Model { tryout, ranking: ranking_of(tryout) }
  first = model.pick_keepers(start, 0, 0)
  if not model.has_swap(first) { return first }

  asked = List.filled_by(tryout.teams.size, team => model.wanted(start, team))
  filled = List.filled_by(asked.size, team => {
    min(asked[team], model.keepers().count(keeper => first.places[keeper] == team))
  })

  again = model.pick_again(start, filled)
  if again.unfilled_needlessly == 0 { again } else { model.pick_again(start, asked) }
}

// `from` is how far down the ranking the team has got.
fn Model.pick_keepers(self, take so_far: Outcome, team: Size, from: Size) -> Outcome {
  if team == @tryout.teams.size {
    so_far.wasted += @ranking.count(child => is_held(so_far, child) and @is_waiting(so_far, child))
    return so_far
  }

  wanted = @wanted(so_far, team)
  if wanted == 0 { return @pick_the_rest(so_far, team, 0) }

  for at in from..@ranking.size {
    child = @ranking[at]
    if not @is_keeper(child) or not @can_have(so_far, child, team) { continue }
    taken = @pick_keepers(with_place(so_far, child, team), team, at + 1)
    if not is_held(so_far, child) { return taken }
    return better(taken, @pick_keepers(so_far, team, at + 1))
  }

  so_far.unfilled += wanted
  if so_far.extras.any(child => @fits(child, team)) { so_far.unfilled_needlessly += wanted }
  so_far.wasted += @ranking.count(child => @is_keeper(child) and @can_have(so_far, child, team))
  @pick_the_rest(so_far, team, 0)
}

fn Model.pick_the_rest(self, take so_far: Outcome, team: Size, from: Size) -> Outcome {
  for at in from..@ranking.size {
    child = @ranking[at]
    if @room(so_far, team) == 0 { break }
    if not @can_have(so_far, child, team) { continue }

    var taken = with_place(so_far, child, team)
    if not @is_keeper(child) { return @pick_the_rest(taken, team, at + 1) }
    taken.extras.push(child)
    taken = @pick_the_rest(taken, team, at + 1)
    if faults(taken) == faults(so_far) { return taken }  // No other way could be better.
    var holding = copy so_far
    holding.held_from[child] = so_far.held_from[child] else team
    return better(taken, @pick_the_rest(holding, team, at + 1))
  }

  @pick_keepers(so_far, team + 1, 0)
}

fn Model.has_swap(self, outcome: Outcome) -> Bool {
  placed = @keepers().filter(keeper => not @is_waiting(outcome, keeper))
  for at, stronger in placed {
    for weaker in placed[at + 1..] {
      (lower, upper) = (outcome.places[stronger], outcome.places[weaker])
      if upper < lower and @fits(stronger, upper) and @fits(weaker, lower) { return true }
    }
  }

  false
}

// A team takes each child in turn, unless fewer of the lower teams' `goals` could then be filled.
fn Model.pick_again(self, take so_far: Outcome, goals: [Int]) -> Outcome {
  for team in 0..goals.size {
    for keeper in @keepers() {
      if @wanted(so_far, team) > 0 { so_far = @offer(so_far, keeper, team, goals) }
    }

    if so_far.extras.any(child => @fits(child, team)) {
      so_far.unfilled_needlessly += @wanted(so_far, team)
    }

    for child in @ranking {
      if @room(so_far, team) == 0 or not @can_have(so_far, child, team) { continue }
      so_far = @offer(so_far, child, team, goals)
      if @is_keeper(child) and so_far.places[child] == team { so_far.extras.push(child) }
    }
  }

  so_far
}

fn Model.offer(self, take so_far: Outcome, child: Size, team: Size, goals: [Int]) -> Outcome {
  if not @can_have(so_far, child, team) { return so_far }
  taken = with_place(so_far, child, team)
  if @unfillable(taken, team, goals) <= @unfillable(so_far, team, goals) { return taken }
  so_far.held_from[child] = so_far.held_from[child] else team
  so_far
}

// Each waiting goalkeeper in turn takes the place with the lowest age limit that they fit.
fn Model.unfillable(self, so_far: Outcome, team: Size, goals: [Int]) -> Int {
  var empty = List.filled(@wanted(so_far, team), team)
  for lower in team + 1..goals.size { empty.grow_by(goals[lower], lower) }

  empty.sort_by(other => @tryout.teams[other].limits.max_age else 19)
  for keeper in @keepers() {
    if empty.find_where(other => @can_have(so_far, keeper, other)) is some(at) { empty.remove(at) }
  }

  empty.size
}

fn better(taken: Outcome, passed: Outcome) -> Outcome {
  if faults(passed) < faults(taken) { passed } else { taken }
}

fn faults(outcome: Outcome) -> (Int, Int, Int) {
  (outcome.wasted, outcome.unfilled_needlessly, outcome.unfilled)
}

fn with_place(take outcome: Outcome, child: Size, team: Size) -> Outcome {
  outcome.places[child] = team
  outcome
}

fn everyone(outcome: Outcome) -> List<Size> { List.filled_by(outcome.places.size, child => child) }

fn is_held(outcome: Outcome, child: Size) -> Bool { outcome.held_from[child] is not none }

fn Model.is_keeper(self, child: Size) -> Bool { @tryout.players[child].child.is_keeper }

fn Model.keepers(self) -> List<Size> { @ranking.filter(child => @is_keeper(child)) }

fn Model.wanted(self, outcome: Outcome, team: Size) -> Int {
  keepers = everyone(outcome).count(child => outcome.places[child] == team and @is_keeper(child))
  max(0, min(@tryout.teams[team].limits.keepers - keepers, @room(outcome, team)))
}

fn Model.is_waiting(self, outcome: Outcome, child: Size) -> Bool {
  outcome.places[child] == @tryout.teams.size
}

fn Model.fits(self, child: Size, team: Size) -> Bool {
  @tryout.players[child].child.age <= (@tryout.teams[team].limits.max_age else 19)
}

fn Model.can_have(self, outcome: Outcome, child: Size, team: Size) -> Bool {
  @is_waiting(outcome, child) and @fits(child, team)
}

fn Model.room(self, outcome: Outcome, team: Size) -> Int {
  @tryout.teams[team].limits.size - outcome.places.count(place => place == team)
}
