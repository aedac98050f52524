// A draft shares out the children. Each team picks in turn from the top: first the goalkeepers that
// it asks for, and then the strongest children who are left.
//
// A Draft is one moment in that, with the steps that may come next. It leaves open only what to do
// about a goalkeeper, which keepers.stet decides. picking.stet carries a draft out on the board.
import ./board { Board }
import ./promises { empty_goals, has_only_pins, is_keeper_on }
import ./tryout { Age, KeeperCount }

// This stands for the limit of a team that has none.
pub const oldest: Age = 19

claim every age: Age { age <= oldest }

// Far more goalkeepers' places than a browser could hold teams for.
const most_places = 1_000_000_000

pub type PlaceCount = Int where 1 <= it <= most_places

pub fn too_many_teams() -> never { panic("the teams ask for fewer than a billion goalkeepers") }

// What's left of a team. `wanted` is how much of its room is for goalkeepers.
pub data Opening { team: Size, max_age: Age, room: Int, wanted: KeeperCount }

pub type Role = field_player | keeper | held_keeper

// The age is rounded up to the next limit, since no team tells the ages in between apart.
pub data Waiting { child: Size, age: Age, role: Role, held_by: Size? = none }

pub type Draft {
  // The first of these is the team that's picking.
  pub readonly openings: List<Opening>,
  // The strongest child comes first.
  pub readonly waiting: List<Waiting>,
  pub readonly youngest_extra: Age? = none,
  // How many more goalkeepers' places may go unfilled.
  pub readonly allowance: Int = 0,
  // What a place counts for if an extra goalkeeper could have filled it: more than all the others.
  pub readonly needless_cost: PlaceCount,
}
  claim every opening in @openings { 0 <= opening.wanted <= opening.room <= 99 }
  // The allowance can't overflow, however many places go unfilled.
  claim @openings.sum(opening => opening.wanted) < most_places
  claim (@openings.sum(opening => opening.wanted) - most_places) * most_places
    <= @allowance
    <= most_places * most_places
  claim every next in @waiting { next.held_by is none or next.role == :held_keeper }

// The board has just the pins, and the ranking has the other children, strongest first.
pub fn Draft.new(board: Board, ranking: [Size]) -> Draft {
  proved require has_only_pins(board) and every child in ranking { child < board.players.size }
  claim are_teams_of(board, result.openings) and result.openings.size == board.teams.size
  claim every opening in result.openings { opening.wanted == empty_goals(board, opening.team) }
  claim result.allowance == 0 and result.youngest_extra is none
  claim result.waiting.map(next => next.child) == ranking.filter(child => fits_a_team(board, child))
  claim every next in result.waiting { next.describes(board) and next.role != :held_keeper }

  openings = left_by_pins(board)
  limits = openings.map(opening => opening.max_age).sorted()
  prove every team in board.teams { limits.has(team.limits.max_age else oldest) }
  var waiting = List<Waiting>()
  for at, child in ranking {
    invariant waiting.map(next => next.child)
      == ranking[..at].filter(other => fits_a_team(board, other))
    invariant every next in waiting {
      next.describes(board) and next.role != :held_keeper and next.held_by is none
    }

    age = limits.first_where(limit => limit >= board.players[child].child.age) else continue
    waiting.push(Waiting {
      child,
      age,
      role: if board.is_keeper(child) { :keeper } else { :field_player },
    })
  }

  needless_cost = PlaceCount.of(openings.sum(opening => opening.wanted) + 1) else too_many_teams()
  Draft { openings, waiting, needless_cost }
}

// The openings are what's left of the teams that haven't finished picking.
pub spec fn are_teams_of(board: Board, openings: [Opening]) -> Bool {
  openings.size <= board.teams.size and every at, opening in openings {
    opening.team == board.teams.size - openings.size + at
      and opening.max_age == (board.teams[opening.team].limits.max_age else oldest)
      and opening.room == board.teams[opening.team].limits.size - board.head_count(opening.team)
  }
}

pub spec fn Waiting.describes(self, board: Board) -> Bool {
  @child < board.players.size
    and (@role != :field_player) == board.is_keeper(@child)
    and every column, team in board.teams {
      (@age <= (team.limits.max_age else oldest)) == board.is_young_enough(@child, column)
    }
}

pub spec fn fits_a_team(board: Board, child: Size) -> Bool {
  child < board.players.size
    and any team in 0..board.teams.size { board.is_young_enough(child, team) }
}

pub fn Draft.with_allowance(self, allowance: Int) -> Draft {
  proved require 0 <= allowance <= most_places * most_places

  Draft { ..self, allowance }
}

// After this, a place doesn't cost more for an extra goalkeeper who has been taken so far.
pub fn Draft.forget_extras(edit self) { @youngest_extra = none }

// Every step makes this smaller, apart from holding a goalkeeper back.
pub spec fn Draft.steps_left(self) -> Int {
  opaque

  claim result >= 0

  @openings.size + @openings.sum(opening => opening.room + opening.wanted) + @waiting.size
}

// Holding a goalkeeper back makes this smaller.
pub spec fn Draft.not_yet_held(self) -> Int {
  opaque

  claim result >= 0

  some(opening) = @openings.first() else return 0
  @waiting.count(next => next.held_by != opening.team)
}

pub fn Draft.is_done(self) -> Bool { @openings.is_empty() }

pub fn Draft.holds_anyone(self) -> Bool { @waiting.any(next => next.role == :held_keeper) }

// Every team has picked, within the allowance, and everyone who was held back has a place.
pub fn Draft.is_complete(self) -> Bool { @is_done() and @allowance >= 0 and not @holds_anyone() }

fn left_by_pins(board: Board) -> List<Opening> {
  claim result.size == board.teams.size
    and every opening in result { 0 <= opening.wanted <= opening.room <= 99 }
  claim if has_only_pins(board) { are_teams_of(board, result) }
  claim if has_only_pins(board) {
    every team, opening in result { opening.wanted == empty_goals(board, team) }
  }

  var openings = List.filled_by(board.teams.size, team => {
    limits = board.teams[team].limits
    Opening { team, max_age: limits.max_age else oldest, room: limits.size, wanted: limits.keepers }
  })

  for child, player in board.players {
    invariant openings.size == board.teams.size
    invariant every team, opening in openings {
      limits = board.teams[team].limits
      on_team = board.places[..child].count(place => place == team)
      opening.team == team
        and opening.max_age == (limits.max_age else oldest)
        and opening.wanted >= 0
        and limits.size - on_team <= opening.room <= limits.size
        and if has_only_pins(board) { opening.room == limits.size - on_team }
    }

    invariant if has_only_pins(board) {
      every team, opening in openings {
        keepers = range_list(0, child).count(other => is_keeper_on(board, other, team))
        opening.wanted == max(0, board.teams[team].limits.keepers - keepers)
      }
    }

    if player.pin is none or not board.is_placed(child) { continue }
    edit opening = openings[board.places[child]]
    opening.room -= 1
    if board.is_keeper(child) and opening.wanted > 0 { opening.wanted -= 1 }
  }

  prove if has_only_pins(board) {
    every team, opening in openings {
      min(opening.wanted, opening.room) == empty_goals(board, team)
    }
  }

  for edit opening in openings { opening.wanted = min(opening.wanted, opening.room) }

  openings
}

// Takes a step in which the team has no choice. Returns the field player whom it picks, if any.
pub fn Draft.advance(edit self) -> ignorable Size? {
  proved require @has_no_choice()
  claim @steps_left() < (old self).steps_left()

  opening = copy @openings[0]
  if opening.wanted > 0 {
    is_needless = @youngest_extra is some(age) and age <= opening.max_age
    @allowance -= opening.wanted * if is_needless { @needless_cost } else { 1 }
    @openings[0].wanted = 0
  } else if @next_by_rating() is some(at) {
    @openings[0].room -= 1
    return @waiting.remove(at).child
  } else {
    @openings.remove(0)
  }

  none
}

// This leaves out the goalkeepers who are held, since taking one as an extra never fills a place.
fn Draft.next_by_rating(self) -> Size? {
  opening = @openings[0]
  if opening.room == 0 { return none }
  @waiting.find_where(next => next.role != :held_keeper and next.age <= opening.max_age)
}

// One who was held back from a higher team may no longer be needed when their turn comes again.
pub fn Draft.held_next_by_rating(self) -> Size? {
  proved require not @is_done()
  claim if result is some(at) {
    @allows(Choice { step: :take_extra, at }) and @waiting[at].held_by != @openings[0].team
  }

  opening = @openings[0]
  if opening.room == 0 or opening.wanted > 0 { return none }
  at = try @waiting.find_where(next => next.held_by != opening.team and next.age <= opening.max_age)
  if @waiting[at].role == :held_keeper { at } else { none }
}

pub type Step = put_in_goal | take_extra | hold_back

// `at` is a position in `waiting`.
pub data Choice { step: Step, at: Size }

// What the team that's picking may do about a goalkeeper, in the order that it prefers.
pub fn Draft.choices(self) -> List<Choice> {
  proved require not @is_done()
  claim every choice in result {
    @allows(choice) and (choice.step != :hold_back or @waiting[choice.at].role == :keeper)
  }

  claim result.is_empty() == @has_no_choice()
  claim if result.first() is some(first) { first.step != :hold_back }

  opening = @openings[0]
  if opening.wanted == 0 {
    at = @next_by_rating() else return []
    if @waiting[at].role == :field_player { return [] }
    return [Choice { step: :take_extra, at }, Choice { step: :hold_back, at }]
  }

  // Only a goalkeeper who was held back may pass over a team.
  var choices = List<Choice>()
  for at, next in @waiting {
    if next.role == :field_player or next.age > opening.max_age { continue }
    choices.push(Choice { step: :put_in_goal, at })
    if next.role == :keeper { break }
  }

  choices
}

// The goalkeeper is young enough, and it's their turn unless someone ahead of them is held.
pub spec fn Draft.allows(self, choice: Choice) -> Bool {
  some(opening) = @openings.first() else return false
  some(keeper) = @waiting.get(choice.at) else return false
  keeper.role != :field_player
    and keeper.age <= opening.max_age
    and opening.room > 0
    and (choice.step == :hold_back or (choice.step == :put_in_goal) == (opening.wanted > 0))
    and every at in 0..choice.at { not is_candidate(@waiting[at], opening) }
}

pub spec fn Draft.has_no_choice(self) -> Bool {
  some(opening) = @openings.first() else return false
  if opening.wanted > 0 {
    every next in @waiting { next.role == :field_player or next.age > opening.max_age }
  } else {
    if @next_by_rating() is some(at) { @waiting[at].role == :field_player } else { true }
  }
}

// Whether the team may not go past this child.
spec fn is_candidate(next: Waiting, opening: Opening) -> Bool {
  next.age <= opening.max_age
    and (next.role == :keeper or (next.role == :field_player and opening.wanted == 0))
}

pub fn Draft.after(take self, choice: Choice) -> Draft {
  proved require @allows(choice)
  claim if choice.step != :hold_back { result.steps_left() < @steps_left() }
  claim if choice.step == :hold_back and @waiting[choice.at].held_by != @openings[0].team {
    result.steps_left() <= @steps_left() and result.not_yet_held() < @not_yet_held()
  }

  match choice.step {
    :put_in_goal => @openings[0].wanted -= 1
    :take_extra => @youngest_extra = min(@waiting[choice.at].age, @youngest_extra else oldest)
    :hold_back => {
      @waiting[choice.at].role = :held_keeper
      @waiting[choice.at].held_by = @openings[0].team
      return self
    }
  }

  @waiting.remove(choice.at)
  @openings[0].room -= 1
  self
}

pub fn Draft.keeper_ages(self) -> List<Age> {
  @waiting.filter(next => next.role != :field_player).map(keeper => keeper.age)
}

// How many places these goalkeepers could fill on the teams below this one, going by age alone.
pub fn most_filled_below(board: Board, team: Size, keepers: [Size]) -> Int {
  most_filled(left_by_pins(board)[team + 1..], keepers.map(child => board.players[child].child.age))
}

pub fn most_filled(openings: [Opening], ages: [Age]) -> Int {
  openings.sum(opening => opening.wanted) - least_unfilled(openings, ages)
}

// How many places stay unfilled when goalkeepers of these ages are shared out as well as can be.
// Whoever fits one limit fits every higher one, so it's the worst shortage at any limit.
pub fn least_unfilled(openings: [Opening], ages: [Age]) -> Int {
  claim 0 <= result <= 9 * openings.size

  var shortages = [0; oldest + 1]
  for at, opening in openings {
    invariant shortages.sum() <= 9 * at and every more in shortages { 0 <= more <= 9 * at }

    shortages[opening.max_age] += opening.wanted
  }

  spec places = shortages
  for at, age in ages {
    invariant every limit, more in shortages { -at <= more <= places[limit] }

    shortages[age] -= 1
  }

  var shortage = 0, worst = 0
  for limit, more in shortages {
    invariant -limit * ages.size <= shortage <= places[..limit].sum()
      and 0 <= worst <= places[..limit].sum()

    shortage += more
    worst = max(worst, shortage)
  }

  worst
}
