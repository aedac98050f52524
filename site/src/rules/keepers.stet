// Decides which team each goalkeeper goes to.
//
// Counting the goalkeepers who are left can't tell whether one can be spared. The lower teams take
// the strongest, who may be the only one young enough for a team below them, and they hold back
// goalkeepers of their own. So this plays the draft out, with each team taking whoever is next, and
// goes back to hold a goalkeeper only when that leaves too many places unfilled.
import ./board { Board }
import ./tryout { Age }

// This stands for the limit of a team that has none.
const oldest: Age = 19

claim every age: Age { age <= oldest }

// What's left of a team. `wanted` is how much of its room is for goalkeepers.
data Opening { team: Size, max_age: Age, room: Int, wanted: Int }

type Role = field_player | keeper | held_keeper

// The age is rounded up to the next limit, since no team tells the ages in between apart.
data Waiting { child: Size, age: Age, role: Role, held_by: Size? = none }

type Draft {
  // The first of these is the team that's picking.
  openings: List<Opening>,
  // The strongest child comes first.
  waiting: List<Waiting>,
  // The team of each goalkeeper who has been picked.
  picks: Map<Size, Size> = Map(),
  youngest_extra: Age? = none,
  // How many more goalkeepers' places may go unfilled.
  allowance: Int = 0,
  // What a place counts for if an extra goalkeeper could have filled it: more than all the others.
  needless_cost: Int,
}

// What has been learned about the situations that came up so far.
type Search { finishes: Map<Situation, Bool> = Map(), prospects: Map<Situation, Bool> = Map() }

// The board has just the pins, and the ranking has the other children, strongest first. Returns the
// team of each goalkeeper who gets a place.
pub fn share_keepers(board: Board, ranking: [Size]) -> Map<Size, Size> {
  openings = left_by_pins(board)
  limits = openings.map(opening => opening.max_age).sorted()
  waiting = ranking.filter_map(child => Waiting {
    child,
    age: try limits.first_where(limit => limit >= board.players[child].child.age),
    role: if board.is_keeper(child) { :keeper } else { :field_player },
  })

  needless_cost = openings.sum(opening => opening.wanted) + 1
  var draft = Draft { openings, waiting, needless_cost }, search = Search {}
  while not search.can_finish(copy draft) { draft.allowance += 1 }

  while not draft.openings.is_empty() {
    if draft.held_next_by_rating() is some(at) {
      taken = (copy draft).after(Choice { step: :take_extra, at })
      draft = if search.can_finish(copy taken) {
        taken
      } else {
        draft.after(Choice { step: :hold_back, at })
      }
    } else if draft.choices().is_empty() {
      draft.advance()
    } else {
      choice = search.choose(draft) else panic("a draft that can be finished has a next step")
      draft = draft.after(choice)
    }
  }

  draft.picks
}

// How many places these goalkeepers could fill on the teams below this one, going by age alone.
pub fn most_filled_below(board: Board, team: Size, keepers: [Size]) -> Int {
  most_filled(left_by_pins(board)[team + 1..], keepers.map(child => board.players[child].child.age))
}

fn left_by_pins(board: Board) -> List<Opening> {
  var openings = List.filled_by(board.teams.size, team => {
    limits = board.teams[team].limits
    Opening { team, max_age: limits.max_age else oldest, room: limits.size, wanted: limits.keepers }
  })

  for child, player in board.players {
    if player.pin is none or not board.is_placed(child) { continue }
    edit opening = openings[board.places[child]]
    opening.room -= 1
    if board.is_keeper(child) and opening.wanted > 0 { opening.wanted -= 1 }
  }

  for edit opening in openings { opening.wanted = min(opening.wanted, opening.room) }

  openings
}

// Whether there's a way to go on that stays within the allowance.
fn Search.can_finish(edit self, take draft: Draft) -> Bool {
  draft.skip_to_keeper()
  if draft.is_short() or draft.holds_too_many() { return false }
  if draft.openings.is_empty() { return true }

  situation = draft.situation()
  if @finishes.get(situation) is some(known) { return known }
  found = @choose(draft) is not none
  @finishes[situation] = found
  found
}

// The first choice after which the draft can still be finished.
fn Search.choose(edit self, draft: Draft) -> Choice? {
  for tried, choice in draft.choices() {
    if tried > 0 and not @has_prospects(copy draft) { break }
    if not @can_finish((copy draft).after(choice)) { continue }
    if choice.step != :hold_back or @is_of_use(draft, choice) { return choice }
  }

  none
}

// Holding a goalkeeper back also leaves a place free, which may bring up the turn of a younger one.
// That alone is no reason to, so the lower teams have to need them, or gain without the free place.
fn Search.is_of_use(edit self, draft: Draft, hold: Choice) -> Bool {
  var without_keeper = copy draft
  without_keeper.waiting.remove(hold.at)
  if not @can_finish(without_keeper) { return true }

  // Whichever of these needs the smaller allowance leaves fewer places unfilled.
  var taken = (copy draft).after(Choice { ..hold, step: :take_extra })
  var without_place = (copy draft).after(hold)
  without_place.openings[0].room -= 1
  highest_cost = draft.openings.sum(opening => opening.wanted) * draft.needless_cost
  for _ in draft.allowance..=highest_cost {
    if @can_finish(copy taken) { break }
    if @can_finish(copy without_place) { return true }
    taken.allowance += 1
    without_place.allowance += 1
  }

  false
}

// Whether the draft could stay within its allowance if every extra goalkeeper were held back,
// needed or not. That leaves few choices, so it's a quick way to rule out a great many drafts.
fn Search.has_prospects(edit self, take draft: Draft) -> Bool {
  draft.skip_to_keeper()
  if draft.is_short() { return false }
  if draft.openings.is_empty() { return true }

  situation = draft.situation()
  if @prospects.get(situation) is some(known) { return known }
  found = draft.thrifty_choices().any(choice => @has_prospects((copy draft).after(choice)))
  @prospects[situation] = found
  found
}

// Goes on until there's a goalkeeper for a team to pick, or every team is done.
fn Draft.skip_to_keeper(edit self) {
  while not @openings.is_empty() and @choices().is_empty() { @advance() }
}

// Takes a step in which the team has no choice.
fn Draft.advance(edit self) {
  opening = copy @openings[0]
  if opening.wanted > 0 {
    is_needless = @youngest_extra is some(age) and age <= opening.max_age
    @allowance -= opening.wanted * if is_needless { @needless_cost } else { 1 }
    @openings[0].wanted = 0
  } else if @next_by_rating() is some(at) {
    @waiting.remove(at)
    @openings[0].room -= 1
  } else {
    @openings.remove(0)
  }
}

// This leaves out the goalkeepers who are held, since taking one as an extra never fills a place.
fn Draft.next_by_rating(self) -> Size? {
  opening = @openings[0]
  if opening.room == 0 { return none }
  @waiting.find_where(next => next.role != :held_keeper and next.age <= opening.max_age)
}

// One who was held back from a higher team may no longer be needed when their turn comes again.
fn Draft.held_next_by_rating(self) -> Size? {
  opening = @openings[0]
  if opening.room == 0 or opening.wanted > 0 { return none }
  at = try @waiting.find_where(next => next.held_by != opening.team and next.age <= opening.max_age)
  if @waiting[at].role == :held_keeper { at } else { none }
}

type Step = put_in_goal | take_extra | hold_back

// `at` is a position in `waiting`.
data Choice { step: Step, at: Size }

// What the team that's picking may do about a goalkeeper, in the order that it prefers.
fn Draft.choices(self) -> List<Choice> {
  opening = @openings[0]
  if opening.wanted == 0 {
    at = @next_by_rating() else return []
    if @waiting[at].role == :field_player { return [] }
    return [Choice { step: :take_extra, at }, Choice { step: :hold_back, at }]
  }

  // Only a goalkeeper who was held back may pass over a team.
  var choices = List<Choice>()
  for at, next in @waiting {
    if next.role == :field_player or next.age > opening.max_age { continue }
    choices.push(Choice { step: :put_in_goal, at })
    if next.role == :keeper { break }
  }

  choices
}

// Leaves out taking an extra, and using a held goalkeeper where an older one would do.
fn Draft.thrifty_choices(self) -> List<Choice> {
  choices = @choices().filter(choice => choice.step != :take_extra)
  held = choices.filter(choice => @waiting[choice.at].role == :held_keeper)
  held.sorted_by(choice => -@waiting[choice.at].age).first_items(1).list() + choices[held.size..]
}

fn Draft.after(take self, choice: Choice) -> Draft {
  match choice.step {
    :put_in_goal => @openings[0].wanted -= 1
    :take_extra => @youngest_extra = min(@waiting[choice.at].age, @youngest_extra else oldest)
    :hold_back => {
      @waiting[choice.at].role = :held_keeper
      @waiting[choice.at].held_by = @openings[0].team
      return self
    }
  }

  @picks[@waiting.remove(choice.at).child] = @openings[0].team
  @openings[0].room -= 1
  self
}

// Whether there are too few goalkeepers of some age to stay within the allowance.
fn Draft.is_short(self) -> Bool {
  ages = @waiting.filter(next => next.role != :field_player).map(keeper => keeper.age)
  least_unfilled(@openings, ages) > @allowance
}

// Whether a goalkeeper who is held would be left with no place to fill.
fn Draft.holds_too_many(self) -> Bool {
  ages = @waiting.filter(next => next.role == :held_keeper).map(keeper => keeper.age)
  most_filled(@openings, ages) < ages.size
}

fn most_filled(openings: [Opening], ages: [Age]) -> Int {
  openings.sum(opening => opening.wanted) - least_unfilled(openings, ages)
}

// How many places stay unfilled when goalkeepers of these ages are shared out as well as can be.
// Whoever fits one limit fits every higher one, so it's the worst shortage at any limit.
fn least_unfilled(openings: [Opening], ages: [Age]) -> Int {
  var shortages = [0; oldest + 1]
  for opening in openings { shortages[opening.max_age] += opening.wanted }
  for age in ages { shortages[age] -= 1 }

  var shortage = 0, worst = 0
  for more in shortages {
    shortage += more
    worst = max(worst, shortage)
  }

  worst
}

// All that decides whether a draft can be finished. It names no child, so many drafts share one.
data Situation {
  opening: Opening,
  allowance: Int,
  youngest_extra: Age?,
  // How many of each age are waiting, which says who they are, since the strongest go first.
  field_players: List<Int>,
  keepers: List<Int>,
  // For each goalkeeper who is held, how many of `keepers` are stronger, and their age.
  held: List<(Int, Age)>,
}

fn Draft.situation(self) -> Situation {
  var field_players = List.filled(oldest + 1, 0), keepers = List.filled(oldest + 1, 0)
  var held = List<(Int, Age)>()
  max_age = @openings.map(opening => opening.max_age).max() else oldest
  for next in @waiting {
    if next.age > max_age { continue }
    match next.role {
      :field_player => field_players[next.age] += 1
      :keeper => keepers[next.age] += 1
      :held_keeper => held.push((keepers.sum(), next.age))
    }
  }

  held.sort()
  Situation {
    opening: @openings[0],
    allowance: @allowance,
    youngest_extra: @youngest_extra,
    field_players,
    keepers,
    held,
  }
}
