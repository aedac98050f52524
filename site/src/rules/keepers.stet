// The search for which goalkeepers to hold back for a lower team.
//
// Counting the goalkeepers who are left can't tell whether one can be spared. The lower teams take
// the strongest, who may be the only one young enough for a team below them, and they hold back
// goalkeepers of their own. So this plays the draft out, with each team taking whoever is next, and
// goes back to hold a goalkeeper only when that leaves too many places unfilled.
import ./draft { Choice, Draft, Opening, least_unfilled, most_filled, oldest }
import ./tryout { Age }

// A browser does about 20 million units of work in a second.
const most_work = 75_000_000

// Looking at a draft costs this much work, and 1 more for each child and team that's left in it.
const work_per_draft = 50

pub type Search {
  work: Int = 0,
  // What has been learned about the situations that came up so far.
  finishes: Map<Situation, Bool> = Map(),
  prospects: Map<Situation, Bool> = Map(),
}

pub fn Search.new() -> Search { Search {} }

// From then on it rules out every draft, so nothing that it has advised can be trusted.
pub fn Search.has_given_up(self) -> Bool { @work > most_work }

// Counts the work of looking at a draft. Returns false if that's too much.
fn Search.can_afford(edit self, draft: Draft) -> Bool {
  if @has_given_up() { return false }
  @work += work_per_draft + draft.waiting.size + draft.openings.size
  not @has_given_up()
}

// Whether there's a way to go on that stays within the allowance.
pub fn Search.can_finish(edit self, take draft: Draft) -> Bool {
  decreases (draft.steps_left(), draft.not_yet_held(), 1)

  if not @can_afford(draft) { return false }
  skip_to_keeper(edit draft)
  if is_short(draft) or holds_too_many(draft) { return false }
  if draft.openings.is_empty() { return true }

  situation = situation_of(draft)
  if @finishes.get(situation) is some(known) { return known }
  found = @choose(draft) is not none
  @finishes[situation] = found
  found
}

// The first choice after which the draft can still be finished.
pub fn Search.choose(edit self, draft: Draft) -> Choice? {
  proved require not draft.is_done()
  claim if result is some(choice) {
    draft.allows(choice) and (choice.step != :hold_back or draft.waiting[choice.at].role == :keeper)
  }

  decreases (draft.steps_left(), draft.not_yet_held(), 0)

  for tried, choice in draft.choices() {
    if tried > 0 and not @has_prospects(copy draft) { break }
    if @can_finish((copy draft).after(choice)) { return choice }
  }

  none
}

// Whether the draft could stay within its allowance if every extra goalkeeper were held back,
// needed or not. That leaves few choices, so it's a quick way to rule out a great many drafts.
fn Search.has_prospects(edit self, take draft: Draft) -> Bool {
  decreases (draft.steps_left(), draft.not_yet_held())

  if not @can_afford(draft) { return false }

  // Using the oldest goalkeeper first is only best if every unfilled place counts the same.
  draft.forget_extras()
  skip_to_keeper(edit draft)
  if is_short(draft) { return false }
  if draft.openings.is_empty() { return true }

  situation = situation_of(draft)
  if @prospects.get(situation) is some(known) { return known }
  found = thrifty_choices(draft).any(choice => @has_prospects((copy draft).after(choice)))
  @prospects[situation] = found
  found
}

// Goes on until there's a goalkeeper for a team to pick, or every team is done.
fn skip_to_keeper(edit draft: Draft) {
  claim draft.steps_left() < (old draft).steps_left() or identical(draft, old draft)

  while not draft.is_done() and draft.choices().is_empty() {
    decreases draft.steps_left()

    draft.advance()
  }
}

// Leaves out taking an extra, and using a held goalkeeper where an older one would do.
fn thrifty_choices(draft: Draft) -> List<Choice> {
  proved require not draft.is_done()
  claim every choice in result {
    draft.allows(choice) and (choice.step != :hold_back or draft.waiting[choice.at].role == :keeper)
  }

  choices = draft.choices().filter(choice => choice.step != :take_extra)
  held = choices.filter(choice => draft.waiting[choice.at].role == :held_keeper)
  held.sorted_by(choice => -draft.waiting[choice.at].age).first_items(1).list()
    + choices[held.size..]
}

// Whether there are too few goalkeepers of some age to stay within the allowance.
fn is_short(draft: Draft) -> Bool {
  least_unfilled(draft.openings, draft.keeper_ages()) > draft.allowance
}

// Whether a goalkeeper who is held would be left with no place to fill.
fn holds_too_many(draft: Draft) -> Bool {
  ages = draft.waiting.filter(next => next.role == :held_keeper).map(keeper => keeper.age)
  most_filled(draft.openings, ages) < ages.size
}

// All that decides whether a draft can be finished. Many drafts share one.
data Situation {
  opening: Opening,
  allowance: Int,
  youngest_extra: Age?,
  // How many of each age are waiting, which says who they are, since the strongest go first.
  field_players: List<Int>,
  // The goalkeepers who are waiting and aren't held.
  keepers: List<Size>,
  // For each goalkeeper who is held, how many of `keepers` are stronger, and their age.
  held: List<(Int, Age)>,
}

fn situation_of(draft: Draft) -> Situation {
  proved require not draft.is_done()

  var field_players = List.filled(oldest + 1, 0), keepers = List<Size>()
  var held = List<(Int, Age)>()
  max_age = draft.openings.map(opening => opening.max_age).max() else oldest
  for next in draft.waiting {
    if next.age > max_age { continue }
    match next.role {
      :field_player => field_players[next.age] += 1
      :keeper => keepers.push(next.child)
      :held_keeper => held.push((keepers.size, next.age))
    }
  }

  held.sort()
  Situation {
    opening: draft.openings[0],
    allowance: draft.allowance,
    youngest_extra: draft.youngest_extra,
    field_players,
    keepers,
    held,
  }
}
