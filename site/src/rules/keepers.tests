import random { Rng }
import tasks
import ./board { Board }
import ./helpers {
  agreed_tryout, change_child, any_age, draw_club, draw_crowded_tryout, draw_larger_tryout,
  draw_tryout, pin_to_team, pinned_board, ranking_of, six_children, tryout_with, under_11,
}
import ./model
import ./picking { first_board }
import ./standings { Standings }
import ./tryout { Age, Child, Limits, RosterSize, Tryout }

fn names(tryout: Tryout) -> List<Text> {
  Standings(tryout).columns().map(column => {
    column.map(child => tryout.players[child].child.name).join(" ")
  })
}

test "a goalkeeper is held back for a team that the others are too old for" {
  expect names(six_children([any_age, under_11], ["Fay"])) == ["Ava Cal", "Bea Dan", "Eli Fay"]
}

test "a place that no goalkeeper is young enough for holds nobody back" {
  tryout = six_children([any_age, any_age, under_11], ["Ava", "Bea", "Fay"])
  expect names(tryout) == ["Ava Bea", "Cal Fay", "Dan Eli", ""]
}

test "a goalkeeper passes over a team to fill the place that they were held for" {
  tryout = six_children([any_age, any_age, under_11], ["Fay"])
  expect names(tryout) == ["Ava Cal", "Dan Fay", "Bea Eli", ""]
}

test "a team whose places are all pinned needs nobody" {
  var tryout = six_children([any_age, Limits { size: 1 }, any_age], ["Fay"])
  pin_to_team(edit tryout, 3, 1)
  expect names(tryout) == ["Ava Bea", "Dan", "Cal Fay", "Eli"]
}

test "a goalkeeper isn't held back if a weaker one is young enough" {
  expect names(six_children([any_age, under_11], [])) == ["Ava Bea", "Cal Fay", "Dan Eli"]
}

test "a team keeps its strongest goalkeeper, though only they would fit a lower team" {
  tryout = six_children([any_age, under_11], ["Bea", "Fay"])
  expect names(tryout) == ["Ava Bea", "Cal Dan", "Eli Fay"]
}

test "a pinned goalkeeper isn't held back" {
  var tryout = six_children([any_age, under_11], ["Fay"])
  for child in [0, 1] { pin_to_team(edit tryout, child, 0) }

  expect names(tryout) == ["Ava Bea", "Cal Dan", "Eli Fay"]
}

// Returns each child's column. These cases are too rare to draw, so the model is held to them here.
fn places(teams: [Limits], children: [(Age, Bool)]) -> List<Size> {
  tryout = tryout_with(teams, children)
  found = Standings(tryout).board.places
  expect found == model.draft(tryout).places
  found
}

fn keeper(age: Age) -> (Age, Bool) { (age, true) }
fn field(age: Age) -> (Age, Bool) { (age, false) }
fn by_rating(size: RosterSize, max_age: Age?) -> Limits { Limits { size, max_age, keepers: 0 } }
fn single(max_age: Age?) -> Limits { Limits { size: 1, max_age } }

test "a team takes its strongest goalkeeper, unless they were held for a team below" {
  children = [keeper(11), field(11), keeper(10), keeper(11)]
  expect places([any_age, single(none), single(10)], children) == [0, 0, 1, 3]
}

test "of two goalkeepers whom a team has room for, the weaker is held back" {
  children = [keeper(10), keeper(10), keeper(10), field(10), keeper(11)]
  expect places([Limits { size: 3 }, single(none), single(10)], children) == [0, 0, 2, 0, 1]
}

// With the second taken, the third's turn doesn't come until they have to pass over a team.
test "a weaker goalkeeper doesn't get the last place, though the stronger was held back first" {
  children = [keeper(10), keeper(10), keeper(10), field(10), keeper(11)]
  expect places([any_age, single(none), single(10)], children) == [0, 0, 2, 3, 1]
}

test "older goalkeepers are held back if that leaves a young one for the last team" {
  teams = [Limits { size: 3 }, single(none), single(none), single(10)]
  children = [keeper(11), keeper(11), keeper(11), field(11), field(11), keeper(10), keeper(11)]
  expect places(teams, children) == [0, 1, 2, 0, 0, 3, 4]
}

// Holding back the second goalkeeper would bring up the third, who could then pass over a team.
test "a goalkeeper isn't held back without a place to fill" {
  children = [keeper(12), keeper(12), keeper(10), field(12), keeper(11)]
  expect places([any_age, single(11), single(10)], children) == [0, 0, 1, 3, 3]
}

// A weaker goalkeeper can do the second one's job, but only comes up once that one is held back.
test "a weaker goalkeeper is held back in place of a younger one, if both fit the lower team" {
  teams = [Limits { size: 3 }, single(none), any_age, Limits { size: 3, max_age: 11 }, single(10)]
  children = [keeper(10), field(12), keeper(10), keeper(10), keeper(11), keeper(12), keeper(12)]
  expect places(teams, children) == [0, 0, 0, 4, 3, 1, 2]
}

test "a team keeps a young extra if two weaker goalkeepers can be held back instead" {
  teams = [Limits { size: 2, max_age: 11, keepers: 0 }, Limits { size: 2, keepers: 2 }]
  children = [keeper(10), keeper(11), keeper(10), keeper(10), keeper(12), keeper(12)]
  expect places(teams + [single(10), single(11)], children) == [0, 0, 2, 3, 1, 1]
}

// The second is held for the third team, but by then the younger two can pass over it.
test "a goalkeeper who was held back joins a lower team by rating, if no longer needed" {
  teams = [Limits { size: 2, max_age: 11 }, Limits { size: 1, keepers: 0 }, single(none)]
  children = [keeper(10), keeper(11), field(12), keeper(10), keeper(10), keeper(12)]
  expect places(teams + [single(10), single(10)], children) == [0, 1, 5, 3, 4, 2]
}

// The second team's field player drops to the third, so the goalkeeper aged 11 is never held back
// from there, and can't pass over the fourth to reach the fifth.
test "no extra goalkeeper is kept from a team in need, even if another team then goes without" {
  teams = [any_age, single(10), Limits { ..single(11), keepers: 0 }, single(none), single(11)]
  children = [keeper(10), keeper(10), field(12), field(10), keeper(11), keeper(12)]
  expect places(teams, children) == [0, 1, 0, 2, 3, 5]
}

test "of two older goalkeepers the stronger is the extra, once two young ones are held back" {
  teams = [
    by_rating(1, 11),
    by_rating(1, none),
    Limits { size: 2, keepers: 2 },
    single(10),
    single(10),
  ]
  expect places(teams, [12, 10, 11, 10, 12, 12].map(keeper)) == [1, 3, 0, 4, 2, 2]
}

test "of two goalkeepers of one age the weaker is held back, though another is already held" {
  teams = [
    by_rating(1, 11),
    by_rating(2, none),
    Limits { size: 2, keepers: 2 },
    Limits { ..under_11, keepers: 2 },
  ]
  expect places(teams, [12, 12, 10, 11, 10, 12, 12].map(keeper)) == [1, 1, 3, 0, 3, 2, 2]
}

// Holding back the third is only of use if an older goalkeeper is held back too.
test "a goalkeeper who's held back fills a place, and doesn't just stop being spare" {
  teams = [
    under_11,
    any_age,
    single(12),
    single(none),
    Limits { size: 2, max_age: 11, keepers: 2 },
    single(11),
  ]
  expect places(teams, [12, 10, 10, 12, 11, 10, 12, 12].map(keeper)) == [1, 0, 4, 1, 4, 5, 2, 3]
}

test "of two goalkeepers of one age the weaker is held back, though the stronger is then an extra" {
  teams = [by_rating(2, none), Limits { size: 2, keepers: 2 }, single(10), single(11)]
  expect places(teams, [11, 11, 10, 12, 11, 12, 12].map(keeper)) == [0, 0, 2, 1, 3, 1, 4]
}

test "a stronger goalkeeper isn't sent down in place of a weaker one of the same age" {
  children = [keeper(11), keeper(10), keeper(10), keeper(11), field(10), field(10)]
  expect places([any_age, any_age, under_11], children) == [0, 0, 2, 1, 1, 2]
}

// In each of the next four, just swapping the two who are out of order would break another rule.
test "putting goalkeepers in order leaves none out for a weaker one" {
  teams = [any_age, Limits { size: 2, max_age: 11 }, single(none), under_11]
  expect places(teams, [10, 12, 10, 11, 12, 11].map(keeper)) == [0, 0, 3, 1, 2, 1]
}

test "putting goalkeepers in order takes none past a team that's short" {
  teams = [by_rating(1, none), any_age, single(none), single(none)]
  young = [Limits { ..under_11, keepers: 2 }, single(11)]
  children = [keeper(10), field(12), keeper(11), field(12), keeper(10), keeper(12)]
  expect places(teams[..] + young, children) == [1, 0, 2, 1, 4, 3]
}

test "putting goalkeepers in order puts no extra ahead of a stronger field player" {
  teams = [by_rating(2, 11), by_rating(1, none), Limits { size: 2, max_age: 11, keepers: 2 }]
  children =
    [keeper(11), field(11), field(12)].list() + [11, 12, 10, 12, 12, 11, 11, 12].map(keeper)
  expect places(teams + [Limits { ..under_11, keepers: 2 }], children)
    == [0, 0, 1, 2, 4, 3, 4, 4, 2, 4, 4]
}

test "putting goalkeepers in order leaves no extra whom a short team could use" {
  teams = [any_age, single(none), single(none), Limits { ..under_11, keepers: 2 }]
  children = [keeper(11), keeper(10), keeper(11), field(11), keeper(10), keeper(11)]
  expect places(teams, children) == [0, 3, 1, 0, 3, 2]
}

const six_small_teams: List<Limits> = [
  by_rating(1, 10),
  by_rating(1, none),
  single(none),
  single(none),
  Limits { size: 2, max_age: 11, keepers: 2 },
  single(10),
]

// The fifth can't be the first team's extra, since the last team is short. Only holding the first
// gets the fifth there, by bringing up the others' turns.
test "a goalkeeper who's held back from the first team fills the last team's place" {
  children = [12, 11, 12, 11, 10, 12, 12].map(keeper)
  expect places(six_small_teams, children) == [1, 4, 2, 4, 5, 3, 6]
}

test "a goalkeeper is held back to bring up a younger one's turn, if that fills a place" {
  teams = [any_age, single(11), single(10), single(none)]
  children = [keeper(12), keeper(12), keeper(10), field(12), keeper(11), keeper(12)]
  expect places(teams, children) == [0, 3, 2, 0, 1, 4]
}

// The team's places for goalkeepers that no pin or goalkeeper holds.
fn unfilled(tryout: Tryout, board: Board, team: Size) -> Int {
  limits = tryout.teams[team].limits
  var keepers = 0, taken = 0
  for child, player in tryout.players {
    if board.places[child] != team { continue }
    if player.child.is_keeper { keepers += 1 }
    if player.child.is_keeper or player.pin is not none { taken += 1 }
  }

  max(0, min(limits.keepers - keepers, limits.size - taken))
}

// The team's picks other than the goalkeepers that it asks for, strongest first.
fn picked_by_rating(tryout: Tryout, board: Board, team: Size) -> List<Size> {
  picks = ranking_of(tryout).filter(child => board.places[child] == team)
  spare = max(0, board.keeper_count(team) - tryout.teams[team].limits.keepers)
  keepers = picks.filter(child => board.is_keeper(child))
  picks.filter(child => not board.is_keeper(child) or keepers.last_items(spare).has(child))
}

fn shown_board(tryout: Tryout) -> Board { Standings(tryout).board }

// A goalkeeper is wasted as an extra, if a lower team that they'd fit goes without.
fn expect_no_keeper_to_spare(tryout: Tryout, board_of: fn(Tryout) -> Board = shown_board) {
  board = board_of(tryout)
  for team in 0..tryout.teams.size {
    for extra in picked_by_rating(tryout, board, team).filter(child => board.is_keeper(child)) {
      for lower in team + 1..tryout.teams.size {
        expect unfilled(tryout, board, lower) == 0 or not board.is_young_enough(extra, lower)
      }
    }
  }
}

// Pins each goalkeeper to each team that passed them by, along with everyone who was picked before
// their turn came, and looks for the team that goes without when the draft goes on from there.
fn expect_none_held_for_nothing(tryout: Tryout) {
  (board, ranking) = (shown_board(tryout), ranking_of(tryout))
  for team in 0..tryout.teams.size {
    for at, keeper in ranking {
      if not board.is_keeper(keeper) or board.places[keeper] <= team { continue }
      if not board.is_young_enough(keeper, team) { continue }
      later = picked_by_rating(tryout, board, team).filter(child => ranking[at..].has(child))
      if later.is_empty() and not board.has_room(team) { continue }

      var pinned = copy tryout
      for child in ranking {
        place = board.places[child]
        if place <= team and not later.has(child) { pin_to_team(edit pinned, child, place) }
      }

      pin_to_team(edit pinned, keeper, team)
      otherwise = first_board(pinned)
      expect any lower in team + 1..tryout.teams.size {
        unfilled(tryout, otherwise, lower) > unfilled(tryout, board, lower)
      }
    }
  }
}

test "no team goes without while one above has a goalkeeper to spare" (seed: u32) {
  var rng = random.new(seed)
  for _ in 0..20 { expect_no_keeper_to_spare(draw_tryout(edit rng)) }
}

test "no goalkeeper is sent down for nothing" (seed: u32) {
  var rng = random.new(seed)
  for _ in 0..20 { expect_none_held_for_nothing(draw_tryout(edit rng)) }
}

test "the proposal agrees with a model that tries every way" (seed: u32) {
  var rng = random.new(seed)
  for _ in 0..20 {
    for tryout in [draw_tryout(edit rng), draw_crowded_tryout(edit rng, most_children: 7)] {
      expect Standings(tryout).board.places == model.draft(tryout).places
    }
  }
}

test "no goalkeeper is wasted or held for nothing, in larger tryouts with up to 24" (seed: u32) {
  set_time_limit(3m)
  var rng = random.new(seed)
  for _ in 0..50 {
    tryout = draw_larger_tryout(edit rng, 24)
    expect_no_keeper_to_spare(tryout)
    expect_none_held_for_nothing(tryout)
  }
}

test "no goalkeeper is wasted or held for nothing, among seven of any ages" {
  set_time_limit(3m)
  for code in 0..3.pow(7) {
    tryout =
      tryout_with(six_small_teams, List.filled_by(7, at => keeper(10 + code / 3.pow(at) % 3)))
    expect_no_keeper_to_spare(tryout)
    expect_none_held_for_nothing(tryout)
  }
}

test "no goalkeeper is wasted or held for nothing, in any crowded tryout" (seed: u32) {
  var rng = random.new(seed)
  for _ in 0..50 {
    tryout = draw_crowded_tryout(edit rng)
    expect_no_keeper_to_spare(tryout)
    expect_none_held_for_nothing(tryout)
  }
}

test "no goalkeeper is wasted or held for nothing, in 100,000 crowded tryouts" {
  set_time_limit(5m)
  var rng = random.new(1)
  for _ in 0..100_000 {
    tryout = draw_crowded_tryout(edit rng)
    expect_no_keeper_to_spare(tryout)
    expect_none_held_for_nothing(tryout)
  }
}

fn expect_keepers_in_order(tryout: Tryout) {
  board = shown_board(tryout)
  keepers = ranking_of(tryout).filter(child => board.is_keeper(child) and board.is_placed(child))
  for at, stronger in keepers {
    for weaker in keepers[at + 1..] {
      expect board.places[stronger] <= board.places[weaker]
        or not board.is_young_enough(stronger, board.places[weaker])
        or not board.is_young_enough(weaker, board.places[stronger])
    }
  }

  first = first_board(tryout)
  expect List.filled_by(board.teams.size, team => unfilled(tryout, board, team)).sum()
    <= List.filled_by(board.teams.size, team => unfilled(tryout, first, team)).sum()
}

test "goalkeepers who could swap are in order, and no fewer places are filled" (seed: u32) {
  var rng = random.new(seed)
  for _ in 0..20 {
    expect_keepers_in_order(draw_crowded_tryout(edit rng))
    expect_keepers_in_order(draw_larger_tryout(edit rng, 24))
  }
}

test "the model agrees on larger tryouts too" {
  set_time_limit(3m)
  var rng = random.new(1), with_holds = 0
  for _ in 0..400 {
    tryout = draw_larger_tryout(edit rng, 7)
    outcome = model.draft(tryout)
    expect Standings(tryout).board.places == outcome.places
    if outcome.held_from.any(team => team is not none) { with_holds += 1 }
  }

  expect with_holds >= 50
}

// What can_finish should say of a draft, given what it says a step later. This uses none of its
// shortcuts, so if the two always agree, it's right.
fn can_finish_by_a_step(edit search: Search, take draft: Draft) -> Bool {
  skip_to_keeper(edit draft)
  if draft.is_done() { return draft.allowance >= 0 and not draft.holds_anyone() }
  draft.choices().any(choice => search.can_finish((copy draft).after(choice)))
}

// Goes through a draft by random choices, with one search that remembers all that it has seen.
fn expect_shortcuts_exact(edit rng: Rng, edit search: Search, take draft: Draft) {
  loop {
    for allowance in [0, 1, 2, 4, Int(draft.needless_cost)] {
      tried = draft.with_allowance(allowance)
      answer = search.can_finish(copy tried)
      expect answer == can_finish_by_a_step(edit search, copy tried)
      var fresh = Search()
      expect answer == fresh.can_finish(tried)
    }

    skip_to_keeper(edit draft)
    if draft.is_done() { return }
    choices = draft.choices()
    draft = draft.after(choices[rng.below(choices.size)])
  }
}

test "drafts that share a situation have the same children waiting" (seed: u32) {
  var rng = random.new(seed)
  tryout = draw_larger_tryout(edit rng, 16)
  start = Draft(pinned_board(tryout), ranking_of(tryout))
  var seen = Map<Situation, List<Size>>()
  for _ in 0..40 {
    var draft = copy start
    skip_to_keeper(edit draft)
    while not draft.is_done() {
      waiting = draft.waiting
        .filter(
          next => next.role != :held_keeper
            and draft.openings.any(opening => next.age <= opening.max_age)
        )
        .map(next => next.child)
      expect seen.get_or_insert(situation_of(draft), waiting) == waiting
      choices = draft.choices()
      draft = draft.after(choices[rng.below(choices.size)])
      skip_to_keeper(edit draft)
    }
  }
}

test "no shortcut changes what the search answers" (seed: u32) {
  set_time_limit(3m)
  var rng = random.new(seed)
  tryout = draw_larger_tryout(edit rng, 16)
  var search = Search()
  for _ in 0..5 {
    expect_shortcuts_exact(edit rng, edit search, Draft(pinned_board(tryout), ranking_of(tryout)))
  }
}

test "no goalkeeper is wasted or held for nothing, in clubs of 60 whose last teams are young" {
  (open, limited) = (Limits { size: 14 }, Limits { size: 14, max_age: 10 })
  var rng = random.new(1)
  for third in [open, limited] {
    for _ in 0..100 {
      tryout = draw_club(edit rng, [open, open, third, limited], 60, 6, 11)
      expect_no_keeper_to_spare(tryout)
      expect_none_held_for_nothing(tryout)
    }
  }
}

// Without ruling drafts out early, this runs out of time.
test "a large club's goalkeepers are shared out, with many of them and many age limits" {
  set_time_limit(2m)
  teams = List.filled_by(25, at => Limits { size: 12, max_age: 15 - at * 6 / 25, keepers: 3 })
  var rng = random.new(1)
  for _ in 0..20 {
    expect_no_keeper_to_spare(draw_club(edit rng, teams, 300, 100, 15))
  }
}

// The search goes a level deeper for each goalkeeper, and the proofs leave out running out of
// stack.
test "a large club of nothing but goalkeepers is placed" {
  set_time_limit(2m)
  teams = List.filled_by(25, at => Limits { size: 12, max_age: if at < 24 { 11 } else { 10 } })
  var tryout = agreed_tryout(List.filled(300, 5.0), teams)
  for at in 0..300 {
    change_child(edit tryout, at, child => child = Child {
      ..child,
      age: if at == 280 { 10 } else { 11 },
      is_keeper: true,
    })
  }

  places = Standings(tryout).board.places
  expect places[280] == 24 and places[288] == 23 and places[289] == 25
}

// The search's memory grows with its work, and doesn't depend on the machine as its time does.
fn standings_within(megabytes: Int, tryout: Tryout) -> Standings {
  tasks.isolated(limits: tasks.Limits { memory: megabytes << 20 }, () => Standings(tryout))
}

test "a club of 200 with 40 goalkeepers is placed without a long search" {
  set_time_limit(2m)
  teams = List.filled_by(17, at => Limits { size: 12, max_age: 13 - at * 4 / 17, keepers: 2 })
  var rng = random.new(218)
  tryout = draw_club(edit rng, teams, 200, 40, 13)
  expect not standings_within(64, tryout).is_cut_short
  expect_no_keeper_to_spare(tryout)
  expect_none_held_for_nothing(tryout)
}

// Up to 400 children, of whom up to half keep goal, with up to ten age limits in any order.
fn draw_any_club(edit rng: Rng) -> Tryout {
  (children, size, ages) = (rng.between(100, 400), rng.between(4, 16), rng.between(2, 10))
  (count, keepers, is_in_order) = (children.ceil_div(size), rng.between(1, 3), rng.chance(0.5))
  teams = List.filled_by(count, at => {
    max_age: Age = 9 + ages - if is_in_order { at * ages / count } else { rng.below(ages) }
    Limits { size, max_age, keepers }
  })

  draw_club(edit rng, teams, children, rng.between(children / 10, children / 2), 9 + ages)
}

test "no club takes a long search, whatever its goalkeepers and age limits" {
  set_time_limit(3m)
  var rng = random.new(each(0..40))
  tryout = draw_any_club(edit rng)
  standings = standings_within(256, tryout)
  if not standings.is_cut_short {
    expect_no_keeper_to_spare(tryout, board_of: _ => standings.board)
  }
}
