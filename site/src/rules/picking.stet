// Picks the teams, by carrying out a draft (draft.stet) on the board, in up to three ways:
//
// 1. Straight down the ranking. That's the answer unless the next does better.
// 2. With goalkeepers held back for the lower teams, as the search in keepers.stet advises.
// 3. Once more, in keeper_order.stet, if that put a stronger goalkeeper below a weaker one.
import ./board { Board }
import ./draft { Choice, Draft, Opening, Waiting, are_teams_of, least_unfilled, too_many_teams }
import ./keepers { Search }
import ./promises {
  all_empty_goals, empty_goals, fills_from_the_top, fills_goals, follows_pins, goes_ahead_of,
  has_every_pin, has_no_keeper_below, has_nobody_weaker_placed, has_only_pins,
  holds_back_only_for_gain, is_field_pick_on, is_keeper_on, is_pinned_to, is_ranked, is_spare,
  is_wasted_on, keepers_ahead_of, keepers_on, keeps_field_order, keeps_field_players_up,
  keeps_keeper_order, leaves_nobody_out, limits_keepers_ahead, outranks, passes_nobody_over,
  places_held_keepers, places_unscored_by_pin, wastes_a_keeper,
}
import ./tryout { Pin }

part keeper_order, proofs/picking

// A draft that's being carried out on a board. Its claims say that the two stay in step, and that
// each promise has been kept so far, whichever of the allowed choices were made.
type Picking {
  board: Board,
  draft: Draft,
  strengths: ProofOnly<List<Int?>>,
  history: ProofOnly<History>,
}
  claim follows_pins(@board)
    and has_every_pin(@board)
    and places_unscored_by_pin(@board, @strengths)
  claim are_teams_of(@board, @draft.openings)
  claim are_waiting_on(@board, @strengths, @draft.waiting)
  claim are_in_order(@strengths, @draft.waiting)
  claim misses_nobody(@board, @strengths, @draft.waiting)
  claim has_taken_turns(@board, @strengths, @draft)
  claim keeps_field_order(@board, @strengths)
  claim keeps_field_players_up(@board, @strengths, @board.teams.size - @draft.openings.size)
  claim limits_keepers_ahead(@board, @strengths)
  claim wants_its_empty_goals(@board, @draft)
  claim has_filled_goals(@board, @strengths, @draft)
  claim passes_only_held_keepers(@board, @strengths, @draft.waiting)
  claim @history.has_held or is_straight_so_far(@board, @strengths, @draft)
  claim pays_for_empty_goals(@board, @draft, @history)
  claim knows_youngest_extra(@board, @draft, @history)

// `is_cut_short` says that it took too long to work out whom to hold back, so nobody is.
pub data Proposal { board: Board, is_cut_short: Bool = false }

// The board has just the pins.
pub fn pick_teams(pinned: Board, strengths: [Int?]) -> Proposal {
  require strengths.size == pinned.players.size
  proved require follows_pins(pinned) and has_only_pins(pinned) and has_every_pin(pinned)
  claim identical(result.board.players, pinned.players) and result.board.teams == pinned.teams
  claim follows_pins(result.board) and places_unscored_by_pin(result.board, strengths)
  claim leaves_nobody_out(result.board, strengths)
  claim keeps_field_order(result.board, strengths) and keeps_keeper_order(result.board, strengths)
  claim keeps_field_players_up(result.board, strengths, result.board.teams.size)
  claim limits_keepers_ahead(result.board, strengths)
  claim fills_goals(result.board, strengths) and places_held_keepers(result.board, strengths)
  claim holds_back_only_for_gain(result.board, strengths)
  claim never panics except [too_many_teams, "deep recursion"]
  claim terminates

  start = Picking(pinned, strengths)
  var straight = copy start
  straight.pick_straight()

  // Each empty goal costs at least 1, so a board that costs less than this one has fewer of them.
  prove wastes_a_keeper(straight.board)
    or all_empty_goals(straight.board) == -straight.draft.allowance

  // Holding goalkeepers back has to do better than that. The best way needs the least allowance.
  var search = Search()
  for allowance in 0..-straight.draft.allowance {
    if search.has_given_up() { break }
    draft = start.draft.with_allowance(allowance)
    if not search.can_finish(copy draft) { continue }
    fresh = Picking { ..(copy start), draft, history: proof_only(History { allowance }) }
    var guided = copy fresh
    if not guided.follow(edit search) or search.has_given_up() { continue }
    if guided.put_in_order(fresh, strengths) { return Proposal { board: guided.board } }
  }

  Proposal { board: straight.board, is_cut_short: search.has_given_up() }
}

fn Picking.new(board: Board, strengths: [Int?]) -> Picking {
  require strengths.size == board.players.size
  proved require follows_pins(board) and has_only_pins(board) and has_every_pin(board)
  claim identical(result.board, board) and result.strengths == strengths
  claim result.history == History {} and result.draft.allowance == 0

  draft = Draft(board, rank(board, strengths))
  proof all_goals_are_wanted(board, draft.openings)
  Picking { board, draft, strengths: proof_only(strengths), history: proof_only(History {}) }
}

data Candidate { child: Size, strength: Int }

// The children whom the teams can pick, strongest first.
fn rank(board: Board, strengths: [Int?]) -> List<Size> {
  require strengths.size == board.players.size
  claim every child in result { is_free(board, strengths, child) }
  claim every child in 0..board.players.size {
    if is_free(board, strengths, child) { result.has(child) }
  }

  claim every later in 0..result.size {
    every earlier in 0..later { outranks(strengths, result[earlier], result[later]) }
  }

  var ranking = List<Candidate>()
  for child, player in board.players {
    invariant every later, other in ranking {
      other.child < child and every earlier in 0..later { ranking[earlier].child < other.child }
    }

    invariant every other in 0..child {
      if is_free(board, strengths, other) and strengths[other] is some(strength) {
        ranking.has(Candidate { child: other, strength })
      }
    }

    strength = strengths[child] else continue
    if board.is_placed(child) or player.pin == Pin.not_placed { continue }
    ranking.push(Candidate { child, strength })
  }

  ranking.sort_with((first, second) => first.strength > second.strength)
  ranking.map(candidate => candidate.child)
}

// Picks every team with nobody held back.
fn Picking.pick_straight(edit self) {
  proved require not @history.has_held
  claim is_same_tryout(self, old self)
  claim @draft.is_done() and not @history.has_held

  while not @draft.is_done() {
    decreases @draft.steps_left()

    if @draft.choices().first() is some(choice) { @make(choice) } else { @advance() }
  }
}

// Picks every team as the search advises. Returns whether the draft is then complete, so no promise
// depends on the search being right.
fn Picking.follow(edit self, edit search: Search) -> Bool {
  claim is_same_tryout(self, old self)
  claim if result { @draft.is_complete() }

  while not @draft.is_done() {
    decreases (@draft.steps_left(), @draft.not_yet_held())

    if @draft.held_next_by_rating() is some(at) {
      extra = Choice { step: :take_extra, at }
      is_spare = search.can_finish((copy @draft).after(extra))
      @make(if is_spare { extra } else { Choice { step: :hold_back, at } })
    } else if @draft.choices().is_empty() {
      @advance()
    } else {
      @make(search.choose(@draft) else return false)
    }
  }

  @draft.is_complete()
}

fn Picking.make(edit self, choice: Choice) {
  proved require @draft.allows(choice)
  claim is_same_tryout(self, old self) and identical(@draft, (old @draft).after(choice))
  claim @history.has_held == (old @history.has_held or choice.step == :hold_back)

  @history = proof_only(@history.after(@draft, choice))
  if choice.step != :hold_back {
    place(edit @board, @strengths, @draft.waiting[choice.at].child, @draft.openings[0].team)
  }

  @draft = @draft.after(choice)
}

fn Picking.advance(edit self) {
  proved require @draft.has_no_choice()
  claim is_same_tryout(self, old self)
  claim @draft.steps_left() < (old @draft).steps_left()
  claim @history.has_held == old @history.has_held

  @history = proof_only(@history.after_advance(@draft))
  team = @draft.openings[0].team
  if @draft.advance() is some(child) { place(edit @board, @strengths, child, team) }
}

fn place(edit board: Board, strengths: ProofOnly<List<Int?>>, child: Size, team: Size) {
  proved require child < board.players.size
    and team < board.teams.size
    and board.can_join(child, team)
  proved require has_every_pin(board)
  claim identical(board.players, old board.players) and board.teams == old board.teams
  claim board.places == (old board).places.with_item_at(child, team)
  claim counts_one_more(old board, board, strengths, child, team)

  board.place(child, team)
  proof one_is_placed(old board, board, strengths, child, team)
}
