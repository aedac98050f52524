// The tryout that's open, which is saved in the browser. Every change to it can be undone, apart
// from printing the slips.
import storage
import extra/undo
import widgets/toasts
import ./rules/pins { Move }
import ./rules/sample { sample }
import ./rules/standings { Standings }
import ./rules/tryout { Player, Tryout }
import ./views/words

// Once another tab has saved, Undo here would erase its work.
live saved = storage.slot("tryout", sample(), on.outside_change: @history.clear())
var history = undo.History<Version>.new(max_steps: 100)

data Version { tryout: Tryout, new_lists: Int }

// How many times a new second-look list has been started.
var new_lists = 0

pub live tryout = @saved.value
pub live standings = Standings(@tryout)
pub live has_own_work = not @tryout.is_like(sample())
pub live is_unreadable = @saved.is_unreadable
pub live can_undo = @history.can_undo()
pub live can_redo = @history.can_redo()

// Whatever has been done on the page, each pinned child is in the column that their pin names.
tested claim every child, player in @standings.board.players {
  player.pin is none or player.pin == pins.pin_for(@standings.board, @standings.board.places[child])
}

// The ids of the children who have just changed columns.
pub var just_moved = List<Int>()

// Takes in what another tab has saved, which this one may have yet to hear of.
pub fn catch_up() { @saved.read_again() }

// Makes one step that can be undone, and says whom it moved. `news` is said first, and `subjects`
// has the ids of the children whose moves it already tells of.
pub fn change(make_change: pure fn(edit Tryout), news: Str = "", subjects: [Int] = []) {
  (board, shown_id) = (copy @standings.board, @tryout.id)
  (before, unpinned) = @saved.change(tryout => {
    earlier = copy tryout
    if tryout.id == shown_id { make_change(edit tryout) }
    (earlier, pins.drop_broken_pins(edit tryout))
  })

  if before.id != shown_id {
    return toasts.show(
      "Another tab has replaced the tryout, so nothing was changed.",
      kind: :warning,
    )
  }

  if before == @tryout { return }
  @history.record(Version { tryout: before, new_lists: @new_lists })
  moves = pins.moves_between(board, @standings.board)
  highlight(moves)

  others = moves.filter(move => not subjects.has(move.player_id))
  message = words.sentences([news, words.unpinned(unpinned), words.moves(others)])
  if not message.is_empty() { toasts.show(message) }
}

// Puts another tryout in place of the open one, as a step that can be undone. Any form that's open
// on the old one, in any tab, then saves nothing.
pub fn replace(take next: Tryout, news: Str) {
  catch_up()
  next.take_new_id(@tryout)
  save_whole(next, news)
}

// Saves the open tryout with a sheet merged into it, as a step that can be undone.
pub fn save_merged(take merged: Tryout, news: Str) {
  catch_up()
  save_whole(merged, news)
}

fn save_whole(take next: Tryout, news: Str) {
  unpinned = pins.drop_broken_pins(edit next)
  @history.record(Version { tryout: @tryout, new_lists: @new_lists })
  @saved.set(next)
  toasts.show(words.sentences([news, words.unpinned(unpinned)]))
}

pub fn undo() { travel(version => @history.undo(edit version)) }
pub fn redo() { travel(version => @history.redo(edit version)) }

fn travel(step: fn(edit Version) -> Bool) {
  catch_up()
  board = copy @standings.board
  var version = Version { tryout: @tryout, new_lists: @new_lists }
  if not step(edit version) { return }

  // The slips that are out stay valid, unless this goes to another tryout or redoes a new list.
  if version.tryout.id == @tryout.id and version.new_lists <= @new_lists {
    for player in @tryout.players {
      if player.printed_for is some(id) { version.tryout.mark_printed(player.id, id) }
    }
  }

  @new_lists = version.new_lists
  version.tryout.retire_ids_of(@tryout)
  @saved.set(version.tryout)
  highlight(pins.moves_between(board, @standings.board))
}

action highlight(moves: List<Move>) {
  restart if running

  @just_moved = moves.map(move => move.player_id)
  await sleep(2s)
  @just_moved = []
}

// Pins a child and any partner to a column, or says why not.
pub fn pin(player_id: Int, column: Size) {
  board = copy @standings.board
  child = board.position_of(player_id) else return
  if pins.refusal(board, child, column) is some(refusal) {
    toasts.show(words.refusal(board, child, column, refusal), kind: :warning)
    return
  }

  target = pins.pin_for(board, column)
  pinned = board.players.filter(player => player.is_or_goes_with(player_id))
  news = words.pinned(pinned.map(player => player.child.name), board.column_name(column))
  change(
    tryout => tryout.set_pin(player_id, target),
    news: news,
    subjects: pinned.map(player => player.id),
  )
}

pub fn unpin(player_id: Int) {
  partner: read Player? =
    @tryout.players.first_where(other => other.goes_with == player_id and other.pin is not none)
  news = partner.map(other => "{other.child.name} is unpinned too.") else ""
  change(tryout => tryout.set_pin(player_id, none), news: news)
}

pub fn pair(player_id: Int, partner_id: Int) {
  change(tryout => tryout.pair(player_id, partner_id))
}

pub fn end_pair(player_id: Int) { change(tryout => tryout.end_pair(player_id)) }

// Fixes each pairing on the list. That isn't a step to undo, since the paper can't be taken back.
pub fn mark_printed() {
  (players, pairing) = (copy @tryout.players, copy @standings.pairing)
  @saved.change(tryout => {
    for child, player in players {
      if pairing[child] is some(id) { tryout.mark_printed(player.id, id) }
    }
  })
}

pub fn start_new_list() {
  change(tryout => tryout.start_new_list(), news: "The list is worked out afresh.")
  @new_lists += 1
}
