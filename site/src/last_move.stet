// The last move that this tab has made. Each call that moves a photo goes through here, so that Z
// can't undo an earlier move by mistake.
import calls { CallError, Seen }
import ../../src/moves { Move }
import ../../src/placing { Spot }
import ../../src/removing { Removal, Warning }

pub var kept: Move? = none

// The number of moves that have been sent, and that the server hasn't replied to.
pub var unanswered = 0

// Moves take turns as they're asked for. One that needs a warning first may be saved out of turn.
var last_turn = 0
var kept_turn = 0
pub live is_last_made = @kept_turn == @last_turn

fn take_turn() -> Int {
  @last_turn += 1
  @last_turn
}

pub fn forget() { @kept = none }

// A call that gives none leaves nothing to undo, and one that's refused leaves what there was.
fn keep(turn: Int, call: fn() -> Move? fails CallError) {
  @unanswered += 1
  move = await call() catch error {
    @unanswered -= 1
    if error.kind is :uncertain { record(turn, none) }
    fail error
  }

  @unanswered -= 1
  record(turn, move)
}

fn record(turn: Int, move: Move?) {
  if turn < @kept_turn { return }
  @kept = move
  @kept_turn = turn
}

pub fn place(code: Text, from: Text?, to: Text) {
  await keep(take_turn(), () => await Server.placing.place(code, from, to))
}

pub fn restore(code: Text) {
  await keep(take_turn(), () => await Server.placing.restore(code))
}

pub fn trade(first: Spot, second: Spot) {
  await keep(take_turn(), () => {
    await Server.placing.trade(first, second)
    none
  })
}

pub fn drop_waiting(codes: List<Text>) {
  await keep(take_turn(), () => {
    await Server.placing.drop_waiting(codes)
    none
  })
}

// `seen` is the warning that the person has read.
pub fn remove(removal: Removal, seen: Seen<Warning>) {
  await send_removal(turn_for(removal), removal, seen)
}

// Returns false, and does nothing, if there's a warning that the person has to read.
pub fn remove_if_harmless(removal: Removal) -> Bool {
  claim before Server.removing.remove(_, seen) { seen.value.lost.is_empty() }

  turn = turn_for(removal)
  warning = await Server.removing.warning(removal)
  if not warning.lost.is_empty() { return false }

  // allow(unchecked-edit): Nobody has to read an empty warning. The server checks that it still is.
  await send_removal(turn, removal, Seen.of(warning))
  true
}

// Undoing a match or a move isn't a new move, so it doesn't take the last one's place.
fn turn_for(removal: Removal) -> Int? {
  match removal {
    :drop(_) | :take_back(_) | :cut(_) | :swap(_) => take_turn()
    :unmatch(_, _, _) | :undo(_) => none
  }
}

fn send_removal(turn: Int?, removal: Removal, seen: Seen<Warning>) {
  if turn is some(taken) {
    return await keep(taken, () => await Server.removing.remove(removal, seen))
  }

  _ = await Server.removing.remove(removal, seen)

  // Another move may have been made since Z was pressed.
  if removal is :undo(move) and @kept == move { forget() }
}
