// The last move that this tab has made. Each call that moves a photo goes through here, so that Z
// can't undo an earlier move by mistake.
import calls { CallError, Seen }
import ../../src/placing { Move, Spot }
import ../../src/removing { Removal, Warning }

pub var kept: Move? = none
var unanswered = 0
pub live is_saving = @unanswered > 0

// Moves take turns as they're asked for. One that needs a warning first may be saved out of turn.
var last_turn = 0
var kept_turn = 0
pub live is_last_made = @kept_turn == @last_turn

pub fn take_turn() -> Int {
  @last_turn += 1
  @last_turn
}

pub fn forget() { @kept = none }

// A call that gives none leaves nothing to undo, and one that's refused leaves what there was.
fn keep(turn: Int, call: fn() -> Move? fails CallError) {
  @unanswered += 1
  move = await call() catch error {
    @unanswered -= 1
    if error.kind is :uncertain { record(turn, none) }
    fail error
  }

  @unanswered -= 1
  record(turn, move)
}

fn record(turn: Int, move: Move?) {
  if turn < @kept_turn { return }
  @kept = move
  @kept_turn = turn
}

pub fn place(code: Text, from: Text?, to: Text) {
  await keep(take_turn(), () => await Server.placing.place(code, from, to))
}

pub fn restore(code: Text) {
  await keep(take_turn(), () => await Server.placing.restore(code))
}

pub fn trade(first: Spot, second: Spot) {
  await keep(take_turn(), () => {
    await Server.placing.trade(first, second)
    none
  })
}

pub fn drop_waiting(codes: List<Text>) {
  await keep(take_turn(), () => {
    await Server.placing.drop_waiting(codes)
    none
  })
}

// `turn` is for a move that took its turn before it asked for the warning.
pub fn remove(removal: Removal, seen: Seen<Warning>, turn: Int? = none) {
  if removal is not (:unmatch(_, _, _) | :undo(_)) {
    return await keep(turn else take_turn(), () => await Server.removing.remove(removal, seen))
  }

  _ = await Server.removing.remove(removal, seen)

  // Another move may have been made since Z was pressed.
  if removal is :undo(move) and @kept == move { forget() }
}
