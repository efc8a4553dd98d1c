// The last move that this tab has made. Each call that moves a photo goes through here, so that Z
// can't undo an earlier move by mistake.
import calls { CallError, Seen }
import ../../src/placing { Move, Spot }
import ../../src/removing { Removal, Warning }

pub var kept: Move? = none
var unanswered = 0
pub live is_saving = @unanswered > 0

pub fn forget() { @kept = none }

// A call that gives none leaves nothing to undo, and one that's refused leaves what there was.
fn keep(call: fn() -> Move? fails CallError) {
  @unanswered += 1
  @kept = await call() catch error {
    @unanswered -= 1
    if error.kind is :uncertain { forget() }
    fail error
  }

  @unanswered -= 1
}

pub fn place(code: Text, from: Text?, to: Text) {
  await keep(() => await Server.placing.place(code, from, to))
}

pub fn restore(code: Text) { await keep(() => await Server.placing.restore(code)) }

pub fn trade(first: Spot, second: Spot) {
  await keep(() => {
    await Server.placing.trade(first, second)
    none
  })
}

pub fn drop_waiting(codes: List<Text>) {
  await keep(() => {
    await Server.placing.drop_waiting(codes)
    none
  })
}

pub fn remove(removal: Removal, seen: Seen<Warning>) {
  if removal is not (:unmatch(_, _, _) | :undo(_)) {
    return await keep(() => await Server.removing.remove(removal, seen))
  }

  _ = await Server.removing.remove(removal, seen)

  // Another move may have been made since Z was pressed.
  if removal is :undo(move) and @kept == move { forget() }
}
