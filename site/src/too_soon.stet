// For a press that can't be acted on until an earlier change has been saved.
import calls { CallError }
import widgets/toasts

pub fn refuse(press: Str) {
  toasts.show("{press} did nothing while your last change was being saved.", kind: :warning)
}

// A list acts on one choice at a time. While `act` is waiting for the server, the same choice again
// does nothing, and any other is refused.
pub helper one_at_a_time<T: Owned + Copy + Equal>(act: later fn(T) fails CallError) {
  pub fn pick(choice: T, title: Str) {
    if start.running and not start.running_for(choice) { return refuse("Choosing “{title}”") }
    start(choice)
  }

  action start(choice: T) {
    skip if running for choice

    await act(choice)
  }
}
