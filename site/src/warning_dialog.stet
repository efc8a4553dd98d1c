// Shows who would lose their only appearance, and asks whether to go ahead. The list follows other
// people's changes, and the server refuses if it's no longer the one that was shown.
import calls
import widgets/toasts
import ../../src/removing { Removal, Warning }
import ./last_move
import ./warning_parts { Answers, Frame, Losses }

// `has_other_cost` says that `children` has a warning of its own.
pub view WarningDialog(
  removal: Removal,
  title: Str,
  accept: Str,
  has_other_cost: Bool = false,
  children: view(),
  on.done,
  on.close,
) {
  live warning = Server.removing.warning(removal)

  <Frame title={title} on.close={on.close()}>
    children()
    if @warning is some(effect) {
      <Decision
        removal={removal}
        warning={effect}
        accept={accept}
        has_other_cost={has_other_cost}
        on.done={on.done()}
        on.close={on.close()}
      />
    } else {
      // This has the focus while it waits, so that an Enter that's meant to accept doesn't close
      // it.
      <p
        class="checking"
        role="status"
        tabindex="-1"
        autofocus={@warning.failure is none}
        on.keydown.enter={toasts.show(
          "That wasn't done yet. Answer once the question is ready.",
          kind: :warning,
        )}
      >
        {@warning.failure?.message else "Checking who would be left out…"}
      </p>
      <div class="answers">
        <button autofocus={@warning.failure is not none} on.click={on.close()}>"Close"</button>
      </div>
    }
  </Frame>
}

view Decision(
  removal: Removal,
  warning: Warning,
  accept: Str,
  has_other_cost: Bool,
  on.done,
  on.close,
) {
  live decision = calls.deciding_on(warning)
  live is_harmless = warning.lost.is_empty() and not has_other_cost

  if not warning.lost.is_empty() or @is_harmless { <Losses lost={warning.lost}/> }
  <Answers
    is_harmless={@is_harmless}
    decline="Keep it"
    accept={accept}
    on.accept={
      await last_move.remove(removal, @decision.seen)
      await on.done()
    }
    on.close={on.close()}
  />
}
