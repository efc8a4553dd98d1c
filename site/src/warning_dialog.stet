// Shows who would lose their only appearance, and asks whether to go ahead. The list follows other
// people's changes, and the server refuses if it's no longer the one that was shown.
import calls { Seen }
import icons { Icon }
import widgets/dialog
import ../../share/words
import ../../src/removing { Removal, Warning }
import ../../src/roster { Listed }

// Returns false, and does nothing, if there's a warning that the person has to read.
pub fn remove_if_harmless(removal: Removal) -> Bool {
  claim before Server.removing.remove(_, seen) { seen.value.lost.is_empty() }

  warning = await Server.removing.warning(removal)
  if not warning.lost.is_empty() { return false }

  // allow(unchecked-edit): Nobody has to read an empty warning. The server checks that it still is.
  await Server.removing.remove(removal, Seen.of(warning))
  true
}

// `has_other_cost` says that `children` has a warning of its own.
pub view WarningDialog(
  removal: Removal,
  title: Str,
  accept: Str,
  has_other_cost: Bool = false,
  children: view(),
  on.done,
  on.close,
) {
  live warning = Server.removing.warning(removal)

  <dialog.AlertDialog class="warning-dialog" aria-label={title} on.close={on.close()}>
    <h2>{title}</h2>
    children()
    if @warning is some(effect) {
      <Decision
        removal={removal}
        warning={effect}
        accept={accept}
        has_other_cost={has_other_cost}
        on.done={on.done()}
        on.close={on.close()}
      />
    } else {
      <p role="status">{@warning.failure?.message else "Checking who would be left out…"}</p>
      <div class="answers"><button on.click={on.close()}>"Close"</button></div>
    }
  </dialog.AlertDialog>
}

// Enter goes ahead only if nobody loses anything.
view Decision(
  removal: Removal,
  warning: Warning,
  accept: Str,
  has_other_cost: Bool,
  on.done,
  on.close,
) {
  live decision = calls.deciding_on(warning)
  live is_harmless = warning.lost.is_empty() and not has_other_cost

  if @is_harmless {
    <p class="harmless"><Icon name={icons.check}/>"Nobody would lose their only appearance."</p>
  } else if not warning.lost.is_empty() {
    <div class="losses" role="alert">
      <strong>
        "{warning.lost.size.with_noun("student", "students")} would lose their only appearance"
      </strong>
      <ul>
        for student in warning.lost {
          <li><b>{student.name}</b> " " <small>{words.grade(student.grade)}</small></li>
        }
      </ul>
    </div>
  }
  <div class="answers">
    <button autofocus={not @is_harmless} on.click={on.close()}>"Keep it"</button>
    <button
      class={if @is_harmless { "primary" } else { "danger" }}
      autofocus={@is_harmless}
      on.click={
        await Server.removing.remove(removal, @decision.seen)
        await on.done()
      }
    >
      {accept}
    </button>
  </div>
}

// Waiting photos are nobody's appearance, but they're all that the `hopeful` students have.
pub view DropWaitingDialog(count: Int, hopeful: [Listed], on.accept, on.close) {
  live title = "Drop {count.with_noun("photo", "photos")}?"
  live them = if count == 1 { "it" } else { "them" }

  <dialog.AlertDialog class="warning-dialog" aria-label={@title} on.close={on.close()}>
    <h2>{@title}</h2>
    if hopeful.is_empty() {
      <p class="harmless"><Icon name={icons.check}/>"Nobody would lose their only chance."</p>
    } else {
      <div class="losses" role="alert">
        <strong>
          "{hopeful.size.with_noun("missing student", "missing students")} would lose their only chance"
        </strong>
        <ul>
          for it in hopeful key it.entry.id {
            <li><b>{it.name}</b> " " <small>{words.grade(it.entry.student.grade)}</small></li>
          }
        </ul>
      </div>
    }
    <div class="answers">
      <button autofocus={not hopeful.is_empty()} on.click={on.close()}>"Keep {@them}"</button>
      <button
        class={if hopeful.is_empty() { "primary" } else { "danger" }}
        autofocus={hopeful.is_empty()}
        on.click={await on.accept()}
      >
        "Drop {@them}"
      </button>
    </div>
  </dialog.AlertDialog>
}
