// Shows who would lose their only appearance, and asks whether to go ahead. The list follows other
// people's changes, and the server refuses if it's no longer the one that was shown.
import calls { Seen }
import icons { Icon }
import widgets/dialog
import widgets/toasts
import ../../share/words
import ../../src/removing { NamedStudent, Removal, Warning }
import ../../src/roster { Listed }
import ../../src/swapping { PhotoTag, SwapQuestion }
import ./last_move

// `has_other_cost` says that `children` has a warning of its own.
pub view WarningDialog(
  removal: Removal,
  title: Str,
  accept: Str,
  has_other_cost: Bool = false,
  children: view(),
  on.done,
  on.close,
) {
  live warning = Server.removing.warning(removal)

  <dialog.AlertDialog class="warning-dialog" aria-label={title} on.close={on.close()}>
    <h2>{title}</h2>
    children()
    if @warning is some(effect) {
      <Decision
        removal={removal}
        warning={effect}
        accept={accept}
        has_other_cost={has_other_cost}
        on.done={on.done()}
        on.close={on.close()}
      />
    } else {
      // This has the focus while it waits, so that an Enter that's meant to accept doesn't close
      // it.
      <p
        class="checking"
        role="status"
        tabindex="-1"
        autofocus={@warning.failure is none}
        on.keydown.enter={toasts.show(
          "That wasn't done yet. Answer once the question is ready.",
          kind: :warning,
        )}
      >
        {@warning.failure?.message else "Checking who would be left out…"}
      </p>
      <div class="answers">
        <button autofocus={@warning.failure is not none} on.click={on.close()}>"Close"</button>
      </div>
    }
  </dialog.AlertDialog>
}

// Enter goes ahead only if nobody loses anything.
view Decision(
  removal: Removal,
  warning: Warning,
  accept: Str,
  has_other_cost: Bool,
  on.done,
  on.close,
) {
  live decision = calls.deciding_on(warning)
  live is_harmless = warning.lost.is_empty() and not has_other_cost

  if @is_harmless {
    <NoLosses/>
  } else if not warning.lost.is_empty() {
    <Losses lost={warning.lost}/>
  }
  <div class="answers">
    <button autofocus={not @is_harmless} on.click={on.close()}>"Keep it"</button>
    <button
      class={if @is_harmless { "primary" } else { "danger" }}
      autofocus={@is_harmless}
      on.click={
        await last_move.remove(removal, @decision.seen)
        await on.done()
      }
    >
      {accept}
    </button>
  </div>
}

view NoLosses() {
  <p class="harmless"><Icon name={icons.check}/>"Nobody would lose their only appearance."</p>
}

view Losses(lost: [NamedStudent]) {
  <div class="losses" role="alert">
    <strong>"{lost.size.with_noun("student", "students")} would lose their only appearance"</strong>
    <Students students={lost}/>
  </div>
}

view Students(students: [NamedStudent]) {
  <ul>
    for student in students {
      <li><b>{student.name}</b> " " <small>{words.grade(student.grade)}</small></li>
    }
  </ul>
}

// The question stays as it was asked, and the server refuses if its gains or losses have changed.
pub view SwapDialog(question: SwapQuestion, on.accept: Seen<Warning>, on.close) {
  live decision = calls.deciding_on(question.warning)
  live gained = question.warning.gained
  live lost = question.warning.lost
  live spread = question.outgoing.spread else panic("the outgoing photo is placed")
  live title = "Swap these photos on {@spread.title}, {words.pages(@spread.page)}?"

  <dialog.AlertDialog class="warning-dialog" aria-label={@title} on.close={on.close()}>
    <h2>{@title}</h2>
    <dl class="swapped">
      <Swapped label="Goes in" photo={question.incoming}/>
      <Swapped label="Back to the queue" photo={question.outgoing}/>
    </dl>
    if not question.incoming.is_handed_in {
      <p class="alert warning">"The picture for “{question.incoming.occasion}” isn't handed in."</p>
    }
    if @gained.is_empty() {
      <p class="muted">"No missing student would come into the book."</p>
    } else {
      <div class="gains">
        <strong>"{@gained.size.with_noun("student", "students")} would come into the book"</strong>
        <Students students={@gained}/>
      </div>
    }
    if @lost.is_empty() { <NoLosses/> } else { <Losses lost={@lost}/> }
    if not question.unconfirmed.is_empty() {
      <div class="unconfirmed">
        <strong>"Unconfirmed in these photos, and would be missing afterward"</strong>
        <Students students={question.unconfirmed}/>
      </div>
    }
    <div class="answers">
      <button autofocus={not @lost.is_empty()} on.click={on.close()}>"Cancel"</button>
      <button
        class={if @lost.is_empty() { "primary" } else { "danger" }}
        autofocus={@lost.is_empty()}
        on.click={await on.accept(@decision.seen)}
      >
        "Swap them"
      </button>
    </div>
  </dialog.AlertDialog>
}

view Swapped(label: Str, photo: PhotoTag) {
  <div><dt>{label}</dt><dd><b>{photo.occasion}</b> " " <code>{photo.code}</code></dd></div>
}

// Waiting photos are nobody's appearance, but they're all that the `hopeful` students have.
pub view DropWaitingDialog(count: Int, hopeful: [Listed], on.accept, on.close) {
  live title = "Drop {count.with_noun("photo", "photos")}?"
  live them = if count == 1 { "it" } else { "them" }

  <dialog.AlertDialog class="warning-dialog" aria-label={@title} on.close={on.close()}>
    <h2>{@title}</h2>
    if hopeful.is_empty() {
      <p class="harmless"><Icon name={icons.check}/>"Nobody would lose their only chance."</p>
    } else {
      <div class="losses" role="alert">
        <strong>
          "{hopeful.size.with_noun("missing student", "missing students")} would lose their only chance"
        </strong>
        <ul>
          for it in hopeful key it.entry.id {
            <li><b>{it.name}</b> " " <small>{words.grade(it.entry.student.grade)}</small></li>
          }
        </ul>
      </div>
    }
    <div class="answers">
      <button autofocus={not hopeful.is_empty()} on.click={on.close()}>"Keep {@them}"</button>
      <button
        class={if hopeful.is_empty() { "primary" } else { "danger" }}
        autofocus={hopeful.is_empty()}
        on.click={await on.accept()}
      >
        "Drop {@them}"
      </button>
    </div>
  </dialog.AlertDialog>
}
