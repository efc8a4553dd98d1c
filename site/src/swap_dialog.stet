// The question before a swap. It stays as it was asked, and the server refuses if its gains or
// losses have changed.
import calls { Seen }
import ../../share/words
import ../../src/removing { Warning }
import ../../src/swapping { PhotoTag, SwapQuestion }
import ./warning_parts { Answers, Frame, Losses, Students }

pub view SwapDialog(question: SwapQuestion, on.accept: Seen<Warning>, on.close) {
  live decision = calls.deciding_on(question.warning)
  live gained = question.warning.gained
  live lost = question.warning.lost
  live spread = question.outgoing.spread else panic("the outgoing photo is placed")
  live title = "Swap these photos on {@spread.title}, {words.pages(@spread.page)}?"

  <Frame title={@title} on.close={on.close()}>
    <dl class="swapped">
      <Swapped label="Goes in" photo={question.incoming}/>
      <Swapped label="Back to the queue" photo={question.outgoing}/>
    </dl>
    if not question.incoming.is_handed_in {
      <p class="alert warning">"The picture for “{question.incoming.occasion}” isn't handed in."</p>
    }
    if @gained.is_empty() {
      <p class="muted">"No missing student would come into the book."</p>
    } else {
      <div class="gains">
        <strong>"{@gained.size.with_noun("student", "students")} would come into the book"</strong>
        <Students students={@gained}/>
      </div>
    }
    <Losses lost={@lost}/>
    if not question.unconfirmed.is_empty() {
      <div class="unconfirmed">
        <strong>"Unconfirmed in these photos, and would be missing afterward"</strong>
        <Students students={question.unconfirmed}/>
      </div>
    }
    <Answers
      is_harmless={@lost.is_empty()}
      decline="Cancel"
      accept="Swap them"
      on.accept={await on.accept(@decision.seen)}
      on.close={on.close()}
    />
  </Frame>
}

view Swapped(label: Str, photo: PhotoTag) {
  <div><dt>{label}</dt><dd><b>{photo.occasion}</b> " " <code>{photo.code}</code></dd></div>
}
