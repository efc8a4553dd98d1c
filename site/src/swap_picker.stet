// Chooses a photo to swap or trade with. Its rows follow what the other editors are doing.
import calls { Seen }
import text_search
import widgets/combobox
import widgets/dialog
import ../../share/words
import ../../src/photos { OfferedPhoto }
import ../../src/placing { Spot }
import ../../src/removing { Swap, Warning }
import ../../src/swapping { Choice, PhotoTag, SwapQuestion }
import ./last_move
import ./swap_dialog { SwapDialog }
import ./too_soon

fn fits(photo: PhotoTag, typed: Str) -> Bool {
  var parts: List<Text> = [photo.occasion]
  if photo.spread is some(spread) {
    parts.extend([
      spread.title,
      "{spread.page}–{spread.page + 1}",
      "{spread.page}-{spread.page + 1}",
    ])
  }

  // A short number is in too many codes for anyone to find a page by it.
  if typed.size > 2 or typed.parse_digits(10) is none { parts.push(photo.code) }
  parts.any(part => text_search.contains(part, typed))
}

// `on.done` is given a sentence that says what was done.
pub view SwapPicker(photo: OfferedPhoto, on.done: Text, on.close) {
  live latest = Server.swapping.choices(photo.code, photo.spread?.id)
  live by_code = Map.of(@latest else [], choice => (choice.photo.code, copy choice))
  var typed = ""
  var refusal: Text? = none
  var asked: SwapQuestion? = none

  // Only typing changes which photos are listed, or their order. So another editor's work can't
  // change which one Enter picks.
  var listed: List<Choice>? = none
  live found = (@listed else []).filter(choice => fits(choice.photo, @typed.trim()))
  live first_trade = @found.find_where(choice => choice.effect is :trade)

  task list_on_arrival {
    run while @listed is none and @latest is not none

    @listed = @latest
  }

  live choices = too_soon.one_at_a_time<Choice>(choice => await choose(choice))

  fn choose(choice: Choice) {
    @refusal = none
    other = choice.photo
    {
      match (photo.spread, other.spread) {
        (some(here), some(there)) => {
          await last_move.trade(
            Spot { code: photo.code, spread_id: here.id },
            Spot { code: other.code, spread_id: there.id },
          )
          await on.done(
            "“{photo.occasion}” is on {there.title}, and “{other.occasion}” is on {here.title}."
          )
        }
        (some(here), none) =>
          await ask(Swap { incoming: other.code, outgoing: photo.code, spread_id: here.id })
        (none, some(there)) =>
          await ask(Swap { incoming: photo.code, outgoing: other.code, spread_id: there.id })
        (none, none) => panic("a waiting photo's list has only placed ones")
      }
    } catch error {
      @refusal = error.message
    }
  }

  fn ask(swap: Swap) { @asked = await Server.swapping.question(swap) }

  fn accept(question: SwapQuestion, seen: Seen<Warning>) {
    await last_move.remove(:swap(question.swap), seen) catch error {
      @refusal = error.message
      @asked = none
      return
    }

    SwapQuestion { incoming, outgoing, .. } = question
    await on.done(
      "“{incoming.occasion}” has taken the slot, and “{outgoing.occasion}” is back in the queue."
    )
  }

  <dialog.Dialog class="picker swaps" aria-label="Choose a photo" on.close={on.close()}>
    <h2>
      if photo.pile is :queue {
        "Which photo should “{photo.occasion}” replace?"
      } else {
        "Which photo should replace “{photo.occasion}”?"
      }
    </h2>
    if (@refusal else @latest.failure?.message) is some(reason) {
      <p class="alert danger" role="alert">{reason}</p>
    } else if @listed is none {
      <p class="muted" role="status">"Weighing the swaps…"</p>
    } else if @listed is some([]) {
      <p>"There's no photo to swap it with."</p>
    }
    <combobox.Combobox
      aria-label="Search the photos"
      placeholder="Type an occasion, a code, a spread or a page"
      autofocus
      text={@typed}
      options={@found}
      mode={:always_open}
      on.input={
        @typed = value
        @listed = @latest else @listed
      }
      on.pick={@choices.pick(value, value.photo.occasion)}
    >
      view heading(_choice, index) {
        if index == @first_trade { <h3>"Trade places with"</h3> }
      }
      view row(choice) {
        <ChoiceRow
          seen={choice}
          latest={if @latest is none { copy choice } else { @by_code.get(choice.photo.code) }}
        />
      }
    </combobox.Combobox>
  </dialog.Dialog>
  if @asked is some(question) {
    <SwapDialog
      question={question}
      on.accept={await accept(question, value)}
      on.close={@asked = none}
    />
  }
}

// A row keeps the place that it was listed with, since that's what the server is sent.
view ChoiceRow(seen: Choice, latest: Choice?) {
  live has_moved = latest is none or latest?.photo.spread?.id != seen.photo.spread?.id
  live shown = if @has_moved { seen } else { latest else seen }

  <span class="choice">
    <span>
      <b>{@shown.photo.occasion}</b> " " <code>{@shown.photo.code}</code>
    </span>
    " "
    <small>
      if @shown.photo.spread is some(spread) { "{spread.title}, {words.pages(spread.page)} · " }
      if @shown.photo.is_handed_in {
        "Handed in"
      } else {
        <span class="warning">"Not handed in"</span>
      }
    </small>
    " "
    if @has_moved {
      <span class="effect badge">"Has moved"</span>
    } else if @shown.effect is :swap(balance, lost) {
      <span class="effect" class.up={balance > 0} class.down={balance < 0}>
        {words.signed(balance)}
      </span>
      " "
      if lost.is_empty() {
        <small class="cost">"Loses nobody"</small>
      } else {
        <small class="cost lost">"Loses {lost.join(", ")}"</small>
      }
    } else {
      <span class="effect">"Trade"</span>
    }
  </span>
}
