// Chooses the spread for a photo. Its free slots follow what the other editors are doing.
import text_search
import widgets/combobox
import widgets/dialog
import ../../../share/words
import ../../../src/photos { OfferedPhoto }
import ../../../src/spreads { Planned }
import ../last_move
import ../too_soon

fn search(spreads: [Planned], photo: OfferedPhoto, typed: Str) -> List<Planned> {
  others = spreads.filter(spread => spread.id != photo.spread?.id)
  others.filter(
    it => text_search.contains("{it.plan.title} {it.plan.page} {it.plan.page + 1}", typed)
  )
}

// A spread that has been cut has none.
fn free_slots(spreads: [Planned], id: Str) -> Int {
  spread = spreads.first_where(it => it.id == id) else return 0
  spread.plan.slots - spread.filled
}

pub view SpreadPicker(
  photo: OfferedPhoto,
  unconfirmed: Int,
  spreads: [Planned],
  on.placed: Planned,
  on.swap,
  on.close,
) {
  var typed = ""
  var refusal: Text? = none

  // Only typing or a refusal changes the choices. If they followed the other editors, Enter would
  // pass over a spread that has just filled, and put the photo on the next one.
  var found = search(spreads, photo, "")
  var refused = Set<Text>()

  live full = @found.filter(it => {
    it.filled >= it.plan.slots or (@refused.has(it.id) and free_slots(spreads, it.id) == 0)
  })

  live has_full = search(spreads, photo, "").any(it => it.filled >= it.plan.slots)

  live choices = too_soon.one_at_a_time<Planned>(spread => await place(spread))

  fn place(spread: Planned) {
    await last_move.place(photo.code, photo.spread?.id, spread.id) catch error {
      @refusal = error.message
      _ = @refused.add(spread.id)
      return
    }

    await on.placed(spread)
  }

  <dialog.Dialog class="picker" aria-label="Choose a spread" on.close={on.close()}>
    <h2>"Where does “{photo.occasion}” go?"</h2>
    if @refusal is some(reason) {
      <p class="alert danger" role="alert">{reason}</p>
    } else if unconfirmed > 0 {
      <p class="alert warning">
        "{unconfirmed.with_noun("name", "names")} won't count until confirmed."
      </p>
    }
    if spreads.is_empty() { <p>"The adviser hasn't added any spreads yet."</p> }
    <combobox.Combobox
      aria-label="Search the spreads"
      placeholder="Type a title or a page"
      autofocus
      text={@typed}
      options={@found}
      disabled={@full}
      mode={:always_open}
      on.input={
        @typed = value
        @found = search(spreads, photo, value)
      }
      on.pick={@choices.pick(value, value.plan.title)}
    >
      view row(spread) {
        <b>{spread.plan.title}</b>
        <span class="muted apart">" {words.pages(spread.plan.page)} "</span>
        <span>{words.room(free_slots(spreads, spread.id))}</span>
      }
    </combobox.Combobox>
    if @has_full {
      <p class="row">
        <span class="muted apart">"You can swap it with a photo on a full spread."</span>
        <button class="small" on.click={on.swap()}>"Swap instead"</button>
      </p>
    }
  </dialog.Dialog>
}
