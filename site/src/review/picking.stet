// The waiting photos that have been picked, to be dropped in one step.
import extra/data_table/selection
import ../../../src/named_students { NamedStudent }
import ../../../src/photos { OfferedPhoto }
import ../../../src/roster { Listed }
import ../last_move
import ../warning_parts { Answers, Frame, Losses }
import ./asking { asking }
import ./keys { Key }

// The table's own selection would forget a photo that left the queue, and so drop the rest.
// `listed` has the codes in the table.
pub helper picks(photos: List<OfferedPhoto>, listed: List<Text>) {
  // Each code has its offer's time, since a deleted offer's code can be given to a new one.
  var chosen = selection.empty<Moment>()
  pub var refusal: Text? = none

  pub live codes = @chosen.picked.keys()
  live in_table = Set.of(listed)
  pub live unlisted = @codes.count(code => not @in_table.has(code))

  pub fn has(photo: OfferedPhoto) -> Bool { @chosen.picked.get(photo.code) == photo.sent_at }

  pub fn toggle(photo: OfferedPhoto) { set([photo], not has(photo)) }

  pub fn pick_listed() { set(photos.filter(photo => @in_table.has(photo.code)), true) }

  pub fn clear() {
    @chosen = selection.empty<Moment>()
    @refusal = none
  }

  fn set(changed: [OfferedPhoto], is_picked: Bool) {
    waiting = changed.filter(photo => photo.pile is :queue)
    @chosen.set(waiting.map(photo => (copy photo.code, photo.sent_at)), is_picked)
    @refusal = none
  }

  pub fn forget(dropped: Set<Text>) {
    @chosen.keep_only(Set.of(@codes.filter(code => not dropped.has(code))))
    @refusal = none
  }

  // The picks that are still waiting stay, for another try.
  pub fn refuse(reason: Str, latest: [OfferedPhoto]) {
    @chosen.keep_only(Set.of(latest.filter(it => it.pile is :queue and has(it)).map(it => it.code)))
    @refusal = reason
  }

  pub fn dismiss() { @refusal = none }
}

spec fn brings_in(photo: OfferedPhoto, student_id: Text) -> Bool {
  photo.prospect is some(prospect) and prospect.brings_in.has(student_id)
}

// Returns the missing students whom the picked photos bring in, and no other waiting photo would.
fn last_chances(photos: [OfferedPhoto], picked: Set<Text>) -> Set<Text> {
  claim every id: Text {
    result.has(id)
      == (photos.any(it => picked.has(it.code) and brings_in(it, id))
        and not photos.any(it => not picked.has(it.code) and brings_in(it, id)))
  }

  by_others = brought_in(photos, picked, is_picked: false)
  Set.of(brought_in(photos, picked, is_picked: true).keys().filter(id => not by_others.has(id)))
}

fn brought_in(photos: [OfferedPhoto], picked: Set<Text>, is_picked: Bool) -> Set<Text> {
  claim every id: Text {
    result.has(id) == photos.any(it => picked.has(it.code) == is_picked and brings_in(it, id))
  }

  var found = Set<Text>()
  for done, photo in photos {
    invariant every id: Text {
      found.has(id)
        == photos[..done].any(it => picked.has(it.code) == is_picked and brings_in(it, id))
    }

    if picked.has(photo.code) != is_picked { continue }
    prospect = photo.prospect else continue
    for id in prospect.brings_in { _ = found.add(id) }
  }

  found
}

pub view PickBar(picked: picks, asking: asking) {
  if picked.refusal is some(reason) {
    <div class="alert danger row">
      <span role="alert">{reason}</span>
      <button class="ghost small end" on.click={picked.dismiss()}>"Dismiss"</button>
    </div>
  }
  if not picked.codes.is_empty() {
    <div class="picks">
      <span role="status">
        <b>"{picked.codes.size.with_commas()} picked"</b>
        if picked.unlisted > 0 {
          ", including {picked.unlisted.with_commas()} not in this list"
        }
      </span>
      <button class="ghost small" on.click={picked.clear()}>"Unpick all"<Key letter="c"/></button>
      <button class="small" on.click={asking.ask(:drop_picked(picked.codes))}>
        "Drop {picked.codes.size.with_noun("photo", "photos")}"<Key letter="⇧d"/>
      </button>
    </div>
  }
}

// It drops the photos that were picked when it opened, but warns of the queue as it is now.
pub view DropPicked(
  codes: List<Text>,
  photos: [OfferedPhoto],
  students: [Listed],
  picked: picks,
  on.done: Text,
  on.close,
) {
  live ids = last_chances(photos, Set.of(codes))
  live hopeful = students
    .filter(it => @ids.has(it.entry.id))
    .map(it => NamedStudent { id: it.entry.id, name: it.name, grade: it.entry.student.grade })
    .sorted_by(it => it.name[..])

  live counted = codes.size.with_noun("photo", "photos")
  live them = if codes.size == 1 { "it" } else { "them" }

  fn drop() {
    await last_move.drop_waiting(codes) catch error {
      if error.kind is not :invalid { fail error }

      // `photos` may not yet show what has left the queue.
      picked.refuse(error.message, await Server.photos.list())
      return on.close()
    }

    picked.forget(Set.of(codes))
    on.close()
    await on.done("Dropped {@counted}.")
  }

  <Frame title="Drop {@counted}?" on.close={on.close()}>
    <Losses lost={@hopeful} stake={:chance}/>
    <Answers
      is_harmless={@hopeful.is_empty()}
      decline="Keep {@them}"
      accept="Drop {@them}"
      on.accept={await drop()}
      on.close={on.close()}
    />
  </Frame>
}
