// Which photo and which of its names the reviewer is on, and what they can do to them.
import widgets/toasts
import ../../../src/matching
import ../../../src/photos { Name, OfferedPhoto }
import ../../../src/placing { Move }
import ../../../src/removing { Removal }
import ../last_move

// What's being asked in a dialog. It keeps the photo as it was seen, so it can't drift to another.
pub type Question =
  | who_is(code: Text, name: Name)
  | who_else(code: Text)
  | which_spread(OfferedPhoto)
  | which_photo(OfferedPhoto)
  | drop(OfferedPhoto)
  | drop_picked(codes: List<Text>)
  | take_back(OfferedPhoto)
  | unmatch(Removal)
  | undo(Move)

// The photo that the cursor was put on, and the filters that the table had then.
data Held { filters: Text, code: Text? }

// An added student's position is used again once they're removed, so it isn't enough to go by.
pub data NameId { position: Int, added_student: Text? }

pub fn name_id(name: Name) -> NameId {
  added_student: Text? = match name.identity {
    :student(student) if name.typed is none => student.id
    else => none
  }

  NameId { position: name.position, added_student }
}

// The name that the cursor is on, if any, and its photo.
data HeldName { code: Text?, id: NameId? }

// The tick that the person sees, which is their last one while that's being saved.
pub fn is_ticked(photo: OfferedPhoto) -> Bool {
  Server.placing.set_handed_in.pending_for(photo.code)?.is_handed_in else photo.is_handed_in
}

fn is_removing(removal: Removal) -> Bool { Server.removing.remove.pending_for(removal) is not none }

fn is_exchanging(code: Str) -> Bool {
  Server.placing.trade.pending.any(it => it.args.first.code == code)
    or Server.removing.remove.pending.any(it => {
      it.args.removal is :swap(swap) and (swap.incoming == code or swap.outgoing == code)
    })
}

// `listed` has the codes in the table, and `filters` changes whenever the person asks for others.
pub helper desk(
  photos: List<OfferedPhoto>,
  listed: List<Text>,
  filters: Text,
  first_code: Text?,
  on.undone: Move,
) {
  var held = Held { filters, code: first_code }
  var last_row = 0
  var held_name = HeldName { code: none, id: none }

  // The filters and the number of offers, for as long as the table is empty.
  var while_empty: (Text, Int)? = none
  pub var question: Question? = none

  // The cursor holds on to its photo as the queue reorders, and even if someone else takes the
  // photo out of it. Otherwise a key could land on a photo that the reviewer hasn't looked at.
  live held_code = if @held.filters == filters { @held.code } else { none }
  live row_to_take = if @held.filters == filters { @last_row } else { 0 }
  live nearest_code = listed.get(min(@row_to_take, listed.size - 1))

  pub live photo = photos.first_where(it => it.code == @held_code)
    else photos.first_where(it => it.code == @nearest_code)

  live names = @photo?.names else []

  live first_name = @names.first_where(it => it.identity is :open(_)) else @names.first()

  live was_deleted = @held_name.code is some(held) and not photos.any(it => it.code == held)
  live was_moved_in = @while_empty == some((filters, photos.size))

  // The cursor holds on to its name too, even if someone else matches it. It's on none if the name
  // is removed, or if someone else's change has brought the photo. Otherwise a key could land on a
  // name that the reviewer didn't choose.
  pub live name: Name? = if @held_name.code == @code {
    @names.first_where(it => name_id(it) == @held_name.id)
  } else if @was_deleted or @was_moved_in {
    none
  } else {
    @first_name
  }

  live code = @photo?.code

  live row = listed.find_where(it => it == @code)

  task hold_photo {
    restart on @code, @held_code, @row

    if @held.filters != filters { @last_row = 0 }
    @held = Held { filters, code: @code }
    @last_row = @row else @last_row
    if @code is some(shown) and @row is not none { Window.reveal_row("offers", shown) }
  }

  task hold_name {
    restart on @code, @name, filters, photos.size

    @held_name = HeldName { code: @code, id: @name.map(name_id) }
    @while_empty = if @code is none { (filters, photos.size) } else { none }
  }

  task start_with_nothing_to_undo { last_move.forget() }

  pub fn select(chosen: Str) {
    @held = Held { filters, code: chosen }
    @while_empty = none
  }

  pub fn select_name(position: Int) {
    id = @names.first_where(it => it.position == position).map(name_id)
    @held_name = HeldName { code: @code, id }
    Window.scroll_into_view("name-{position}")
  }

  pub fn step_photo(by: Int) {
    // If the cursor's photo has left the table, the next one is already in its row.
    from = @row else (if by > 0 { @last_row - 1 } else { @last_row })
    if listed.get(from + by) is some(next) { select(next) }
  }

  pub fn step_name(by: Int) {
    from = @names.find_where(it => it.position == @name?.position)
    next = @names.get(from.map(at => at + by) else 0) else return
    select_name(next.position)
  }

  pub fn ask(asked: Question?) {
    if asked is not none { undo.stop() }
    @question = asked
  }

  // Whether the dialog is only still showing because its answer is being saved.
  pub live is_answered = match @question {
    some(:which_spread(photo)) => Server.placing.place.pending_for(photo.code) is not none
    some(:drop(photo)) => is_removing(:drop(photo.code))
    some(:take_back(photo)) => is_removing(:take_back(photo.code))
    some(:unmatch(removal)) => is_removing(removal)
    some(:undo(move)) => is_removing(:undo(move))
    some(:drop_picked(codes)) => Server.placing.drop_waiting.pending_for(codes) is not none
    some(:which_photo(photo)) => is_exchanging(photo.code)
    some(:who_is(_, _) | :who_else(_)) | none => false
  }

  // A dialog acts on the photo as it was seen, but warns of it as it is now.
  pub fn latest(seen: OfferedPhoto) -> OfferedPhoto {
    photos.first_where(it => it.code == seen.code) else seen
  }

  // The cursor moves on at once, so that a quick reviewer's next key is for the next name.
  pub fn confirm(photo_code: Str, position: Int, student_id: Text?) {
    next = @names.first_where(it => it.position > position and it.identity is :open(_))?.position
    if photo_code == @code { select_name(next else position) }
    @question = none
    Server.matching.confirm(photo_code, position, student_id)
  }

  pub fn add_student(photo_code: Str, student_id: Str) {
    @question = none
    Server.matching.add_student(photo_code, student_id)
  }

  // A slow answer leaves alone a dialog that has been opened since.
  pub fn close(answered: Question) {
    if @question == answered { @question = none }
  }

  // Once its photo has been dealt with, the cursor takes whichever one is in its row next, unless
  // the reviewer has gone on without waiting for the answer. This reads only vars, since a caller
  // that has waited still has the desk's arguments from before.
  pub fn move_on(photo_codes: [Text], done: Str) {
    toasts.show(done, kind: :success, duration: 3s)
    if @question is none and photo_codes.any(it => it == @held.code) { @held.code = none }
  }

  pub fn unmatch(photo_code: Text, matched: Name) {
    student_id: Text? = if matched.identity is :student(student) { student.id } else { none }
    select_name(matched.position)
    remove_match(:unmatch(photo_code, matched.position, student_id))
  }

  action remove_match(removal: Removal) {
    skip if running for removal

    _ = await remove_or_ask(removal, :unmatch(removal), "A match wasn't undone")
  }

  // Sends a placed or a dropped photo back to the queue.
  pub action send_back(sent: OfferedPhoto) {
    skip if running for sent

    undo.stop()
    if sent.pile is :dropped {
      await last_move.restore(sent.code)
    } else if not await remove_or_ask(
      :take_back(sent.code),
      :take_back(sent),
      "“{sent.occasion}” wasn't sent back",
    ) {
      return
    }

    move_on([sent.code], "“{sent.occasion}” is back in the queue.")
  }

  live is_moving = last_move.is_saving or send_back.running

  // Whether a change is on its way that will alter which keys apply.
  pub live is_saving = @is_moving
    or put_back.running
    or remove_match.running
    or not Server.removing.remove.pending.is_empty()
    or not Server.matching.confirm.pending.is_empty()
    or not Server.matching.add_student.pending.is_empty()

  // If a move is still on its way, that's the one that's meant, so this waits for it. Whatever the
  // reviewer begins meanwhile stops the wait, or else it would be undone instead.
  pub action undo() {
    skip if running

    if @is_moving {
      await until not @is_moving
      if last_move.kept is not none and not last_move.is_last_made { return }
    }

    move = last_move.kept else return toasts.show("There's nothing to undo.")
    if not is_removing(:undo(move)) { put_back(move) }
  }

  action put_back(move: Move) {
    skip if running for move

    not_done = "Your move of “{move.occasion}” wasn't undone"
    is_done = await remove_or_ask(:undo(move), :undo(move), not_done) catch error {
      if error.kind is not (:invalid | :not_found) { fail error }
      return toasts.show("Can't undo your move of “{move.occasion}”. {error.message}", kind: :error)
    }

    if is_done { finish_undo(move) }
  }

  pub fn finish_undo(move: Move) {
    close(:undo(move))
    on.undone(move)
  }

  // Returns false if someone would lose their only appearance, and so a dialog has to ask first.
  fn remove_or_ask(removal: Removal, otherwise: Question, not_done: Str) -> Bool {
    if await last_move.remove_if_harmless(removal) { return true }
    if @question is none {
      @question = otherwise
    } else {
      toasts.show(
        "{not_done}, since someone would lose their only appearance. Try it again to see who.",
        kind: :warning,
      )
    }

    false
  }
}
