// The changes that the reviewer makes at the desk, and whether any is still being saved.
import widgets/toasts
import ../../../src/matching
import ../../../src/moves { Move }
import ../../../src/photos { Name, OfferedPhoto }
import ../../../src/placing
import ../../../src/removing { Removal }
import ../last_move
import ./asking { Question, asking }
import ./cursor { cursor }

// What is being saved. This is all that the rest of the desk needs to ask about that.
pub type Saving =
  | nothing
  | change  // Other keys are about to apply, so one that doesn't apply yet may just be early.
  | answer  // The change is the open dialog's answer, so a letter is now meant for the desk.

// Whether the call that answers this question has been sent, and the server hasn't replied.
fn is_answer_sent(question: Question) -> Bool {
  removals = Server.removing.remove.pending.map(it => it.args.removal)
  match question {
    :who_is(_, _) | :who_else(_) => false  // These close as soon as they're answered.
    :which_spread(photo) => Server.placing.place.pending_for(photo.code) is not none
    :which_photo(photo) => {
      code = photo.code
      Server.placing.trade.pending.any(it => it.args.first.code == code)
        or removals.any(
          it => it is :swap(swap) and (swap.incoming == code or swap.outgoing == code)
        )
    }
    :drop(photo) => removals.has(:drop(photo.code))
    :drop_picked(codes) => Server.placing.drop_waiting.pending_for(codes) is not none
    :take_back(photo) => removals.has(:take_back(photo.code))
    :unmatch(removal) => removals.has(removal)
    :undo(move) => removals.has(:undo(move))
  }
}

// The tick that the person sees, which is their last one while that's being saved.
pub fn is_ticked(photo: OfferedPhoto) -> Bool {
  Server.placing.set_handed_in.pending_for(photo.code)?.is_handed_in else photo.is_handed_in
}

pub helper changes(cursor: cursor, asking: asking, on.undone: Move) {
  task start_with_nothing_to_undo { last_move.forget() }

  // B, U and Z count from when they ask for their warning, before there's a change to send. A tick
  // never counts, since it shows at once.
  pub live saving: Saving = if asking.question is some(question) and is_answer_sent(question) {
    :answer
  } else if @has_move_to_wait_for
      or put_back.running
      or remove_match.running
      or not Server.removing.remove.pending.is_empty()
      or not Server.matching.confirm.pending.is_empty()
      or not Server.matching.add_student.pending.is_empty() {
    :change
  } else {
    :nothing
  }

  // Z waits for these changes alone.
  live has_move_to_wait_for = last_move.unanswered > 0 or send_back.running

  // The cursor moves on at once, so that a quick reviewer's next key is for the next name.
  pub fn confirm(photo_code: Str, position: Int, student_id: Text?) {
    if photo_code == cursor.photo?.code { cursor.step_past_name(position) }
    asking.close()
    Server.matching.confirm(photo_code, position, student_id)
  }

  pub fn add_student(photo_code: Str, student_id: Str) {
    asking.close()
    Server.matching.add_student(photo_code, student_id)
  }

  pub fn toggle_handed_in(photo: OfferedPhoto) {
    Server.placing.set_handed_in(photo.code, not is_ticked(photo))
  }

  pub fn unmatch(photo_code: Text, matched: Name) {
    student_id: Text? = if matched.identity is :student(student) { student.id } else { none }
    cursor.select_name(matched.position)
    remove_match(:unmatch(photo_code, matched.position, student_id))
  }

  action remove_match(removal: Removal) {
    skip if running for removal

    if not await last_move.remove_if_harmless(removal) {
      asking.ask_about_loss(:unmatch(removal), "A match wasn't undone")
    }
  }

  // Sends a placed or a dropped photo back to the queue.
  pub action send_back(sent: OfferedPhoto) {
    skip if running for sent

    cancel_waiting_undo()
    if sent.pile is :dropped {
      await last_move.restore(sent.code)
    } else if not await last_move.remove_if_harmless(:take_back(sent.code)) {
      return asking.ask_about_loss(:take_back(sent), "“{sent.occasion}” wasn't sent back")
    }

    finish_move([sent.code], "“{sent.occasion}” is back in the queue.")
  }

  // The cursor leaves a photo that has been dealt with, unless the reviewer has opened a dialog
  // without waiting for the answer.
  pub fn finish_move(photo_codes: [Text], done: Str) {
    toasts.show(done, kind: :success, duration: 3s)
    if asking.question is none { cursor.let_go_of(photo_codes) }
  }

  // If a move is still on its way, that's the one that's meant, so this waits for it.
  pub action undo() {
    skip if running

    if @has_move_to_wait_for {
      await until not @has_move_to_wait_for
      if last_move.kept is not none and not last_move.is_last_made { return }
    }

    move = last_move.kept else return toasts.show("There's nothing to undo.")
    if not is_answer_sent(:undo(move)) { put_back(move) }
  }

  // This is for whatever the reviewer begins while Z waits, which would else be undone instead.
  pub fn cancel_waiting_undo() { undo.stop() }

  action put_back(move: Move) {
    skip if running for move

    is_done = await last_move.remove_if_harmless(:undo(move)) catch error {
      if error.kind is not (:invalid | :not_found) { fail error }
      return toasts.show("Can't undo your move of “{move.occasion}”. {error.message}", kind: :error)
    }

    if is_done {
      finish_undo(move)
    } else {
      asking.ask_about_loss(:undo(move), "Your move of “{move.occasion}” wasn't undone")
    }
  }

  pub fn finish_undo(move: Move) {
    asking.close_if_open(:undo(move))
    on.undone(move)
  }
}
