// The question that the desk has open, if any. questions.stet draws its dialog.
import widgets/toasts
import ../../../src/moves { Move }
import ../../../src/photos { Name, OfferedPhoto }
import ../../../src/removing { Removal }

// It keeps the photo as it was seen, so it can't drift to another.
pub type Question =
  | who_is(code: Text, name: Name)
  | who_else(code: Text)
  | which_spread(OfferedPhoto)
  | which_photo(OfferedPhoto)
  | drop(OfferedPhoto)
  | drop_picked(codes: List<Text>)
  | take_back(OfferedPhoto)
  | unmatch(Removal)
  | undo(Move)

// `on.begin` is called when the reviewer opens a question.
pub helper asking(on.begin) {
  pub var question: Question? = none

  pub fn ask(asked: Question) {
    on.begin()
    @question = asked
  }

  pub fn close() { @question = none }

  // The server's answer may be slow, so these two leave alone a dialog that has been opened since.
  pub fn close_if_open(answered: Question) {
    if @question == answered { close() }
  }

  pub fn ask_about_loss(asked: Question, not_done: Str) {
    if @question is none {
      @question = asked
    } else {
      toasts.show(
        "{not_done}, since someone would lose their only appearance. Try it again to see who.",
        kind: :warning,
      )
    }
  }
}
