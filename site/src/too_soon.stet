// For a press that can't be acted on until an earlier change has been saved.
import widgets/toasts

pub fn refuse(press: Str) {
  toasts.show("{press} did nothing while your last change was being saved.", kind: :warning)
}
