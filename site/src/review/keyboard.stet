// Turns each key that's pressed on the desk's screen into an action, or says that it came too soon.
import browser
import widgets/shortcuts { Command }
import ../too_soon
import ./changes { Saving }
import ./keys { Action }

// The document gives every key to `overhear`. One that's left goes on to whatever has the focus,
// and comes to `hear` if that's in the desk's element and isn't in a dialog.
pub helper keyboard(commands: List<Command<Action>>, saving: Saving, on.run: Action) {
  var listener = shortcuts.Listener()

  // Takes the keys that are meant for the desk, but wouldn't reach its element.
  pub fn overhear(key: KeyboardEvent) {
    is_taken = if saving is :answer {
      take_after_answer(event_for(key))
    } else {
      is_beside_desk(key) and take_command(event_for(key))
    }

    if is_taken {
      key.prevent_default()
      key.stop_propagation()
    }
  }

  pub fn hear(key: KeyEvent) {
    if key.in_text_field and key.key is "Enter" | "Escape" | "ArrowDown" {
      Window.focus("desk")
    } else if take_command(key) {
      key.prevent_default()
    }
  }

  // Returns false if the key isn't one of the desk's.
  fn take_command(key: KeyEvent) -> Bool {
    if @listener.press(key, commands + keys.arrows) is some(chosen) {
      on.run(chosen)
      return true
    }

    pressed = shortcuts.keys_of(key) else return false
    if key.in_text_field or not keys.held_up.has(pressed) { return false }
    if saving is not :nothing { refuse(pressed) }
    true
  }

  // Once a dialog has been answered, a letter is meant for the desk. Only Z can wait for the save.
  fn take_after_answer(key: KeyEvent) -> Bool {
    pressed = shortcuts.keys_of(key) else return false
    if keys.is_for(:undo, pressed) {
      on.run(:undo)
    } else if pressed.size == 1 or keys.is_for(:drop_picked, pressed) {
      refuse(key.key)
    } else {
      return false
    }

    true
  }
}

fn refuse(letter: Str) { too_soon.refuse("“{letter.upper_ascii()}”") }

// Whether the focus is on something else, such as the top bar or a toast, that has no use for keys.
// When nothing has the focus, the desk's element hears them itself.
fn is_beside_desk(key: KeyboardEvent) -> Bool {
  target = key.target?.as<Element>() else return false
  not target.matches("html, body, #desk, #desk *")
    and not key.in_text_field
    and document.query_selector("dialog[open], [role=menu]") is none
}

// Returns a key that the browser has reported, as a handler would be given it.
fn event_for(key: KeyboardEvent) -> KeyEvent {
  KeyEvent {
    key: key.key,
    shift: key.shift_key,
    ctrl: key.ctrl_key,
    alt: key.alt_key,
    meta: key.meta_key,
    repeat: key.repeat,
    in_text_field: key.in_text_field,
    code: key.code,
    time_stamp: key.time_stamp,
  }
}
