// The desk's keyboard. One list of commands feeds the keys, the palette and the help sheet.
import browser
import widgets/dialog
import widgets/shortcuts { Command }
import ../../../src/photos { Name, OfferedPhoto, Pile }
import ./asking { asking }
import ./changes { changes, toggle_handed_in }
import ./cursor { cursor }

pub type Action =
  | step_photo(Int)
  | step_name(Int)
  | confirm(student_id: Text?)
  | find
  | unmatch
  | add_student
  | place
  | swap
  | drop
  | send_back
  | undo
  | toggle_handed_in
  | toggle_picked
  | pick_listed
  | unpick_all
  | drop_picked
  | show(Pile)
  | search
  | palette
  | help
  | too_soon(key: Text)

fn command(id: Action, label: Str, keys: shortcuts.Keys) -> Command<Action> {
  Command { id, label, keys }
}

// Returns the commands that apply to this photo and this name.
pub fn commands(photo: OfferedPhoto?, name: Name?) -> List<Command<Action>> {
  var found = List<Command<Action>>()
  if name is some(current) { found.append(name_commands(current)) }
  if photo is some(current) { found.append(photo_commands(current)) }
  found + [
    command(:undo, "Undo my last move", "z"),
    command(:step_photo(1), "Next photo", "j"),
    command(:step_photo(-1), "Previous photo", "k"),
    command(:step_name(1), "Next name", "l"),
    command(:step_name(-1), "Previous name", "h"),
    command(:show(:queue), "Go to the queue", "g q"),
    command(:show(:placed), "Go to the placed photos", "g p"),
    command(:show(:dropped), "Go to the dropped photos", "g d"),
    command(:search, "Search the offers", "/"),
    command(:palette, "Find a command", "mod+k"),
    command(:help, "Show the keys", "?"),
  ]
}

// Returns the commands for picking photos, which only the queue's can be.
pub fn pick_commands(photo: OfferedPhoto?, pile: Pile, has_picks: Bool) -> List<Command<Action>> {
  var found = List<Command<Action>>()
  if photo?.pile is some(:queue) {
    found.push(command(:toggle_picked, "Pick or unpick the photo", "x"))
  }

  if pile is :queue {
    found.push(command(:pick_listed, "Pick all in the list", "shift+x"))
  }

  if has_picks {
    found.push(command(:drop_picked, "Drop the picked photos", "shift+d"))
    found.push(command(:unpick_all, "Unpick all", "c"))
  }

  found
}

// The arrows work too, but aren't listed a second time.
pub fn arrows() -> List<Command<Action>> {
  [
    command(:step_photo(1), "", "down"),
    command(:step_photo(-1), "", "up"),
    command(:step_name(1), "", "right"),
    command(:step_name(-1), "", "left"),
  ]
}

// The keys for a change that may not apply until the one before it has been saved. These go last,
// so they only get a key that no other command has.
pub fn held_up() -> List<Command<Action>> {
  letters = "y n f u 1 2 3 4 5 6 7 8 9 p s d b".split(' ').list()
  letters.map(key => command(:too_soon(key), "", shortcuts.Keys(key)))
}

// Once a dialog has been answered, a letter is meant for the desk. Only Z can wait for the save.
pub fn after_answer(key: KeyEvent) -> Action? {
  pressed = try shortcuts.keys_of(key)
  if pressed == "z" { return :undo }
  if pressed.size == 1 or pressed == "shift+d" { :too_soon(key.key) } else { none }
}

// Whether the focus is on something else, such as the top bar or a toast, that has no use for keys.
// When nothing has the focus, the desk's element hears them itself.
pub fn is_beside_desk(key: KeyboardEvent) -> Bool {
  target = key.target?.as<Element>() else return false
  not target.matches("html, body, #desk, #desk *")
    and not key.in_text_field
    and document.query_selector("dialog[open], [role=menu]") is none
}

// Returns a key that the browser has reported, as a handler would be given it.
pub fn event_for(key: KeyboardEvent) -> KeyEvent {
  KeyEvent {
    key: key.key,
    shift: key.shift_key,
    ctrl: key.ctrl_key,
    alt: key.alt_key,
    meta: key.meta_key,
    repeat: key.repeat,
    in_text_field: key.in_text_field,
    code: key.code,
    time_stamp: key.time_stamp,
  }
}

// Y is only for a clear guess, so that it can't settle a tie by accident.
pub fn key_for(name: Name, index: Int) -> shortcuts.Keys {
  :open(suggestions) = name.identity else return ""
  if index == 0 and suggestions.count(it => it.is_best) == 1 { return "y" }
  shortcuts.Keys.of("{index + 1}") else ""
}

fn name_commands(name: Name) -> List<Command<Action>> {
  :open(suggestions) = name.identity else return [command(:unmatch, "Undo this match", "u")]
  var found = List<Command<Action>>()
  for index, suggestion in suggestions {
    student = suggestion.student
    found.push(command(:confirm(student.id), "Confirm {student.name}", key_for(name, index)))
  }

  found + [
    command(:find, "Find this name on the roster", "f"),
    command(:confirm(none), "Not a student", "n"),
  ]
}

fn photo_commands(photo: OfferedPhoto) -> List<Command<Action>> {
  var found = List<Command<Action>>()
  if photo.pile is not :dropped {
    found.push(command(:place, "Place the photo on a spread", "p"))
    found.push(command(:swap, "Swap it with another photo", "s"))
    found.push(command(:drop, "Drop the photo", "d"))
  }

  if photo.pile is not :queue {
    found.push(command(:send_back, "Send it back to the queue", "b"))
  }

  found.push(command(:add_student, "Add someone who wasn't named", "a"))
  found.push(command(:toggle_handed_in, "Tick or untick “Picture handed in”", "i"))
  found
}

// Carries out an action that's about the cursor's photo or name.
pub fn act_on_photo(cursor: cursor, asking: asking, changes: changes, chosen: Action) {
  (some(photo), current) = (copy cursor.photo, copy cursor.name) else return
  match chosen {
    :confirm(student_id) if current is some(name) =>
      changes.confirm(photo.code, name.position, student_id)
    :find if current is some(name) => asking.ask(:who_is(photo.code, name))
    :unmatch if current is some(name) => changes.unmatch(photo.code, name)
    :add_student => asking.ask(:who_else(photo.code))
    :place => asking.ask(:which_spread(photo))
    :swap => asking.ask(:which_photo(photo))
    :drop => asking.ask(:drop(photo))
    :send_back => changes.send_back(photo)
    :toggle_handed_in => toggle_handed_in(photo)
    :step_photo(by) => cursor.step_photo(by)
    :step_name(by) => cursor.step_name(by)
    else => {}
  }
}

pub view KeysHelp(commands: [Command<Action>], on.close) {
  <dialog.Dialog class="keys-help" aria-label="Keys" on.close={on.close()}>
    <h2>"Keys for this photo"</h2>
    <shortcuts.Sheet commands={commands}/>
    <p class="muted">
      "The arrows move too: up and down for photos, and left and right for names."
    </p>
    <button class="apart" on.click={on.close()}>"Close"</button>
  </dialog.Dialog>
}

// A reminder beside a button's words. Screen readers have the help sheet instead.
pub view Key(letter: Str) {
  <kbd class="key" aria-hidden="true">{letter.upper_ascii()}</kbd>
}
