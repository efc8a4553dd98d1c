// The desk's commands. One list of them feeds the keys, the palette and the help sheet.
// keyboard.stet turns a key into a command's action, and `run` in screen.stet carries that out.
import widgets/dialog
import widgets/shortcuts { Command, Keys }
import ../../../src/photos { Name, OfferedPhoto, Pile }

pub type Action =
  | step_photo(Int)
  | step_name(Int)
  | confirm(student_id: Text?)
  | find
  | unmatch
  | add_student
  | place
  | swap
  | drop
  | send_back
  | undo
  | toggle_handed_in
  | toggle_picked
  | pick_listed
  | unpick_all
  | drop_picked
  | show(Pile)
  | search
  | palette
  | help

// What has to be under the cursor, or on the desk, for a command to apply.
type Need =
  | open_name
  | matched_name
  | undropped_photo
  | unqueued_photo
  | queued_photo
  | photo
  | queue
  | picks
  | nothing

// `arrow` is a second key, which the help sheet doesn't list.
data Entry { command: Command<Action>, need: Need, arrow: Keys }

fn entry(keys: Keys, id: Action, need: Need, label: Str, arrow: Keys = "") -> Entry {
  Entry { command: Command { id, label, keys }, need, arrow }
}

const entries: List<Entry> = [
  entry("f", :find, :open_name, "Find this name on the roster"),
  entry("n", :confirm(none), :open_name, "Not a student"),
  entry("u", :unmatch, :matched_name, "Undo this match"),
  entry("p", :place, :undropped_photo, "Place the photo on a spread"),
  entry("s", :swap, :undropped_photo, "Swap it with another photo"),
  entry("d", :drop, :undropped_photo, "Drop the photo"),
  entry("b", :send_back, :unqueued_photo, "Send it back to the queue"),
  entry("a", :add_student, :photo, "Add someone who wasn't named"),
  entry("i", :toggle_handed_in, :photo, "Tick or untick “Picture handed in”"),
  entry("z", :undo, :nothing, "Undo my last move"),
  entry("j", :step_photo(1), :nothing, "Next photo", arrow: "down"),
  entry("k", :step_photo(-1), :nothing, "Previous photo", arrow: "up"),
  entry("l", :step_name(1), :nothing, "Next name", arrow: "right"),
  entry("h", :step_name(-1), :nothing, "Previous name", arrow: "left"),
  entry("g q", :show(:queue), :nothing, "Go to the queue"),
  entry("g p", :show(:placed), :nothing, "Go to the placed photos"),
  entry("g d", :show(:dropped), :nothing, "Go to the dropped photos"),
  entry("/", :search, :nothing, "Search the offers"),
  entry("mod+k", :palette, :nothing, "Find a command"),
  entry("?", :help, :nothing, "Show the keys"),
  entry("x", :toggle_picked, :queued_photo, "Pick or unpick the photo"),
  entry("shift+x", :pick_listed, :queue, "Pick all in the list"),
  entry("shift+d", :drop_picked, :picks, "Drop the picked photos"),
  entry("c", :unpick_all, :picks, "Unpick all"),
]

// A name also has a command for each of its suggestions. The first of these keys is only for a
// clear guess, so that it can't settle a tie by accident.
const suggestion_keys: List<Keys> = ["y", "1", "2", "3", "4", "5", "6", "7", "8", "9"]

pub fn key_for(name: Name, index: Int) -> Keys {
  :open(suggestions) = name.identity else return ""
  is_clear = index == 0 and suggestions.count(it => it.is_best) == 1
  suggestion_keys.get(if is_clear { 0 } else { index + 1 }) else ""
}

fn suggestion_commands(name: Name) -> List<Command<Action>> {
  :open(suggestions) = name.identity else return []
  var found = List<Command<Action>>()
  for index, suggestion in suggestions {
    student = suggestion.student
    label = "Confirm {student.name}"
    found.push(Command { id: :confirm(student.id), label, keys: key_for(name, index) })
  }

  found
}

// Returns the commands that apply now, when the cursor is on this photo and this name.
pub fn commands(
  photo: OfferedPhoto?,
  name: Name?,
  pile: Pile,
  has_picks: Bool,
) -> List<Command<Action>> {
  applying = entries.filter(it => match it.need {
    :open_name => name?.identity is some(:open(_))
    :matched_name => name?.identity is some(:student(_) | :not_a_student)
    :undropped_photo => photo?.pile is some(:queue | :placed)
    :unqueued_photo => photo?.pile is some(:placed | :dropped)
    :queued_photo => photo?.pile is some(:queue)
    :photo => photo is not none
    :queue => pile is :queue
    :picks => has_picks
    :nothing => true
  })

  (name.map(suggestion_commands) else []) + applying.map(it => it.command)
}

// Whether this is the action's key, even if it doesn't apply now.
pub fn is_for(action: Action, pressed: Keys) -> Bool {
  entries.any(it => it.command.id == action and it.command.keys == pressed)
}

// The commands that have an arrow, with that as their key. They always apply.
pub const arrows =
  entries.filter(it => not it.arrow.is_empty()).map(it => Command { ..it.command, keys: it.arrow })

// The keys for matching or moving, which may not apply until an earlier change has been saved.
pub const held_up = suggestion_keys
  + entries
    .filter(it => it.need is :open_name | :matched_name | :undropped_photo | :unqueued_photo)
    .map(it => it.command.keys)

pub view KeysHelp(commands: [Command<Action>], on.close) {
  <dialog.Dialog class="keys-help" aria-label="Keys" on.close={on.close()}>
    <h2>"Keys for this photo"</h2>
    <shortcuts.Sheet commands={commands}/>
    <p class="muted">
      "The arrows move too: up and down for photos, and left and right for names."
    </p>
    <button class="apart" on.click={on.close()}>"Close"</button>
  </dialog.Dialog>
}

// A reminder beside a button's words. Screen readers have the help sheet instead.
pub view Key(letter: Str) {
  <kbd class="key" aria-hidden="true">{letter.upper_ascii()}</kbd>
}
