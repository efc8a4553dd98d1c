// Which name the desk's cursor is on, as names come and go.
import calls { Seen }
import test_tabs { BrowserTab, css }
import server/scenarios { becomes_true, wait }
import ./account { as_adviser }
import ./at_desk { chosen, desk, go_to, press_each }
import ./example_books { photo_called, roomy_book, tally }
import ./families { offered }
import ./main { play }
import ./matching
import ./removing { remove_as_warned }
import ./roster { enrolled }
import ./school

// Returns the first name of each student who is shown in the chosen photo, or on the cursor's row.
fn shown(tab: BrowserTab) -> List<Text> { first_names(tab, ".names .choices b") }
fn under_cursor(tab: BrowserTab) -> List<Text> { first_names(tab, ".names [aria-current] b") }

fn first_names(tab: BrowserTab, selector: Str) -> List<Text> {
  tab.texts(css(selector)).map(name => Text(name.cut(' ').0))
}

// Returns the first name of each student who is saved as confirmed in the photo.
fn confirmed(occasion: Str) -> List<Text> {
  photo_called(occasion).names.filter_map(name => {
    :student(student) = name.identity else return none
    Text(student.name.cut(' ').0)
  })
}

// Adds a student to a photo that has two names, and puts the cursor on the new row.
fn add_and_choose(tab: BrowserTab, occasion: Str, first: Str) {
  go_to(tab, occasion)
  press_each(tab, "a")
  tab.type("Search the roster", first)
  press_each(tab, "enter l l")
  expect under_cursor(tab) == [first]
}

fn other_adds(occasion: Str, first: Str) {
  other = as_adviser()
  other.send(Server.matching.add_student(photo_called(occasion).code, enrolled(other, first).id))
}

fn other_unmatches(occasion: Str, first: Str) {
  (photo, id) = (photo_called(occasion), enrolled(as_adviser(), first).id)
  name =
    photo.names.first_where(it => it.identity is :student(student) and student.id == id) else never
  remove_as_warned(as_adviser(), :unmatch(photo.code, name.position, id))
}

test "once another editor has removed my name, U does nothing until H or L goes to the first"
    with scenarios, test_tabs {
  play(() => {
    (_, tab) = (roomy_book(), desk())
    add_and_choose(tab, "A", "Cy")
    other_unmatches("A", "Cy")
    expect becomes_true(5s, () => shown(tab) == ["Ana", "Ben"])
    press_each(tab, "u")
    expect tally() == [2, 2, 1, 0] and under_cursor(tab).is_empty() and chosen(tab) == "A"
    press_each(tab, each("l", "h"))
    expect under_cursor(tab) == ["Ana"]
    press_each(tab, "u")
    expect tally() == [1, 2, 1, 0]
  })
}

test "a second U doesn't reach another name, once my first has removed its own"
    with scenarios, test_tabs {
  play(() => {
    (_, tab) = (roomy_book(), desk())
    add_and_choose(tab, "A", "Cy")
    press_each(tab, "u")
    expect shown(tab) == ["Ana", "Ben"]
    press_each(tab, "u")
    expect confirmed("A") == ["Ana", "Ben"]
  })
}

test "a student who is added in my name's place doesn't get the cursor, and P still works"
    with scenarios, test_tabs {
  play(() => {
    (_, tab) = (roomy_book(), desk())
    add_and_choose(tab, "V", "Ben")
    other_unmatches("V", "Ben")
    wait(each(0s, 5s))
    other_adds("V", "Omar")
    expect becomes_true(5s, () => shown(tab) == ["Ana", "Cy", "Omar"])
    press_each(tab, "u")
    expect confirmed("V") == ["Ana", "Cy", "Omar"]
    press_each(tab, "p")
    expect tab.is_visible("Where does “V” go?")
  })
}

test "U does nothing on the photo that takes the place of a deleted one" with scenarios, test_tabs {
  play(() => {
    (book, tab) = (roomy_book(), desk())
    remove_as_warned(as_adviser(), :drop(book.codes["V"]))
    wait(5s)
    go_to(tab, "V")
    tab.hide()  // So it hears of both changes at once.
    as_adviser().send(Server.school.delete_dropped(Seen.of([book.codes["V"]])))
    remove_as_warned(as_adviser(), :drop(book.codes["W"]))
    tab.show()
    expect becomes_true(1m, () => chosen(tab) == "W")
    press_each(tab, "u")
    expect confirmed("W") == ["Omar"] and under_cursor(tab).is_empty()
  })
}

test "U does nothing on a photo that another editor moves into an empty table"
    with scenarios, test_tabs {
  play(() => {
    (book, tab) = (roomy_book(), desk())
    press_each(tab, "g d")
    remove_as_warned(as_adviser(), :drop(book.codes["V"]))
    expect becomes_true(5s, () => chosen(tab) == "V")
    press_each(tab, "u")
    expect confirmed("V") == ["Ana", "Cy"] and under_cursor(tab).is_empty()

    // My own Z brings it to that table with its first name.
    press_each(tab, "b z")
    expect under_cursor(tab) == ["Ana"]
  })
}

test "a new offer in an empty queue is ready for Y" with scenarios, test_tabs {
  play(() => {
    _ = as_adviser().send(Server.roster.add("Bo,Li,6"))
    tab = desk()
    _ = offered("Chess", "Bo Li")
    expect becomes_true(5s, () => chosen(tab) == "Chess")
    press_each(tab, "y")
    expect confirmed("Chess") == ["Bo"]
  })
}

test "Enter on a removed name's Undo button doesn't undo the next student to be added"
    with scenarios, test_tabs {
  play(() => {
    (_, tab) = (roomy_book(), desk())
    add_and_choose(tab, "V", "Ben")
    tab.focus("Undo the match for an added student")
    tab.hide()  // So it hears of both changes at once.
    other_unmatches("V", "Ben")
    other_adds("V", "Omar")
    tab.show()
    expect becomes_true(1m, () => shown(tab) == ["Ana", "Cy", "Omar"])
    press_each(tab, "enter")
    expect confirmed("V") == ["Ana", "Cy", "Omar"]
  })
}

// ## Against a model, which is written from the cursor's rule in NOTES.md

type Extra = cy | omar
type Step = next | previous | unmatch | toggled(Extra) | replaced
type Steps = List<Step> where it.size <= 6

// `added` has the students whom the staff have added to A, and `choice` the one that I chose.
data Model { typed: List<Text>, added: List<Text>, unmatched: Set<Text>, choice: Text? }

fn Model.rows(self) -> List<Text> { @typed + @added }

fn Model.step(edit self, by: Int) {
  rows = @rows()
  at = rows.find_where(it => it == @choice)
  @choice = if at is some(from) { rows.get(from + by) else @choice } else { rows[0] }
}

fn Model.unmatch(edit self, first: Text) {
  if @added.has(first) {
    @added.retain(it => it != first)
    if @choice == first { @choice = none }
  } else {
    _ = @unmatched.add(first)
  }
}

// The other editor adds the student to A, or removes them if they're there.
fn Model.other_toggles(edit self, first: Text) {
  if @added.has(first) {
    other_unmatches("A", first)
    @unmatch(first)
  } else {
    other_adds("A", first)
    @added.push(first)
  }
}

test "whatever names come and go, the cursor is on the one that I chose or on none" (steps: Steps)
    with scenarios, test_tabs {
  set_time_limit(5m)
  play(() => {
    (_, tab) = (roomy_book(), desk())
    add_and_choose(tab, "A", "Cy")
    var model = Model { typed: ["Ana", "Ben"], added: ["Cy"], unmatched: Set(), choice: "Cy" }
    for step in steps + [Step.unmatch] {
      match step {
        :next | :previous => {
          tab.press(if step is :next { "l" } else { "h" })
          model.step(if step is :next { 1 } else { -1 })
        }
        :unmatch => {
          tab.press("u")
          if tab.count(css("dialog")) > 0 { press_each(tab, "tab enter") }
          if copy model.choice is some(first) { model.unmatch(first) }
        }
        :toggled(extra) => model.other_toggles(if extra is :cy { "Cy" } else { "Omar" })
        :replaced => for first in ["Cy", "Omar"] { model.other_toggles(first) }
      }

      wait(3s)
      rows = model.rows()
      expect confirmed("A") == rows.filter(it => not model.unmatched.has(it))
      expect under_cursor(tab) == rows.filter(it => it == model.choice) and chosen(tab) == "A"
    }
  })
}
