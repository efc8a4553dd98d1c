// What scenes do at the review desk, and what they read back from it.
import test_tabs { BrowserTab, css }
import server/scenarios { wait }
import ./example_books { photo_called }
import ./people { invited }

// Opens the desk as a new editor.
pub fn desk() -> BrowserTab { invited("ed").0.open_tab("/review") }

// Each key comes after a second's pause for reading. `keys` has a space between them.
pub fn press_each(tab: BrowserTab, keys: Str) {
  for key in keys.split(' ') {
    wait(1s)
    tab.press(key)
  }
}

// There's no pause before any key, so on a slow line they all come before the first answer.
pub fn press_at_once(tab: BrowserTab, keys: Str) {
  for key in keys.split(' ') { tab.press(key) }
}

// Returns the occasion of the photo in the panel.
pub fn chosen(tab: BrowserTab) -> Text { tab.texts(css(".panel h2")).join("") }

// Returns the pile that's shown, and the photo on the cursor's row, as in "Queue 2: V".
pub fn cursor(tab: BrowserTab) -> Text {
  pile = tab.texts(css("[role=tab][aria-selected=true]")).join("")
  "{pile}: {tab.texts(css("tr[aria-current] .occasion")).join("")}"
}

pub fn go_to(tab: BrowserTab, occasion: Str) {
  press_each(tab, "g {photo_called(occasion).pile.name[..1]}")
  tab.click(css(".occasion", text: occasion))
}

// Where a photo in a lettered book can go.
pub type Target = queue | sports | clubs | dropped

// Makes the move at the desk, and accepts any question.
pub fn move_at(tab: BrowserTab, occasion: Str, to: Target) {
  go_to(tab, occasion)
  match to {
    :queue => tab.press("b")
    :dropped => tab.press("d")
    :sports | :clubs => {
      tab.press("p")
      tab.type("Search the spreads", to.name)
      press_each(tab, "enter")
    }
  }

  wait(1s)
  if tab.count(css("dialog")) > 0 { tab.click(css("dialog .answers button:last-child")) }
}
