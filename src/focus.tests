// The desk's keys, wherever on its screen the focus is.
import test_tabs { css }
import server/scenarios
import ./at_desk { chosen, cursor, desk, move_at, press_each }
import ./example_books { layout, photo_called, roomy_book }
import ./main { play }

test "Z still puts a photo back after a click on Review" with scenarios, test_tabs {
  play(() => {
    (_, tab) = (roomy_book(), desk())
    move_at(tab, "V", :dropped)
    tab.click(css("nav a", text: "Review"))
    press_each(tab, "z")
    expect layout() == "AB C VW" and cursor(tab) == "Queue 2: V"
  })
}

test "J still moves the cursor after a click on the app's name" with scenarios, test_tabs {
  play(() => {
    (_, tab) = (roomy_book(), desk())
    tab.click("Who's Missing")
    press_each(tab, "j")
    expect chosen(tab) == "V"
  })
}

test "the keys are off while the account menu is open, and on once it's closed"
    with scenarios, test_tabs {
  play(() => {
    (_, tab, key) = (roomy_book(), desk(), each("j", "down"))
    tab.click("Account menu")
    press_each(tab, key)
    expect chosen(tab) == "W" and tab.is_visible("Sign out")
    press_each(tab, "escape {key}")
    expect chosen(tab) == "V" and not tab.is_visible("Sign out")
  })
}

test "the keys work once each at every stop of Tab, apart from a text box"
    with scenarios, test_tabs {
  set_time_limit(2m)
  play(() => {
    (_, tab) = (roomy_book(), desk())
    tab.press("z")  // This brings a toast, whose button is a stop too.
    tab.focus("Who's Missing")
    var stops = List<Text>()
    for _ in 0..60 {
      if tab.count(css(":focus")) > 0 {
        stops.push(tab.name_of(css(":focus")))
        is_typing = tab.is_focused("Search offers")
        tab.press("i")
        expect tab.value("Search offers") == if is_typing { "i" } else { "" }
        expect photo_called("W").is_handed_in == is_typing
        tab.press(if is_typing { "backspace" } else { "i" })
        expect photo_called("W").is_handed_in
      }

      if stops.has("Dismiss") { break }
      tab.press("tab")
    }

    for stop in ["Roster", "Account menu", "Search offers", "Add someone", "Dismiss"] {
      expect stops.has(stop)
    }
  })
}

test "the help sheet lists just the keys that apply to the cursor's photo and name"
    with scenarios, test_tabs {
  play(() => {
    (_, tab) = (roomy_book(), desk())
    (before, first, last) = each(
      ("", "U P S D A I", " X Shift X"),
      ("u x", "Y F N P S D A I", " X Shift X Shift D C"),
      ("g p", "U P S D B A I", ""),
      ("j d enter g d", "U B A I", ""),
    )
    press_each(tab, "{before} ?".trim())
    expect tab.texts(css("dialog kbd:not(:has(kbd))")).join(" ")
      == "{first} Z J K L H G Q G P G D / Ctrl K ?{last}"
  })
}

test "a dialog that's opened from the top bar has the keys until it's closed"
    with scenarios, test_tabs {
  play(() => {
    (_, tab) = (roomy_book(), desk())
    tab.focus("Roster")
    press_each(tab, "{each("p", "d", "?", "ctrl+k")} j")
    expect tab.count(css("dialog")) == 1 and chosen(tab) == "W"
    press_each(tab, "escape g p")
    expect cursor(tab) == "Placed 3: A"
  })
}

test "Tab and Enter work the top bar, and the keys end with the desk" with scenarios, test_tabs {
  play(() => {
    (_, tab) = (roomy_book(), desk())
    tab.focus("Roster")
    press_each(tab, "tab enter")
    expect tab.is_visible("Sign out")
    press_each(tab, "escape shift+tab enter")
    expect tab.address() == "/roster"
    press_each(tab, "i")
    expect photo_called("W").is_handed_in
  })
}
