// The desk's keys, wherever on its screen the focus is.
import test_tabs { BrowserTab, css }
import server/scenarios { wait }
import ./full_book { layout, roomy_book }
import ./main { play }
import ./undoing { chosen, cursor, desk, move_at, press_each }

test "Z still puts a photo back after a click on Review" with scenarios, test_tabs {
  play(() => {
    (_, tab) = (roomy_book(), desk())
    move_at(tab, "V", :dropped)
    tab.click(css("nav a", text: "Review"))
    press_each(tab, "z")
    expect layout() == "AB C VW" and cursor(tab) == "Queue 2: V"
  })
}

test "J still moves the cursor after a click on the app's name" with scenarios, test_tabs {
  play(() => {
    (_, tab) = (roomy_book(), desk())
    tab.click("Who's Missing")
    press_each(tab, "j")
    expect chosen(tab) == "V"
  })
}

test "the keys are off while the account menu is open, and on once it's closed"
    with scenarios, test_tabs {
  play(() => {
    (_, tab, key) = (roomy_book(), desk(), each("j", "down"))
    tab.click("Account menu")
    press_each(tab, key)
    expect chosen(tab) == "W" and tab.is_visible("Sign out")
    press_each(tab, "escape {key}")
    expect chosen(tab) == "V" and not tab.is_visible("Sign out")
  })
}
