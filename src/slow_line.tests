// Keys that are pressed at the desk while an earlier change is still being saved.
import test_tabs { BrowserTab, css }
import server/scenarios { wait }
import ./account { as_adviser }
import ./full_book { roomy_book }
import ./main { play }
import ./placing
import ./undoing { desk, photo_called }

// Presses all of the keys before the answer to the first save has come.
fn hurry(tab: BrowserTab, keys: Str) {
  tab.set_network(:late_request(1s))
  for key in keys.split(' ') { tab.press(key) }
}

const tick = "Picture handed in"

test "each quick press of I flips the box, and the last is saved" with scenarios, test_tabs {
  play(() => {
    (was, keys, ends) = each((true, "i i", true), (true, "i i i", false), (false, "i i", false))
    as_adviser().send(Server.placing.set_handed_in(roomy_book().codes["W"], was))
    tab = desk()
    hurry(tab, keys)
    wait(10s)
    tab.reload()
    expect photo_called("W").is_handed_in == ends and tab.is_checked(tick) == ends
  })
}
