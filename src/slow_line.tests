// Keys that are pressed at the desk while an earlier change is still being saved.
import test_tabs { BrowserTab, css }
import server/scenarios { wait }
import ./account { as_adviser }
import ./full_book { roomy_book }
import ./main { play }
import ./placing
import ./undoing { desk, photo_called }

// Presses all of the keys before the answer to the first save has come.
fn hurry(tab: BrowserTab, keys: Str) {
  tab.set_network(:late_request(1s))
  for key in keys.split(' ') { tab.press(key) }
}

const tick = "Picture handed in"

test "each quick press of I flips the box, and the last is saved" with scenarios, test_tabs {
  play(() => {
    (was, keys, ends) = each((true, "i i", true), (true, "i i i", false), (false, "i i", false))
    as_adviser().send(Server.placing.set_handed_in(roomy_book().codes["W"], was))
    tab = desk()
    hurry(tab, keys)
    wait(10s)
    tab.reload()
    expect photo_called("W").is_handed_in == ends and tab.is_checked(tick) == ends
  })
}

type Flip = by_key | by_mouse | other_photo | pause
type Flips = List<Flip> where it.size <= 6

test "however the boxes are flipped, each flip shows at once and what's shown is saved" (
  flips: Flips,
  is_reply_late: Bool,
) with scenarios, test_tabs {
  set_time_limit(5m)
  play(() => {
    (_, tab) = (roomy_book(), desk())
    tab.set_network(if is_reply_late { :late_reply(1500ms) } else { :late_request(1500ms) })
    var ticks = [true, true], row = 0  // W is above V.
    for flip in [Flip.by_mouse] + flips + [Flip.by_key] {
      match flip {
        :by_key => tab.press("i")
        :by_mouse => tab.click(tick)
        :other_photo => {
          row = 1 - row
          tab.press(if row == 1 { "j" } else { "k" })
        }
        :pause => wait(1s)
      }

      if flip is :by_key | :by_mouse { ticks[row] = not ticks[row] }
      expect tab.is_checked(tick) == ticks[row]
    }

    wait(10s)
    expect [photo_called("W").is_handed_in, photo_called("V").is_handed_in] == ticks
    expect tab.is_checked(tick) == ticks[row]
  })
}

test "if a tick can't be saved, the page says so and shows what is" with scenarios, test_tabs {
  play(() => {
    (_, tab) = (roomy_book(), desk())
    tab.set_network(:offline)
    for _ in 0..each(1, 3) { tab.press("i") }
    expect not tab.is_checked(tick)
    wait(1m)
    tab.set_network(:ok)
    wait(10s)
    expect tab.is_checked(tick) and photo_called("W").is_handed_in
    expect tab.has_text(css("#notices"), "The server can't be reached.")
  })
}
