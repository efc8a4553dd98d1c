import calls { Edit }
import test_tabs { BrowserTab, css, open_tab }
import server/scenarios { anonymous, kill, start, wait }
import ./account { as_adviser, sign_in_by_form }
import ./example_books { roomy_book }
import ./main { play }
import ./photos
import ./school

pub fn new_offer(occasion: Occasion, names: TypedNames) -> NewOffer {
  NewOffer { occasion, names, sender: "Pat Lee", contact: "555-0100" }
}

// Offers a photo as a visitor, and returns its code.
pub fn offered(occasion: Occasion, names: TypedNames) -> Text {
  anonymous().send(Server.families.offer_photo(new_offer(occasion, names)))
}

test "a family offers two photos, and gets a code for each" with scenarios, test_tabs {
  play(() => {
    tab = open_tab("/")
    for occasion in ["Field day", "The bake sale"] {
      tab.type("What was the occasion?", occasion)
      tab.type("Who is in it?", "Liz, Mo and Bo")
      tab.type("Your name", "Pat Lee")
      expect tab.texts(css(".chip")) == ["Liz", "Mo", "Bo"]
      tab.click("Offer this photo")
      expect tab.is_visible("Hand in “{occasion}” with this code.")
      expect tab.value("Who is in it?") == "" and tab.count(css(".chip")) == 0
    }

    codes = tab.texts(css(".receipt-code"))
    expect codes.size == 2 and codes[0] != codes[1] and codes[0].size == 6
  })
}

test "a mistake is explained, and what was typed stays" with scenarios, test_tabs {
  play(() => {
    tab = open_tab("/")
    tab.type("What was the occasion?", "Field day")
    tab.type("Who is in it?", " , ")
    tab.click("Offer this photo")
    expect tab.is_visible("Type from 1 to 40 names, with a comma or a new line after each.")
    expect tab.is_visible("Enter a name of up to 100 characters.")
    expect tab.value("What was the occasion?") == "Field day"
  })
}

expect TypedNames.of(" , \n") is none
expect TypedNames.of("Bo,".repeat(40)) is not none and TypedNames.of("Bo,".repeat(41)) is none
expect TypedNames.of("é".repeat(60)) is not none and TypedNames.of("é".repeat(61)) is none

const wrong_number = "Type from 1 to 40 names, with a comma or a new line after each."
const too_long = "A name can have 60 characters at most. Shorten each one that's marked below."

test "a name that's too long is marked and explained, whoever it is" with scenarios, test_tabs {
  play(() => {
    (_, tab, who) = (roomy_book(), open_tab("/"), each("Omar Haddad", "Zed Nobody"))
    long = "{who} in the blue shirt standing next to the tall teacher on the left"
    fields = [
      ("What was the occasion?", "Field day"),
      ("Who is in it?", "Ana Tanaka, {long}"),
      ("Your name", "Pat Lee"),
      ("Email or phone (optional)", "555-0100"),
    ]

    for (label, text) in fields { tab.type(label, text) }
    tab.click("Offer this photo")
    expect tab.texts(css(".field-error")) == [too_long]
    expect tab.texts(css(".chip")) == ["Ana Tanaka", "{long} (over 60 characters)"]
    for (label, text) in fields { expect tab.value(label) == text }
    expect as_adviser().send(Server.photos.list()).size == 5

    tab.type("Who is in it?", "Ana Tanaka, {who}")
    wait(1s)
    tab.click("Offer this photo")
    expect as_adviser().send(Server.photos.list()).size == 6
  })
}

const too_much = "That's more text than the form can take. Take out any extra spaces or lines, and keep to 40 names of up to 60 characters."

// Offers `short` names of two letters and then one of each length, with `spaces` after them.
fn expect_true_answer(short: Size, lengths: [Size], spaces: Size) {
  (tab, long) = (open_tab("/"), lengths.map(length => "é".repeat(length)))
  typed = "{"Bo,".repeat(short)}{long.join("\n")}{" ".repeat(spaces)}"
  tab.type("What was the occasion?", "Field day")
  tab.paste("Who is in it?", typed)
  tab.type("Your name", "Pat Lee")
  over = long.filter(name => name.char_count() > 60)
  expect tab.texts(css(".chip.too-long")) == over.map(name => "{name} (over 60 characters)")
  tab.click("Offer this photo")

  count = short + lengths.count(length => length > 0)
  faults = [
    (too_much, typed.size > 10_000),
    (too_long, not over.is_empty()),
    (wrong_number, not (1 <= count <= 40)),
  ]

  reasons = faults.filter(it => it.1).map(it => Text(it.0))
  expect tab.texts(css(".field-error")) == reasons[..min(1, reasons.size)]
  expect as_adviser().send(Server.photos.list()).size == Int(reasons.is_empty())
}

type Few = Int where 0 <= it <= 45
type Length = Int where 0 <= it <= 70
type Lengths = List<Length> where it.size <= 3

test "whatever names are typed, they're taken or the reason that's given is true" (
  short: Few,
  lengths: Lengths,
  is_padded: Bool,
) with scenarios, test_tabs {
  set_time_limit(2m)
  play(
    () => expect_true_answer(short, lengths.map(it => Size(it)), if is_padded { 10_000 } else { 0 })
  )
}

test "each limit on the names has its own reason, from just past its edge"
    with scenarios, test_tabs {
  play(() => {
    (short, length, spaces): (Size, Size, Size) = each(
      (0, 60, 0),
      (0, 61, 0),
      (40, 0, 0),
      (41, 0, 0),
      (41, 61, 0),
      (1, 0, 9_997),
      (1, 0, 9_998),
    )

    expect_true_answer(short, [length], spaces)
  })
}

test "one address can send 100 offers in an hour" with scenarios {
  play(() => {
    offering = Server.families.offer_photo(new_offer("Field day", "Bo"))
    for _ in 0..100 { _ = anonymous().send(offering) }
    expect anonymous().send(offering) fails e and e.message.contains("try again in an hour")
    wait(70m)
    _ = anonymous().send(offering)
  })
}

test "a full book takes no more offers" {
  check_taking_offers(School {}, 2_999)
  expect check_taking_offers(School {}, 3_000) fails e and e.message.contains("more offers than")
}

test "an offer is saved once whatever the network does, and outlasts a restart"
    with scenarios, test_tabs {
  play(() => {
    tab = open_tab("/")
    tab.type("What was the occasion?", "Field day")
    tab.type("Who is in it?", "Bo")
    tab.type("Your name", "Pat Lee")
    tab.set_network(each(:lost_request(1), :lost_reply(1), :repeat(5s)))
    tab.click("Offer this photo")
    wait(45s)
    kill()
    start([])
    saved = as_adviser().send(Server.photos.list())
    expect saved.map(photo => photo.code) == tab.texts(css(".receipt-code")) and saved.size == 1
  })
}

// ## Receipts

fn offer_by_form(tab: BrowserTab, occasion: Str) {
  wait(1s)
  tab.type("What was the occasion?", occasion)
  tab.type("Who is in it?", "Bo Li")
  tab.type("Your name", "Pat Lee")
  tab.click("Offer this photo")
}

fn set_open(is_open: Bool) {
  notice = anonymous().send(Server.families.notice())
  _ = as_adviser().send(Server.school.update(Edit.of(notice, Notice { ..notice, is_open })))
}

// Returns each receipt's code and its line about the occasion, oldest first.
fn receipts(tab: BrowserTab) -> List<Text> {
  (codes, lines) = (tab.texts(css(".receipt-code")), tab.texts(css(".receipt h2 + p")))
  List.filled_by(codes.size, i => "{codes[i]}: {lines[i]}").reversed()
}

// Returns the receipts that the saved offers should have.
fn receipts_due() -> List<Text> {
  saved = as_adviser().send(Server.photos.list())
  saved.map(photo => "{photo.code}: Hand in “{photo.occasion}” with this code.")
}

test "a tab keeps its receipts through a reload, until they're cleared" with scenarios, test_tabs {
  play(() => {
    tab = open_tab("/")
    for occasion in ["Field day", "The bake sale"] { offer_by_form(tab, occasion) }
    tab.reload()
    expect receipts(tab) == receipts_due() and receipts(tab).size == 2

    set_open(false)
    tab.reload()
    expect receipts(tab) == receipts_due() and tab.is_visible("We've stopped taking photos")
    expect receipts(open_tab("/", browser: each("tab", "phone"))).is_empty()

    tab.click("Clear these codes")
    expect receipts(tab).is_empty()
    tab.reload()
    expect receipts(tab).is_empty()
  })
}

type Upset = reload | follow_a_link | sign_in_and_out | close_the_form | restart | fill_storage

test "whatever happens to a tab, it shows the code of each offer that it sent"
    with scenarios, test_tabs {
  set_time_limit(2m)
  play(() => {
    (tab, upset) = (open_tab("/"), each(Upset.all))
    offer_by_form(tab, "Field day")
    match upset {
      :reload => tab.reload()
      :follow_a_link => {
        tab.click("Yearbook staff")
        tab.back()
      }
      :sign_in_and_out => {
        tab.visit("/account")
        sign_in_by_form(tab, "admin", "a-password")
        tab.click("Account menu")
        tab.click("Sign out")
      }
      :restart => {
        kill()
        start([])
        tab.reload()
      }
      :fill_storage => tab.set_storage_full(true)
      :close_the_form => tab.set_network(:lost_reply(1))
    }

    offer_by_form(tab, "The bake sale")

    // The form closes after the offer is saved, and before the page has heard so.
    if upset is :close_the_form { set_open(false) }
    wait(45s)
    expect receipts(tab) == receipts_due() and receipts(tab).size == 2
  })
}
