import test_tabs { css, open_tab }
import server/scenarios { anonymous, becomes_true, wait }
import ./account { as_adviser }
import ./example_books { small_book }
import ./families { NewOffer, new_offer, offered }
import ./main { play }
import ./photos { occasions_in }
import ./removing { remove_as_warned }

test "the adviser words the public form, and closes it on a family who has it open"
    with scenarios, test_tabs {
  play(() => {
    office = as_adviser().open_tab("/settings")
    office.type("School name", "Elm Street School")
    office.type("How to hand in a picture", "Bring it to room 12.")
    office.click("Save")

    family = open_tab("/", browser: "phone")
    expect family.is_visible("Elm Street School yearbook")
    expect family.has_text(css(".steps"), "Bring it to room 12.")
    family.type("What was the occasion?", "Field day")
    family.type("Who is in it?", "Bo")
    family.type("Your name", "Pat Lee")
    office.click("Take new offers")
    office.click("Save")
    family.click("Offer this photo")
    expect family.has_text(
      css("body"),
      "The yearbook has stopped taking photos, so this one wasn't sent.",
    )
    expect occasions_in(as_adviser(), :queue).is_empty()
    expect open_tab("/", browser: "laptop").is_visible("We've stopped taking photos")
  })
}

test "the adviser deletes the dropped offers, and then starts over" with scenarios, test_tabs {
  play(() => {
    (book, adviser) = (small_book(), as_adviser())
    remove_as_warned(adviser, :drop(book.choir))
    tab = adviser.open_tab("/settings")
    tab.click("Delete 1 dropped offer")
    tab.click("Delete")
    expect occasions_in(adviser, :dropped).is_empty()
    expect occasions_in(adviser, :placed) == ["Chess", "Relay"]

    tab.click("Empty the book")
    expect tab.is_visible("This deletes 4 students, 2 offers and 2 spreads. It can't be undone.")
    tab.click("Delete it all")
    expect adviser.send(Server.school.contents())
      == Contents { students: 0, spreads: 0, offers: 0, dropped: [] }
  })
}

test "starting over doesn't delete an offer that has come since the adviser looked" with scenarios {
  play(() => {
    seen = Seen.of(as_adviser().send(Server.school.contents()))
    _ = offered("Field day", "Bo")
    expect as_adviser().send(Server.school.start_over(seen)) fails e
      and e.code == "changed_elsewhere"
  })
}

test "a form that's full of junk is cleared with one question" with scenarios, test_tabs {
  set_time_limit(5m)
  play(() => {
    junk = Server.families.offer_photo(NewOffer { ..new_offer("Junk", "x"), sender: "zzjunk" })
    real = Server.families.offer_photo(new_offer("Field day", "Bo"))
    for number in 0..3_000 {
      _ = anonymous().send(if number % 300 == 0 { real } else { junk })
      if number % 100 == 99 { wait(70m) }
    }

    expect anonymous().send(real) fails e and e.message.contains("more offers than")
    tab = as_adviser().open_tab("/review")
    tab.type("Search offers", "zzjunk")
    tab.click("Pick all 2,990")
    tab.click("Drop 2,990 photos")
    expect tab.texts(css("dialog h2")) == ["Drop 2,990 photos?"]
    wait(1s)
    tab.click("Drop them")
    expect occasions_in(as_adviser(), :queue) == List.filled(10, Text("Field day"))

    tab.click("Settings")
    tab.click("Delete 2,990 dropped offers")
    tab.click("Delete")
    _ = anonymous().send(real)
  })
}
