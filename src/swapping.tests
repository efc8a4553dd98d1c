import calls { Seen }
import server/scenarios { TestClient, anonymous }
import ./account { as_adviser }
import ./full_book { FullBook, full_book, layout, missing }
import ./main { play }
import ./people { invited }
import ./photos { OfferedPhoto }
import ./removing { remove_as_warned }
import ./sample { with_sample }
import ./matching
import ./spreads

// Returns each choice in a few words, as in "C 0 Dara Okafor" or "A trade".
fn FullBook.list_for(self, occasion: Str) -> List<Text> {
  from: Text? = if occasion is "W" | "X" | "Y" { none } else { @spread_of(occasion) }
  as_adviser().send(Server.swapping.choices(@codes[occasion], from)).map(it => match it.effect {
    :swap(balance, lost) => Text("{it.photo.occasion} {balance} {lost.join(", ")}".trim())
    :trade => "{it.photo.occasion} trade"
  })
}

// Returns the gains, the losses and the unconfirmed, with a bar between them.
fn FullBook.asked(self, incoming: Str, outgoing: Str) -> Text {
  asked = as_adviser().send(Server.swapping.question(@swap(incoming, outgoing)))
  groups = [asked.warning.gained, asked.warning.lost, asked.unconfirmed]
  groups.map(group => group.map(student => student.name).join(", ")).join("|")
}

test "a guess counts toward a balance, but is never a gain or a loss" with scenarios {
  play(() => {
    book = full_book()
    expect book.list_for("D")
      == ["Y 1 Eli Petrov", "W 0 Eli Petrov", "X 0 Eli Petrov", "A trade", "B trade"]
    expect book.asked("Y", "D") == "|Eli Petrov|Eli Petrov, Omar Haddad"

    book.confirm_y()
    expect book.list_for("D")[0] == "Y 1" and book.asked("Y", "D") == "Omar Haddad||"
    remove_as_warned(as_adviser(), :swap(book.swap("Y", "D")))
    expect missing() == ["Pia"]
  })
}

test "a guess in the outgoing photo lowers the balance, and is named as unconfirmed"
    with scenarios {
  play(() => {
    book = full_book(also_in_a: "Pia Lindqvist")
    expect book.list_for("W") == ["B 1", "A 0", "C 0 Dara Okafor", "D 0 Eli Petrov"]
    expect book.asked("W", "A") == "Omar Haddad||Pia Lindqvist"
  })
}

test "a tie goes to taking out a picture that hasn't come, or putting in one that has"
    with scenarios {
  play(() => {
    book = full_book()
    for it in ["D", "W"] {
      as_adviser().send(Server.placing.set_handed_in(book.codes[it], false))
    }

    expect book.list_for("W").map(it => Text(it[..1])).join("") == "ABDC"
    expect book.list_for("D").map(it => Text(it[..1])).join("") == "YXWAB"
  })
}

test "a dropped photo is in no list, and has none of its own" with scenarios {
  play(() => {
    book = full_book()
    remove_as_warned(as_adviser(), :drop(book.codes["X"]))
    expect book.list_for("D") == ["Y 1 Eli Petrov", "W 0 Eli Petrov", "A trade", "B trade"]
    refusal = "Someone else has just moved “X”. It's with the dropped photos."
    expect book.list_for("X") fails e and e.message == refusal
    expect book.asked("X", "D") fails e and e.message == refusal
  })
}

test "a visitor can't read a list, swap or trade" with scenarios {
  play(() => {
    (book, visitor) = (full_book(), anonymous())
    swap = book.swap("W", "C")
    seen = Seen.of(invited("ed").0.send(Server.swapping.question(swap)).warning)
    replies = [
      visitor.post_call(Server.swapping.choices(book.codes["W"], none)),
      visitor.post_call(Server.swapping.question(swap)),
      visitor.post_call(Server.removing.remove(:swap(swap), seen)),
      visitor.post_call(Server.placing.trade(book.spot("A"), book.spot("D"))),
    ]

    expect replies.all(reply => reply.status() == 401 and not reply.contains("Dara"))
    expect layout() == "AB CD WXY"
  })
}

fn waiting(staff: TestClient) -> List<OfferedPhoto> {
  staff.send(Server.photos.list()).filter(photo => photo.pile is :queue)
}

fn confirm_clear_guesses(staff: TestClient, photo: OfferedPhoto) {
  for name in photo.names {
    :open(suggestions) = name.identity else continue
    [clear] = suggestions.filter(it => it.is_best) else continue
    staff.send(Server.matching.confirm(photo.code, name.position, clear.student.id))
  }
}

// Returns false if no waiting photo's list begins with a balance above 0.
fn make_best_swap(staff: TestClient) -> Bool {
  for photo in waiting(staff) {
    :swap(balance, _) = staff.send(Server.swapping.choices(photo.code, none))[0].effect else never
    if balance <= 0 { continue }
    confirm_clear_guesses(staff, photo)
    first = staff.send(Server.swapping.choices(photo.code, none))[0].photo
    spread = first.spread else never
    remove_as_warned(staff, :swap(Swap {
      incoming: photo.code,
      outgoing: first.code,
      spread_id: spread.id,
    }))

    return true
  }

  false
}

test "four swaps bring 4 of the 9 who are missing into the full sample" with scenarios {
  set_time_limit(2m)
  play(() => {
    adviser = with_sample()
    for spread in adviser.send(Server.spreads.list()) {
      for _ in spread.filled..spread.plan.slots {
        top = waiting(adviser)[0]
        confirm_clear_guesses(adviser, top)
        adviser.send(Server.placing.place(top.code, none, spread.id))
      }
    }

    expect missing().size == 9
    for _ in 0..4 { expect make_best_swap(adviser) }
    expect not make_best_swap(adviser) and missing().size == 5
    spreads = adviser.send(Server.spreads.list())
    expect spreads.all(it => it.filled == it.plan.slots) and spreads.sum(it => it.filled) == 26
  })
}
