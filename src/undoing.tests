// Undoing a move, which placing.stet and removing.stet share.
import calls { Seen }
import tasks
import server/scenarios { kill, start }
import ./account { as_adviser }
import ./families { offered }
import ./full_book { LetteredBook, layout, missing, roomy_book }
import ./main { play }
import ./matching { counts }
import ./people { invited }
import ./photos { OfferedPhoto, occasions_in }
import ./placing { Move }
import ./removing { Removal, remove_as_warned }
import ./roster

type Target = queue | sports | clubs | dropped

fn photo_called(occasion: Str) -> OfferedPhoto {
  as_adviser().send(Server.photos.list()).first_where(it => it.occasion == occasion) else never
}

// The adviser moves the photo from wherever it is, as the desk would.
fn LetteredBook.move(self, occasion: Str, to: Target) -> Move? {
  (adviser, photo) = (as_adviser(), photo_called(occasion))
  removal: Removal = match to {
    :sports => return adviser.send(Server.placing.place(photo.code, photo.spread?.id, @sports))
    :clubs => return adviser.send(Server.placing.place(photo.code, photo.spread?.id, @clubs))
    :queue if photo.pile is not :placed => return adviser.send(Server.placing.restore(photo.code))
    :queue => :take_back(photo.code)
    :dropped => :drop(photo.code)
  }

  adviser.send(
    Server.removing.remove(removal, Seen.of(adviser.send(Server.removing.warning(removal))))
  )
}

fn undo(move: Move?) {
  remove_as_warned(as_adviser(), :undo(move else panic("nothing was moved")))
}

fn fill_sports(book: LetteredBook) {
  for occasion in ["X", "Y"] {
    _ = as_adviser().send(Server.placing.place(offered(occasion, "Coach"), none, book.sports))
  }
}

test "each kind of move is undone once, and all that the staff see is as it was" with scenarios {
  play(() => {
    (book, adviser) = (roomy_book(), as_adviser())
    (from, to): (Target, Target) = each(
      (:queue, :clubs),
      (:queue, :dropped),
      (:sports, :clubs),
      (:sports, :queue),
      (:sports, :dropped),
      (:dropped, :queue),
    )

    _ = book.move("W", from)
    before = (adviser.send(Server.photos.list()), adviser.send(Server.roster.list()))
    move = book.move("W", to)
    undo(move)
    expect (adviser.send(Server.photos.list()), adviser.send(Server.roster.list())) == before
    expect undo(move) fails e and e.message.starts_with("It has been moved since")
  })
}

test "an undo's warning has who would leave the book or come into it, and has to be right"
    with scenarios {
  play(() => {
    (book, adviser) = (roomy_book(), as_adviser())
    placing: Removal = :undo(book.move("V", :clubs) else never)
    harmless = adviser.send(Server.removing.warning(placing))
    dropping: Removal = :undo(book.move("C", :dropped) else never)
    expect harmless.lost.is_empty()
    expect adviser.send(Server.removing.remove(placing, Seen.of(harmless))) fails e
      and e.code == "changed_elsewhere"
    expect adviser.send(Server.removing.warning(placing)).lost.map(it => it.name) == ["Cy Moreau"]
    expect layout() == "AB V W"

    remove_as_warned(adviser, placing)
    expect missing() == ["Cy", "Omar"]
    expect adviser.send(Server.removing.warning(dropping)).gained.map(it => it.name)
      == ["Cy Moreau"]
  })
}

type Detour = moved | taken_back | dropped | traded | swapped

test "a move isn't undone once someone has moved the photo, even if it has come back"
    with scenarios {
  play(() => {
    (book, other) = (roomy_book(), invited("flo").0)
    move = book.move("V", :clubs)
    (v, a) = (book.spot("V"), book.spot("A"))
    match each(Detour.all) {
      :moved => _ = book.move("V", :sports)
      :taken_back => _ = book.move("V", :queue)
      :dropped => _ = (book.move("V", :dropped), book.move("V", :queue))
      :traded => other.send(Server.placing.trade(v, a))
      :swapped => remove_as_warned(other, :swap(book.swap("W", "V")))
    }

    _ = book.move("V", :clubs)
    before = layout()
    expect undo(move) fails e and e.message == "It has been moved since, and is now on “Clubs”."
    expect layout() == before
  })
}

test "a move says where the photo really was, and is none if it had already been made"
    with scenarios {
  play(() => {
    (book, editor) = (roomy_book(), invited("ed").0)
    dropping: Removal = :drop(book.codes["A"])
    seen = Seen.of(editor.send(Server.removing.warning(dropping)))
    _ = book.move("A", :clubs)
    undo(editor.send(Server.removing.remove(dropping, seen)))
    expect layout() == "B AC VW"

    first = book.move("W", :dropped)
    expect book.move("W", :dropped) is none and book.move("V", :queue) is none
    undo(first)
    expect layout() == "B AC VW"
  })
}

test "a photo doesn't go back to a spread that's full or has been cut" with scenarios {
  play(() => {
    book = roomy_book()
    move = book.move("A", :clubs)
    fill_sports(book)
    expect undo(move) fails e
      and e.message == "The last slot on “Sports” has been taken, so this photo stays on “Clubs”."
    remove_as_warned(as_adviser(), :cut(book.sports))
    expect undo(move) fails e and e.message == "That spread has been cut."
    expect layout() == " AC BVWXY"
  })
}

test "the move of an earlier offer that had the same code isn't undone" with scenarios {
  play(() => {
    move = roomy_book().move("W", :dropped) else never
    expect undo(Move { ..move, sent_at: move.sent_at - 1h }) fails e
      and e.message == "That offer has been deleted."
    expect occasions_in(as_adviser(), :dropped) == ["W"]
  })
}

test "of an undo and a placing that reach for one photo or a last slot, just one works"
    with scenarios {
  play(() => {
    (book, editors, is_same_photo) =
      (roomy_book(), [invited("ed").0, invited("flo").0], each(true, false))
    removal: Removal = :undo(book.move("A", :queue) else never)
    _ = book.move("C", :sports)
    seen = Seen.of(editors[0].send(Server.removing.warning(removal)))
    (code, spread) = if is_same_photo {
      (book.codes["A"], book.clubs)
    } else {
      (book.codes["W"], book.sports)
    }

    replies = simulate(only: [], () => tasks.map_index(2, i => match i {
      0 => editors[0].post_call(Server.removing.remove(removal, seen))
      else => editors[1].post_call(Server.placing.place(code, none, spread))
    }))

    is_undone = replies[0].status() == 200
    expect is_undone != (replies[1].status() == 200)
    expect layout()
      == if is_undone { "ABC  VW" } else if is_same_photo { "BC A VW" } else { "BCW  AV" }
  })
}

test "a move that's sent again after a crash can still be undone" with scenarios {
  play(() => {
    (book, same_call) = (roomy_book(), as_adviser().with_header("idempotency-key", "k1"))
    moving = Server.placing.place(book.codes["A"], book.sports, book.clubs)
    _ = simulate(() => same_call.post_call(moving))
    kill()
    start([])
    undo(same_call.send(moving))
    expect layout() == "AB C VW" and counts(as_adviser()).map(it => it.1) == [2, 2, 1, 0]
  })
}
