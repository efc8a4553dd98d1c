// Loads the invented school, for an adviser who wants to try the app.
import calls
import server/backend { Staff, Tx }
import server/private_rows { Private }
import ../share/typed_names
import ./access
import ./book { Book }
import ./class_list
import ./families
import ./guessing { Guesser }
import ./rows { Offer, Review, School, Spread }
import ./sample_data
import ./state { Matches, Offers, State, yearbook_staff }

export mutation load(staff: Staff, edit db: State, edit tx: Tx) {
  access.check_adviser(staff)
  if db.students.size() > 0 or db.spreads.size() > 0 {
    fail calls.invalid("The sample can only be loaded while there are no students or spreads.")
  }

  if db.school == School {} {
    db.school = School { name: sample_data.school_name, how_to_hand_in: sample_data.how_to_hand_in }
  }

  for student in class_list.read(sample_data.roster) {
    db.students.insert(tx.new_id(), Private(yearbook_staff, student))
  }

  offers = add_offers(edit db.offers, tx.now)
  confirm_placed_names(edit db.matches, access.book(db, staff), offers)
  add_spreads(edit db, edit tx)
  for number, (code, page) in offers {
    review = Review { ..access.review(db, staff, code), is_handed_in: number % 4 != 3 }
    if page is some(on_page) {
      place(edit db, code, review, on_page)
    } else {
      db.reviews.put(code, review)
    }
  }
}

// Returns each photo's code, and its page if it's to be placed.
fn add_offers(edit offers: Offers, now: Moment) -> List<(Text, Int?)> {
  var added = List<(Text, Int?)>()
  for number, (page, occasion, sender, names) in sample_data.placed {
    added.push((add_offer(edit offers, occasion, sender, names, now - 720h + 23h * number), page))
  }

  for number, (occasion, sender, names) in sample_data.waiting {
    added.push((add_offer(edit offers, occasion, sender, names, now - 300h + 11h * number), none))
  }

  added
}

spec fn only_adds(before: Matches, after: Matches) -> Bool {
  every key: (Text, Int) { before.row(key) is none or after.row(key) == before.row(key) }
}

fn confirm_placed_names(edit matches: Matches, book: Book, offers: [(Text, Int?)]) {
  claim only_adds(old matches, matches)

  var guesser = Guesser(book)
  for photo in book.photos {
    invariant only_adds(old matches, matches)

    if not offers.any(((code, page)) => code == photo.code and page is not none) { continue }
    for position, name in photo.offer.names {
      matches.insert((photo.code, position), :student(guesser.guesses(name)[0].student_id))
    }
  }
}

fn add_spreads(edit db: State, edit tx: Tx) {
  for (title, page, slots) in sample_data.spreads {
    id = tx.new_id()
    if db.spreads.has(id) or db.photos_on(id) != 0 { panic("that id is new") }
    db.spreads.put(id, Spread { title, page, slots })
  }
}

fn place(edit db: State, code: Str, review: Review, page: Int) {
  (id, _) = db.spreads.find(it => it.page, page) else panic("that spread has been added")
  spread = db.spreads.get(id) else panic("it has just been found")
  if db.photos_on(id) >= spread.slots { panic("the sample's photos fit its spreads") }
  db.reviews.put(code, review.moved_to(:spread(id)))
}

fn add_offer(edit offers: Offers, occasion: Str, sender: Str, names: Str, sent_at: Moment) -> Text {
  contact = "{sender.cut(' ').0.lower_ascii()}@example.com"
  families.add_offer(edit offers, Offer {
    occasion,
    names: typed_names.split(names),
    sender,
    contact,
    sent_at,
  })
}
