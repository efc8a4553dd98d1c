// The adviser's settings for the public form, and deleting what's no longer wanted.
import calls { Edit, Seen }
import server/backend { Staff }
import ./access
import ./families { Notice }
import ./rows { School }
import ./sample_data
import ./state { State }

export mutation update(staff: Staff, edit db: State, change: Edit<Notice>) -> Notice {
  access.check_adviser(staff)
  Notice { name, how_to_hand_in, is_open } = change.over(Notice(db.school))
  db.school = School { name, how_to_hand_in, is_open }
  Notice(db.school)
}

// How much there is to delete. `dropped` has the codes of the dropped photos.
pub data Contents { students: Int, spreads: Int, offers: Int, dropped: List<Text> }

export query contents(staff: Staff, db: State) -> Contents {
  access.check_adviser(staff)
  contents_of(db)
}

fn contents_of(db: State) -> Contents {
  dropped = db.reviews.all().keys().filter(code => db.reviews.get(code)?.place == some(:dropped))
  Contents {
    students: db.students.size(),
    spreads: db.spreads.size(),
    offers: db.offers.size(),
    dropped,
  }
}

// Deletes the dropped offers for good, as when they're junk or a family has asked.
export mutation delete_dropped(staff: Staff, edit db: State, seen: Seen<List<Text>>) {
  claim every code: Text, id: Text { db.shows(code, id) == old db.shows(code, id) }

  access.check_adviser(staff)
  dropped = contents_of(db).dropped
  seen.check_unchanged(dropped)
  prove every code in dropped { db.place_of(code) is :dropped }
  for code in dropped { delete_offer(edit db, code) }
}

// Empties the book, to be rid of the sample or to begin a new year. The staff's accounts stay.
export mutation start_over(staff: Staff, edit db: State, seen: Seen<Contents>) {
  claim if succeeds {
    every id: Text { not db.students.has(id) }
  }

  // The sample's words leave the public form, and all that the adviser has set stays.
  claim db.school.is_open == old db.school.is_open
  claim if succeeds {
    (db.school.name != old db.school.name) == (old db.school.name == sample_data.school_name)
      and (db.school.how_to_hand_in != old db.school.how_to_hand_in)
        == (old db.school.how_to_hand_in == sample_data.how_to_hand_in)
  }

  access.check_adviser(staff)
  seen.check_unchanged(contents_of(db))
  clear_sample_words(edit db.school)
  for code in db.offers.all().keys() { delete_offer(edit db, code) }
  ids = db.students.all().keys()
  for done, id in ids {
    invariant every other: Text { not db.students.has(other) or ids[done..].has(other) }

    db.students.remove(id)
  }

  for id in db.spreads.all().keys() {
    if db.photos_on(id) != 0 { panic("every photo has just been deleted") }
    db.spreads.remove(id)
  }
}

fn clear_sample_words(edit school: School) {
  usual = School {}
  if school.name == sample_data.school_name { school.name = usual.name }
  if school.how_to_hand_in == sample_data.how_to_hand_in {
    school.how_to_hand_in = usual.how_to_hand_in
  }
}

fn delete_offer(edit db: State, code: Text) {
  claim every other: Text, id: Text {
    db.shows(other, id) == (other != code and old db.shows(other, id))
  }

  keys = db.matches.all().under(code).keys()
  for done, key in keys {
    invariant every other: (Text, Int) {
      db.matches.row(other)
        == if keys[..done].has(other) { none } else { old db.matches.row(other) }
    }

    db.matches.remove(key)
  }

  db.reviews.remove(code)
  db.offers.remove(code)
}
