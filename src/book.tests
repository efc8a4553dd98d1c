// Builds small books for the tests of the plain rules. A student's id is their full name.
import ./class_list
import ./rows { Place }

pub fn book_of(roster: Str, photos: [Photo]) -> Book {
  students = Map.of(class_list.read(roster), student => (student.name(), copy student))
  Book { students, spreads: Map(), photos }
}

// A name is written "Liz" if it's unmatched, or else "Liz=Elizabeth Park" or "Coach=nobody".
pub fn photo_of(code: Str, place: Place, names: [Str], minute: Int = 0) -> Photo {
  var mentions = List<Mention>()
  for position, name in names {
    (typed, id) = name.cut('=')
    matched: Match? = match id {
      none => none
      some("nobody") => :not_a_student
      some(student_id) => :student(student_id)
    }

    mentions.push(Mention { position, typed, matched })
  }

  sent_at = Moment.epoch() + 1m * minute
  offer = Offer { occasion: "Field day", names: [], sender: "Pat", contact: "", sent_at }
  Photo { code, offer, review: Review { place }, mentions }
}
