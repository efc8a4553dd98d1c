// The offers as the staff see them, with their matches, guesses and places.
part proofs/photos

import server/backend { Staff }
import ./access
import ./book { Mention, Photo }
import ./guessing { Reason }
import ./queue { Prospect }
import ./roles { Role }
import ./rows { Place }
import ./state { State }
import ./survey { Survey }

pub type Pile = queue | placed | dropped

// `count` is how many placed photos they're in.
pub data StudentTag { key id: Text, name: Text, grade: Int, count: Int }
pub data Suggestion { student: StudentTag, reason: Reason, is_best: Bool }
pub type Identity = open(List<Suggestion>) | student(StudentTag) | not_a_student

// `typed` is none for a student whom the staff added.
pub data Name { key position: Int, typed: Text?, identity: Identity }
pub data SpreadTag { id: Text, title: Text, page: Int }

pub data OfferedPhoto {
  key code: Text,
  occasion: Text,
  sender: Text,
  contact: Text,
  sent_at: Moment,
  pile: Pile,
  spread: SpreadTag?,
  is_handed_in: Bool,
  names: List<Name>,
  prospect: Prospect?,  // Only a photo in the queue has one.
}

spec fn is_listed_at(it: OfferedPhoto, place: Place) -> Bool {
  match place {
    :queue => it.pile is :queue and it.spread is none
    :spread(id) => it.pile is :placed and it.spread?.id == id
    :dropped => it.pile is :dropped and it.spread is none
  }
}

spec fn is_from(it: OfferedPhoto, photos: [Photo]) -> Bool {
  photos.any(photo => photo.code == it.code and is_listed_at(it, photo.review.place))
}

// Whatever the guesses are, a photo gets credit only for missing students, once each, and for all
// of those who are confirmed in it.
spec fn is_fair(prospect: Prospect, db: State, code: Text) -> Bool {
  prospect.brings_in.all_distinct(id => id) and every id: Text {
    if db.is_in_book(id) {
      not prospect.brings_in.has(id)
    } else {
      prospect.brings_in.has(id) or not db.is_confirmed(code, id)
    }
  }
}

// A photo that isn't waiting comes after all of those that are.
spec fn gain(it: OfferedPhoto) -> Int {
  if it.prospect is some(found) { found.brings_in.size } else { -1 }
}

// Returns the queue in its order, and then the other photos by page.
export query list(staff: Staff, db: State) -> List<OfferedPhoto> {
  claim succeeds or staff.role < Role.editor.rank()
  claim if succeeds { is_permutation(result.map(it => it.code), db.codes()) }
  claim if succeeds {
    every it in result { is_listed_at(it, db.place_of(it.code)) }
  }

  claim if succeeds {
    every it in result {
      if it.prospect is some(prospect) {
        it.pile is :queue and is_fair(prospect, db, it.code)
      } else {
        it.pile is not :queue
      }
    }
  }

  claim if succeeds {
    every i in 1..result.size { gain(result[i - 1]) >= gain(result[i]) }
  }

  // It begins with the very queue that `queue.of` makes its claims about.
  claim if succeeds {
    every i, it in Survey(access.book(db, staff)).queue {
      i < result.size and result[i].code == it.code and result[i].prospect == some(it)
    }
  }

  survey = Survey(access.book(db, staff))
  (waiting, decided) = (waiting_photos(survey), decided_photos(survey))
  proof queue_is_fair(survey, db)
  proof piles_hold_all(survey.book.photos, waiting.map(it => it.code), decided.map(it => it.code))
  prove (waiting + decided).map(it => it.code)
    == waiting.map(it => it.code) + decided.map(it => it.code)
  prove every it in waiting { is_listed_at(it, db.place_of(it.code)) }
  prove every it in decided {
    is_listed_at(it, db.place_of(it.code)) and it.prospect is none
  }

  waiting + decided
}

fn waiting_photos(survey: Survey) -> List<OfferedPhoto> {
  claim result.map(it => it.code) == survey.queue.map(it => it.code)
  claim every i, it in result {
    it.code == survey.queue[i].code
      and it.prospect == some(survey.queue[i])
      and is_from(it, survey.book.photos)
  }

  by_code = Map.of(survey.book.photos, photo => (photo.code, photo))
  survey.queue.map(prospect => shown(survey, by_code[prospect.code], prospect))
}

fn decided_photos(survey: Survey) -> List<OfferedPhoto> {
  claim is_permutation(
    result.map(it => it.code),
    survey.book.photos.filter(photo => photo.review.place is not :queue).map(photo => photo.code),
  )

  claim every it in result {
    it.prospect is none and it.pile is not :queue and is_from(it, survey.book.photos)
  }

  photos = survey.book.photos.filter(photo => photo.review.place is not :queue)
  decided = photos.map(photo => shown(survey, photo, none))
  prove decided.map(it => it.code) == photos.map(photo => photo.code)
  decided.sorted_by(photo => (photo.spread?.page else 0, photo.sent_at))
}

fn shown(survey: Survey, photo: Photo, prospect: Prospect?) -> OfferedPhoto {
  claim result.code == photo.code and result.prospect == prospect
  claim is_listed_at(result, photo.review.place)

  (pile, spread): (Pile, SpreadTag?) = match photo.review.place {
    :queue => (:queue, none)
    :spread(id) => (:placed, spread_tag(survey, id))
    :dropped => (:dropped, none)
  }

  OfferedPhoto {
    code: photo.code,
    occasion: photo.offer.occasion,
    sender: photo.offer.sender,
    contact: photo.offer.contact,
    sent_at: photo.offer.sent_at,
    pile,
    spread,
    is_handed_in: photo.review.is_handed_in,
    names: photo.mentions.map(it => Name {
      position: it.position,
      typed: it.typed,
      identity: identity(survey, photo.code, it),
    }),
    prospect,
  }
}

fn identity(survey: Survey, code: Str, mention: Mention) -> Identity {
  match mention.matched {
    some(:student(id)) => :student(student_tag(survey, id))
    some(:not_a_student) => :not_a_student
    none => :open(suggestions(survey, code, mention.position))
  }
}

fn suggestions(survey: Survey, code: Str, position: Int) -> List<Suggestion> {
  (survey.guesses.get((code, position)) else []).map(guess => Suggestion {
    student: student_tag(survey, guess.student_id),
    reason: guess.reason,
    is_best: guess.is_best,
  })
}

fn student_tag(survey: Survey, id: Str) -> StudentTag {
  student = survey.book.students[id]
  StudentTag { id, name: survey.names[id], grade: student.grade, count: survey.count(id) }
}

pub fn spread_tag(survey: Survey, id: Str) -> SpreadTag {
  spread = survey.book.spreads[id]
  SpreadTag { id, title: spread.title, page: spread.page }
}
