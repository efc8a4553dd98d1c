// The offers as the staff see them, with their matches, guesses and places.
import server/backend { Staff }
import ./access
import ./book { Mention, Photo }
import ./guessing { Reason }
import ./queue { Prospect }
import ./state { State }
import ./survey { Survey }

pub type Pile = queue | placed | dropped

// `count` is how many placed photos they're in.
pub data StudentTag { key id: Text, name: Text, grade: Int, count: Int }
pub data Suggestion { student: StudentTag, reason: Reason, is_best: Bool }
pub type Identity = open(List<Suggestion>) | student(StudentTag) | not_a_student

// `typed` is none for a student whom the staff added.
pub data Name { key position: Int, typed: Text?, identity: Identity }
pub data SpreadTag { id: Text, title: Text, page: Int }

pub data OfferedPhoto {
  key code: Text,
  occasion: Text,
  sender: Text,
  contact: Text,
  sent_at: Moment,
  pile: Pile,
  spread: SpreadTag?,
  is_handed_in: Bool,
  names: List<Name>,
  prospect: Prospect?,  // Only a photo in the queue has one.
}

// Returns the queue in its order, and then the other photos by page.
export query list(staff: Staff, db: State) -> List<OfferedPhoto> {
  survey = Survey(access.book(db, staff))
  by_code = Map.of(survey.book.photos, photo => (photo.code, photo))
  waiting = survey.queue.map(prospect => shown(survey, by_code[prospect.code], prospect))
  decided = survey.book.photos
    .filter(photo => photo.review.place is not :queue)
    .map(photo => shown(survey, photo, none))
  waiting + decided.sorted_by(photo => (photo.spread?.page else 0, photo.sent_at))
}

fn shown(survey: Survey, photo: Photo, prospect: Prospect?) -> OfferedPhoto {
  (pile, spread): (Pile, SpreadTag?) = match photo.review.place {
    :queue => (:queue, none)
    :spread(id) => (:placed, spread_tag(survey, id))
    :dropped => (:dropped, none)
  }

  OfferedPhoto {
    code: photo.code,
    occasion: photo.offer.occasion,
    sender: photo.offer.sender,
    contact: photo.offer.contact,
    sent_at: photo.offer.sent_at,
    pile,
    spread,
    is_handed_in: photo.review.is_handed_in,
    names: photo.mentions.map(it => Name {
      position: it.position,
      typed: it.typed,
      identity: identity(survey, it),
    }),
    prospect,
  }
}

fn identity(survey: Survey, mention: Mention) -> Identity {
  match mention.matched {
    some(:student(id)) => :student(student_tag(survey, id))
    some(:not_a_student) => :not_a_student
    none => :open(suggestions(survey, mention.typed else ""))
  }
}

fn suggestions(survey: Survey, typed: Str) -> List<Suggestion> {
  (survey.guesses.get(typed) else []).map(guess => Suggestion {
    student: student_tag(survey, guess.student_id),
    reason: guess.reason,
    is_best: guess.is_best,
  })
}

fn student_tag(survey: Survey, id: Str) -> StudentTag {
  student = survey.book.students[id]
  StudentTag { id, name: student.name(), grade: student.grade, count: survey.count(id) }
}

fn spread_tag(survey: Survey, id: Str) -> SpreadTag {
  spread = survey.book.spreads[id]
  SpreadTag { id, title: spread.title, page: spread.page }
}
