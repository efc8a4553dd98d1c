// The order of the queue, which favors the photos that would bring in a missing student.
import ./book { Mention, Photo }
import ./guessing { Guess }

// The guesses for each name that's still unmatched, by its photo's code and its position.
pub type Guesses = Map<(Text, Int), List<Guess>>

// What placing a photo could do for the book. The lists have the ids of missing students.
pub data Prospect {
  code: Text,
  sent_at: Moment,
  brings_in: List<Text>,             // They're confirmed in it, or a name clearly points to them.
  might_bring_in: List<Text>,        // A name fits them, but fits someone else as well.
  only_chance_for: List<Text> = [],  // No other photo in the queue brings them in.
}

// A name that has been matched needs no guess.
spec fn best_guesses(code: Text, mention: Mention, guesses: Guesses) -> [Guess] {
  if mention.matched is not none { return [] }
  found = guesses.get((code, mention.position)) else return []
  found.filter(guess => guess.is_best)
}

spec fn clearly_means(code: Text, mention: Mention, guesses: Guesses, student_id: Str) -> Bool {
  best = best_guesses(code, mention, guesses)
  best.size == 1 and best[0].student_id == student_id
}

spec fn doubtfully_means(code: Text, mention: Mention, guesses: Guesses, student_id: Str) -> Bool {
  best = best_guesses(code, mention, guesses)
  best.size > 1 and best.any(guess => guess.student_id == student_id)
}

pub spec fn seems_to_show(photo: Photo, guesses: Guesses, student_id: Str) -> Bool {
  photo.mentions.any(it => it.matched == some(:student(student_id)))
    or photo.mentions.any(it => clearly_means(photo.code, it, guesses, student_id))
}

// The prospect is this photo's, and lists each missing student in it once, and nobody else.
pub spec fn describes(
  it: Prospect,
  photo: Photo,
  guesses: Guesses,
  counts: Map<Text, Int>,
) -> Bool {
  it.code == photo.code
    and it.sent_at == photo.offer.sent_at
    and it.brings_in.all_distinct(id => id)
    and it.might_bring_in.all_distinct(id => id)
    and every id: Text {
      (is_missing, is_clear) = (not counts.has(id), seems_to_show(photo, guesses, id))
      is_doubtful =
        photo.mentions.any(mention => doubtfully_means(photo.code, mention, guesses, id))
      it.brings_in.has(id) == (is_missing and is_clear)
        and it.might_bring_in.has(id) == (is_missing and is_doubtful and not is_clear)
    }
}

// The queue's whole order, as README.md gives it. That more missing students always come first is
// also claimed by `photos.list`, which doesn't go by this.
spec fn may_precede(first: Prospect, second: Prospect) -> Bool {
  if first.brings_in.size != second.brings_in.size {
    first.brings_in.size > second.brings_in.size
  } else if first.only_chance_for.size != second.only_chance_for.size {
    first.only_chance_for.size > second.only_chance_for.size
  } else if first.might_bring_in.size != second.might_bring_in.size {
    first.might_bring_in.size > second.might_bring_in.size
  } else {
    first.sent_at <= second.sent_at
  }
}

// Returns the photos that are waiting, with the most useful first.
pub fn of(photos: [Photo], guesses: Guesses, counts: Map<Text, Int>) -> List<Prospect> {
  claim every i in 1..result.size { may_precede(result[i - 1], result[i]) }

  // No family's offer is lost from the queue, or is in it twice.
  claim result.size == photos.count(photo => photo.review.place is :queue)
  claim is_permutation(
    result.map(it => it.code),
    photos.filter(photo => photo.review.place is :queue).map(photo => photo.code),
  )

  claim every it in result {
    any photo in photos {
      photo.review.place is :queue and describes(it, photo, guesses, counts)
    }
  }

  // The desk warns of these students before a waiting photo is dropped.
  claim every it in result {
    every id: Text {
      it.only_chance_for.has(id)
        == (it.brings_in.has(id) and result.count(other => other.brings_in.has(id)) == 1)
    }
  }

  waiting = photos.filter(photo => photo.review.place is :queue)
  prospects = waiting.map(photo => prospect(photo, guesses, counts))
  marked = with_only_chances(prospects)
  ordered = ranked(marked)
  prove every i, it in marked { describes(it, waiting[i], guesses, counts) }
  prove marked.map(it => it.code) == waiting.map(photo => photo.code)
  proof permutation_map(ordered, marked, it => it.code)
  prove every id: Text {
    ordered.count(it => it.brings_in.has(id)) == prospects.count(it => it.brings_in.has(id))
  } by {
    prove ordered.count(it => it.brings_in.has(id)) == marked.count(it => it.brings_in.has(id))
  }

  ordered
}

fn prospect(photo: Photo, guesses: Guesses, counts: Map<Text, Int>) -> Prospect {
  claim describes(result, photo, guesses, counts)
  claim every id in result.brings_in { not counts.has(id) }
  claim every id in photo.students() { counts.has(id) or result.brings_in.has(id) }

  (likely, unclear) = guessed_students(photo, guesses)
  var clear = photo.students()
  for id in likely { _ = clear.add(id) }
  prove every id: Text { clear.has(id) == seems_to_show(photo, guesses, id) }
  Prospect {
    code: photo.code,
    sent_at: photo.offer.sent_at,
    brings_in: clear.keys().filter(id => not counts.has(id)),
    might_bring_in: unclear.keys().filter(id => not counts.has(id) and not clear.has(id)),
  }
}

// Returns the students whom a name clearly points to, and those who tie with someone for a name.
pub fn guessed_students(photo: Photo, guesses: Guesses) -> (Set<Text>, Set<Text>) {
  claim every id: Text {
    result.0.has(id) == photo.mentions.any(it => clearly_means(photo.code, it, guesses, id))
      and result.1.has(id)
        == photo.mentions.any(it => doubtfully_means(photo.code, it, guesses, id))
  }

  var likely = Set<Text>(), unclear = Set<Text>()
  for done, mention in photo.mentions {
    invariant every id: Text {
      likely.has(id) == photo.mentions[..done].any(it => clearly_means(photo.code, it, guesses, id))
    }

    invariant every id: Text {
      unclear.has(id)
        == photo.mentions[..done].any(it => doubtfully_means(photo.code, it, guesses, id))
    }

    if mention.matched is not none { continue }
    found = guesses.get((photo.code, mention.position)) else continue
    best = found.filter(guess => guess.is_best)
    if best.size == 1 {
      _ = likely.add(best[0].student_id)
    } else {
      for guess in best { _ = unclear.add(guess.student_id) }
    }
  }

  (likely, unclear)
}

fn with_only_chances(prospects: [Prospect]) -> List<Prospect> {
  proved require every it in prospects { it.brings_in.all_distinct(id => id) }
  claim result.size == prospects.size
  claim every i, it in result {
    identical(it, Prospect { ..prospects[i], only_chance_for: it.only_chance_for })
  }

  claim every it in result {
    every id: Text {
      it.only_chance_for.has(id)
        == (it.brings_in.has(id) and prospects.count(other => other.brings_in.has(id)) == 1)
    }
  }

  chances = chances_by_student(prospects)
  prospects.map(it => Prospect {
    ..it,
    only_chance_for: it.brings_in.filter(id => chances.get(id) == 1),
  })
}

fn chances_by_student(prospects: [Prospect]) -> Map<Text, Int> {
  proved require every it in prospects { it.brings_in.all_distinct(id => id) }
  claim every id: Text {
    (result.get(id) else 0) == prospects.count(it => it.brings_in.has(id))
  }

  var chances = Map<Text, Int>()
  for done, it in prospects {
    invariant every id: Text {
      (chances.get(id) else 0) == prospects[..done].count(other => other.brings_in.has(id))
    }

    spec earlier = chances
    for at, student_id in it.brings_in {
      invariant every id: Text {
        (chances.get(id) else 0) == (earlier.get(id) else 0) + Int(it.brings_in[..at].has(id))
      }

      chances[student_id] = (chances.get(student_id) else 0) + 1
    }
  }

  chances
}

fn ranked(prospects: [Prospect]) -> List<Prospect> {
  claim is_permutation(result, prospects)
  claim every i in 1..result.size { may_precede(result[i - 1], result[i]) }

  prospects.sorted_by(
    it => (-it.brings_in.size, -it.only_chance_for.size, -it.might_bring_in.size, it.sent_at)
  )
}
