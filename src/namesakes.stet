// Students who are alike, and so can only be told apart by the name that they go by.
import unicode
import ../share/words
import ./rows { Student }

// Students are alike if this is the same for both. Capitals don't matter, and accents do.
type Key = (Text, Text, Int)

fn key_of(student: Student) -> Key {
  (unicode.name_key(student.first), unicode.name_key(student.last), student.grade)
}

spec fn count_like(students: [Student], wanted: Key) -> Int {
  students.count(student => key_of(student) == wanted)
}

// A student's "Goes by" is shown beside their name if anyone else is like them.
pub spec fn shown_name(student: Student, roster: [Student]) -> Str {
  if count_like(roster, key_of(student)) > 1 {
    words.with_nickname(student.name(), student.goes_by)
  } else {
    student.name()
  }
}

// Returns the name that staff are shown for each student, by id.
pub fn shown_names(students: Map<Text, Student>) -> Map<Text, Text> {
  claim every id, student in students { result.get(id) == shown_name(student, students.values()) }

  counts = count_by_key(students.values())
  var names = Map<Text, Text>()
  for id, student in students {
    goes_by = if counts[key_of(student)] > 1 { student.goes_by } else { "" }
    names[id] = words.with_nickname(student.name(), goes_by)
  }

  names
}

fn count_by_key(students: [Student]) -> Map<Key, Int> {
  claim every wanted: Key { (result.get(wanted) else 0) == count_like(students, wanted) }

  var counts = Map<Key, Int>()
  for student in students { counts.get_or_insert(key_of(student), 0) += 1 }
  counts
}

// A class list's lines, in their order.
pub data Pairing { added: List<Student> = [], skipped: List<Student> = [] }

// Each student on the roster accounts for one line that's like them, which is skipped. A line whose
// "Goes by" agrees too has the first claim on a student, and then the earliest does.
pub fn pair(roster: [Student], lines: [Student]) -> Pairing {
  // With those who are added, each line has a student of its own, and no more are added than that
  // takes. So the same list would add nobody a second time.
  claim every wanted: Key {
    count_like(roster, wanted) + count_like(result.added, wanted)
      == max(count_like(roster, wanted), count_like(lines, wanted))
  }

  claim is_permutation(result.added + result.skipped, lines)

  // This has the "Goes by" of each student who isn't paired yet.
  var unpaired = Map<Key, List<Text>>()
  for done, student in roster {
    invariant every wanted: Key {
      spare(unpaired, wanted) == count_like(roster[..done], wanted)
    }

    unpaired.get_or_insert(key_of(student), []).push(unicode.name_key(student.goes_by))
  }

  var marked = List<(Student, Bool)>()
  for done, line in lines {
    invariant marked.map(it => it.0) == lines[..done]
    invariant every wanted: Key {
      spare(unpaired, wanted) + count_like(lines[..done], wanted)
        == count_like(roster, wanted) + count_unmarked(marked, wanted)
    }

    edit nicknames = unpaired.get_or_insert(key_of(line), [])
    found = nicknames.find(unicode.name_key(line.goes_by))
    if found is some(at) { _ = nicknames.swap_remove(at) }
    marked.push((line, found is not none))
  }

  var pairing = Pairing {}
  spec left = unpaired
  for done, (line, is_paired) in marked {
    invariant is_permutation(pairing.added + pairing.skipped, lines[..done])
    invariant every wanted: Key {
      excess = count_unmarked(marked[..done], wanted) - spare(left, wanted)
      spare(unpaired, wanted) == max(0, -excess)
        and count_like(pairing.added, wanted) == max(0, excess)
    }

    if is_paired or unpaired.get_or_insert(key_of(line), []).pop() is not none {
      pairing.skipped.push(line)
    } else {
      pairing.added.push(line)
    }
  }

  pairing
}

spec fn spare(unpaired: Map<Key, List<Text>>, wanted: Key) -> Int {
  unpaired.get(wanted)?.size else 0
}

spec fn count_unmarked(marked: [(Student, Bool)], wanted: Key) -> Int {
  marked.count(it => key_of(it.0) == wanted and not it.1)
}
