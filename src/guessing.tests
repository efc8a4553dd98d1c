import ./book { book_of, photo_of }

const roster = """
  Elizabeth, Park, 7
  Daniel, Park, 6
  Maya, Chen, 6
  Maya, Rodríguez, 8
  Wei, Zhang, 8, Vivian
  Caitlin, O'Neil, 7
  Jordan, Diaz-Reed, 7
  Tess, Jordan, 6
  Samuel, Ito, 6
  Samantha, Wu, 8
  """

fn guessed(typed: Str) -> List<Guess> {
  earlier = photo_of("A", :queue, ["Bubba=Daniel Park", "Maya=Maya Chen"])
  var guesser = Guesser(book_of(roster, [earlier]))
  guesser.guesses(typed)
}

fn best(typed: Str) -> List<(Text, Reason)> {
  guessed(typed).filter(it => it.is_best).map(it => (it.student_id, it.reason))
}

expect best("elizabeth PARK") == [("Elizabeth Park", :same)]
expect best("Liz Park") == [("Elizabeth Park", :nickname)]
expect best("my daughter Lizzie (left)") == [("Elizabeth Park", :nickname)]
expect best("Dan P.") == [("Daniel Park", :nickname)]
expect best("Vivian Zhang") == [("Wei Zhang", :same)]
expect best("Kaitlyn Oneill") == [("Caitlin O'Neil", :spelling)]
expect best("Maya R") == [("Maya Rodríguez", :same)]
expect best("Maya Rodriquez") == [("Maya Rodríguez", :spelling)]
expect best("Jordan") == [("Jordan Diaz-Reed", :same)]
expect best("Jordan Reed") == [("Jordan Diaz-Reed", :same)]
expect best("bubba") == [("Daniel Park", :matched_before)]

test "a name that fits two students equally is a tie, even if it has been matched before" {
  expect best("Maya") == [("Maya Chen", :same), ("Maya Rodríguez", :same)]
  expect best("Sam") == [("Samuel Ito", :nickname), ("Samantha Wu", :nickname)]
}

test "a shared last name is offered, but is never the best guess" {
  expect guessed("Coach Park").map(it => it.student_id) == ["Elizabeth Park", "Daniel Park"]
  expect best(each("Coach Park", "Maya Smith", "Maya M")).is_empty()
  expect guessed(each("Grandma", "?", "M")).is_empty()
}

test "no text that a family can type breaks the guessing" (typed: Text) {
  expect guessed(typed).size <= 10
}

test "a student called Son isn't taken for another student" {
  var guesser = Guesser(book_of("Son, Tran, 7\nTran, Le, 7", []))
  (typed, meant) = each(
    ("Son Tran", "Son Tran"),
    ("Son Trann on the left", "Son Tran"),
    ("my son Tran", "Tran Le"),
  )
  expect guesser.guesses(typed).filter(it => it.is_best).map(it => it.student_id) == [meant]
}

test "a full name from the roster points only to students who have all of its words" (
  drawn: List<(u8, u8)>,
) {
  firsts = filler.keys() + ["Tran", "Mai", "In-ho", "Maria de los Angeles"]
  lasts = ["Tran", "Her", "Son", "Vang", "Lopez", "de la Cruz", "de la Rosa", "King, Jr."]
  names =
    drawn.map(it => (Text(firsts[Int(it.0) % firsts.size]), Text(lasts[Int(it.1) % lasts.size])))
  var guesser = Guesser(book_of(names.map(it => "{it.0}\t{it.1}\t7").join("\n"), []))
  for (first, last) in names {
    typed = "{first} {last}"
    found = guesser.guesses(typed).filter(it => it.is_best).map(it => it.student_id)
    expect found.has(typed)
    for id in found { expect words_of(typed).all(word => words_of(id).has(word)) }
  }
}

test "one family's son isn't taken for another's" {
  var guesser = Guesser(book_of(roster, [photo_of("A", :queue, ["my son=Daniel Park"])]))
  expect guesser.guesses("My son").is_empty()
}

test "a match teaches nothing if no name was typed" (drawn: List<u8>) {
  words = filler.keys() + ["?", "...", "me", "unknown", "girl", "cousin", "Grandson"]
  typed = drawn.map(it => words[Int(it) % words.size]).join(" ")
  var taught = Guesser(book_of(roster, [photo_of("A", :queue, ["{typed}=Daniel Park"])]))
  var untaught = Guesser(book_of(roster, []))
  expect taught.guesses(typed) == untaught.guesses(typed)
}

test "someone who is described by a student's name isn't that student" {
  expect best("{each("Daniel's", "Tess Jordan’s")} {each(relations)}").is_empty()
}

// Each has a way to write a student's name, and who that is. The rest aren't anyone's full name.
const pieces: List<(Text, Text?)> = [
  ("Maya Chen", "Maya Chen"),
  ("MAYA  RODRIGUEZ", "Maya Rodríguez"),
  ("maya rodri\u{301}guez", "Maya Rodríguez"),
  ("Caitlin O’Neil", "Caitlin O'Neil"),
  ("Jordan Diaz-Reed", "Jordan Diaz-Reed"),
  ("'Wéi Zhang'", "Wei Zhang"),
  ("Sam Wus", "Sam Wus"),
  ("Sam Wu's", none),
  ("Maya Chen's", none),
  ("DANIEL PARK’S", none),
  ("Chen Maya", none),
  ("Maya X Chen", none),
  ("Amaya Chen", none),
  ("Maya Cheng", none),
  ("Liz Park", none),
  ("Vivian Zhang", none),
]

test "among other words, a name fits just those whose exact first and last name it holds" (
  drawn: List<(u8, u8)>,
) {
  gaps = [" ", ":", " / ", " (", ") ", " 2.", "—", "*", "\u{a0}", "😀", " in the hat "]
  var typed = "Row", meant = Set<Text>()
  for (gap, piece) in drawn {
    (written, id) = pieces[Int(piece) % pieces.size]
    typed += "{gaps[Int(gap) % gaps.size]}{written}{gaps[Int(piece) % gaps.size]}zzz"
    if id is some(student_id) { _ = meant.add(student_id) }
  }

  var guesser = Guesser(book_of("{roster}\nSam, Wus, 7", []))
  found = guesser.guesses(typed).filter(it => it.is_best).map(it => it.student_id)
  expect found.sorted() == meant.keys().sorted()
}

test "a name that has been matched before isn't searched for other students" {
  typed = "friend of Tess Jordan"
  var guesser = Guesser(book_of(roster, [photo_of("A", :queue, ["{typed}=Daniel Park"])]))
  expect guesser.guesses(typed).map(it => it.student_id) == ["Daniel Park"]
}
