import ./book { book_of, photo_of }
import ./rows

test "a flood of names doesn't take the guesses away from older offers" {
  book = book_of("Ada,Okafor,7", [
    photo_of("flood", :queue, ["Okafor", "Ada O", "Ada"], minute: 9),
    photo_of("dropped", :dropped, ["ADA", "ada"], minute: 0),
    photo_of("real", :queue, ["Ada"], minute: 1),
  ])

  expect guess_all(book, max_names: 2).keys() == [("real", 0), ("flood", 0), ("flood", 2)]
}

test "once the ties have used up their limit, a clear name still gets its guess" {
  book = book_of("Maya,Chen,6\nMaya,Ruiz,8", [
    photo_of("older", :queue, ["Maya", "Maya"], minute: 0),
    photo_of("newer", :queue, ["Maya", "Maya Ruiz"], minute: 1),
  ])

  expect guess_all(book, max_choices: each(4, 5)).map((name, found) => (name.0, name.1, found.size))
    == [("older", 0, 2), ("older", 1, 2), ("newer", 1, 1)]
}

test "within the limits, a name gets the same guesses wherever its photo is" (
  places: List<rows.Place>,
) {
  (roster, names): (Str, [Str]) = ("Ada,Okafor,7\nAda,Li,6", ["Ada", "Ada Li", "Okafer", "Coach"])
  var moved = List<book.Photo>(), waiting = List<book.Photo>()
  for i, place in places {
    moved.push(photo_of("{i}", place, [names[i % names.size]]))
    waiting.push(photo_of("{i}", :queue, [names[i % names.size]]))
  }

  expect guess_all(book_of(roster, moved)) == guess_all(book_of(roster, waiting))
}
