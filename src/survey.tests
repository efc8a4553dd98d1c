import ./book { book_of, photo_of }

test "a flood of names doesn't take the guesses away from older offers" {
  book = book_of("Ada,Okafor,7", [
    photo_of("flood", :queue, ["x1", "x2", "x3"], minute: 9),
    photo_of("dropped", :dropped, ["y1", "y2"], minute: 0),
    photo_of("real", :queue, ["Ada"], minute: 1),
  ])

  expect guess_all(book, max_names: 2).keys() == ["Ada", "x1"]
}
