import ./book { book_of, photo_of }
import ./survey { Survey }

const roster = "Ada,Okafor,7\nBo,Li,6\nCy,Moss,6\nMaya,Chen,6\nMaya,Ruiz,8"

fn queue_of(photos: [Photo]) -> List<Prospect> { Survey(book_of(roster, photos)).queue }

fn order_of(photos: [Photo]) -> List<Text> { queue_of(photos).map(it => it.code) }

test "placing a photo sends the others that show the same students down the queue" {
  var photos: List<Photo> = [
    photo_of("cy", :queue, ["Cy Moss"], minute: 1),
    photo_of("pair", :queue, ["Ada=Ada Okafor", "Bo=Bo Li"], minute: 2),
    photo_of("same pair", :queue, ["Ada Okafor", "Bo Li"], minute: 3),
    photo_of("dropped", :dropped, ["Ada", "Bo", "Cy"]),
  ]

  expect order_of(photos) == ["pair", "same pair", "cy"]
  photos[1].review.place = :spread("clubs")
  expect order_of(photos) == ["cy", "same pair"]
}

test "a tie goes to someone's only chance, then to a doubtful name, and then to the older offer" {
  expect order_of([
    photo_of("nobody", :queue, ["Grandma"], minute: 0),
    photo_of("newer", :queue, ["Ada"], minute: 2),
    photo_of("older", :queue, ["Ada"], minute: 1),
    photo_of("doubtful", :queue, ["Ada", "Maya"], minute: 3),
    photo_of("only chance", :queue, ["Bo"], minute: 4),
  ]) == ["only chance", "doubtful", "older", "newer", "nobody"]
}

test "a student is brought in once, and a match overrides the guess" {
  names: [Str] = ["Ada", "Ada Okafor", "Bo=Cy Moss", "Bo Li=nobody", "Maya", "Maya Chen"]
  [found] = queue_of([photo_of("A", :queue, names)]) else never
  expect found.brings_in.sorted() == ["Ada Okafor", "Cy Moss", "Maya Chen"]
  expect found.might_bring_in == ["Maya Ruiz"]
}

test "a name that's unconfirmed in a placed photo leaves its student missing" {
  photos = [photo_of("placed", :spread("clubs"), ["Ada Okafor"]), photo_of("A", :queue, ["Ada"])]
  expect queue_of(photos)[0].only_chance_for == ["Ada Okafor"]
}

expect order_of([]).is_empty()

test "a full name among other words brings its student in, and counts for nothing" {
  missing = "Ben,Wright,7\nMaya,Chen,6\nMaya,Patel,6\nMary Jane,Watson,8\nJane,Watson,8"
  (typed, brings_in, might_bring_in): (Str, Str, Str) = each(
    ("Back row: Maya Chen", "Maya Chen", ""),
    ("Maya Chen (6th grade)", "Maya Chen", ""),
    ("1. Ben Wright", "Ben Wright", ""),
    ("ben wright in the red hat", "Ben Wright", ""),
    ("friend of Ben Wright", "Ben Wright", ""),
    ("Ben Wright's mom", "", ""),
    ("Ben Wright’s mom", "", ""),
    ("Coach Wright", "", ""),
    ("Maya Chen / Ben Wright", "", "Ben Wright, Maya Chen"),
    ("Mary Jane Watson", "Mary Jane Watson", ""),
    ("Back row: Mary Jane Watson", "", "Jane Watson, Mary Jane Watson"),
  )

  photos = [photo_of("A", :queue, [typed]), photo_of("B", :spread("clubs"), [typed])]
  survey = Survey(book_of(missing, photos))
  expect survey.queue[0].brings_in.join(", ") == brings_in
  expect survey.queue[0].might_bring_in.sorted().join(", ") == might_bring_in
  expect survey.counts.is_empty()
}
