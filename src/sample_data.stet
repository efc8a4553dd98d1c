// An invented school, partway through its yearbook.

pub const school_name = "Alder Creek Middle School"

pub const how_to_hand_in =
  "Write the code on the back of the picture, and put it in the blue box outside Room 12."

pub const roster = """
  Ada, Okafor, 6
  Benjamin, Ruiz, 6
  Caitlin, O'Neil, 6
  Daniel, Park, 6
  Esperanza, Molina, 6, Espie
  Finn, Gallagher, 6
  Grace, Adeyemi, 6
  Hassan, Karimi, 6
  Isabella, Rossi, 6
  Jamal, Whitfield, 6
  Keira, Novak, 6
  Luis, Herrera, 6
  Maya, Chen, 6
  Noah, Lindqvist, 6
  Olivia, Brandt, 6
  Priya, Raman, 6
  Quentin, Marsh, 6
  Rosa, Delgado, 6
  Samuel, Ito, 6
  Tess, Jordan, 6
  Aaliyah, Brooks, 7
  Alexander, Petrov, 7
  Bao, Nguyen, 7
  Charlotte, Dubois, 7
  Dmitri, Volkov, 7
  Elizabeth, Park, 7
  Francisco, Vega, 7
  Gwen, Talbot, 7
  Henry, Osei, 7
  Imani, Clarke, 7
  Jordan, Diaz-Reed, 7
  Katherine, Walsh, 7
  Leilani, Kahale, 7
  Michael, Abara, 7
  Nadia, Haddad, 7
  Owen, Fitzgerald, 7
  Penelope, Shaw, 7
  Ravi, Menon, 7
  Siobhan, Byrne, 7
  Theodore, Lang, 7
  Amara, Diallo, 8
  Andrew, Kowalski, 8
  Beatriz, Santos, 8
  Caleb, Yoder, 8
  Desmond, Pruitt, 8, Dez
  Eleanor, Voss, 8
  Gabriel, Tran, 8
  Hana, Sato, 8
  Ignacio, Flores, 8
  Josephine, Baptiste, 8
  Kwame, Mensah, 8
  Lucia, Ferraro, 8
  Maya, Rodríguez, 8
  Muhammad, Rahman, 8
  Nicholas, Stavros, 8
  Robert, Tillman, 8
  Samantha, Wu, 8
  Wei, Zhang, 8, Vivian
  William, Achterberg, 8
  Zoe, Kaplan, 8
  """

// Each has a title, a page and a number of slots.
pub const spreads: [(Str, Int, Int)] = [
  ("First days", 4, 4),
  ("Fall sports", 10, 3),
  ("On stage", 16, 4),
  ("Clubs", 22, 5),
  ("Field trips", 28, 4),
  ("Around the halls", 34, 6),
]

// Each has its spread's page, an occasion, its sender and the names, which have all been confirmed.
pub const placed: [(Int, Str, Str, Str)] = [
  (4, "First morning at the bus loop", "Ngozi Okafor", "Ada Okafor, Grace Adeyemi, Maya Chen"),
  (4, "Learning the locker combinations", "Tom Gallagher", "Finn, Ben Ruiz, Jamal Whitfield"),
  (4, "Eighth graders' welcome tunnel", "Lena Voss", "Eleanor Voss, Drew Kowalski, Amara, Kwame"),
  (10, "Soccer win over Pine Ridge", "Marco Ferraro", "Lucia, Amara Diallo, Zoe Kaplan, Imani"),
  (10, "Cross-country finish line", "Abena Osei", "Henry Osei, Drew Kowalski, Owen Fitzgerald"),
  (10, "Volleyball huddle", "Dana Kaplan", "Zoey Kaplan, Ellie Voss, Aaliyah Brooks"),
  (16, "Fall play curtain call", "Claire Dubois", "Charlotte, Teddy Lang, Josie Baptiste, Amara"),
  (16, "Jazz band at the winter concert", "Minh Tran", "Gabe Tran, Kwame Mensah, Teddy Lang"),
  (16, "Painting the set", "Irene Petrov", "Sasha Petrov, Charlotte Dubois, Olivia Brandt"),
  (22, "Robotics regional", "Anil Menon", "Ravi Menon, Hana Sato, Drew Kowalski, Bao Nguyen"),
  (22, "Student council bake sale", "Joy Clarke", "Imani Clarke, Ellie Voss, Nick Stavros"),
  (28, "Tide pools at Gull Point", "Sofia Rossi", "Izzy Rossi, Ada Okafor, Luis Herrera"),
  (28, "State capitol steps", "Ruth Yoder", "Caleb Yoder, Lucia Ferraro, Zoe Kaplan"),
  (34, "Pajama day in the library", "Mei Chen", "Maya Chen, Priya Raman, Grace Adeyemi"),
]

// Each has an occasion, its sender and the names as they were typed.
pub const waiting: [(Str, Str, Str)] = [
  ("Chess club after school", "Soo-jin Park", "Liz Park, Dimitri Volkov, Mo Rahman, Mr. Alvarez"),
  ("Homecoming float", "Paul Kowalski", "Drew, Ellie Voss, Zoe"),
  ("Planting the garden beds", "Carmen Molina", "Espie, Rosa Delgado, Kaitlyn O'Neill"),
  ("Lunch table by the window", "Erin Walsh", "Katie Walsh, Penny Shaw, Shivon"),
  ("Science fair volcano", "Kenji Ito", "Sam, Danny Park"),
  ("Backstage before the fall play", "Marie Baptiste", "Josie, Vivian Zhang, Dez"),
  ("Soccer team pizza night", "Awa Diallo", "Amara, Lucia, Imani, Coach Park"),
  ("Bus ride to Gull Point", "Farah Karimi", "Hasan Karimi, Noah Lindquist, Finn"),
  ("Mural in the art room", "Elena Rodríguez", "Maya, Beatrice Santos"),
  ("Lunar New Year assembly", "Li Zhang", "Vivian, Bao, Samantha Wu"),
  ("Canned food drive", "Gloria Flores", "Nacho Flores, Paco Vega"),
  ("Halloween parade", "Steve Novak", "Kiera Novak, Izzy, her cousin Bea"),
  ("Spelling bee final round", "Rima Haddad", "Nadia Hadad"),
  ("Four square at recess", "Tina Tillman", "Bubba, Nick Stavros"),
  ("Ukulele club", "Noelani Kahale", "Leilani, Lizzie Park, Penny"),
  ("Snow day on the back field", "Chidi Abara", "Micheal Abara, Henry, Owen"),
  ("Math team with their trophy", "Oksana Volkov", "Dmitri, Ravi, Mo"),
  ("Book fair volunteers", "Beth Jordan", "Tess Jordan, Olivia B."),
  ("Three-legged race", "Andre Reed", "Jordan, Teddy"),
  ("Winter concert, the back row", "Kofi Mensah", "Kwame, Gabe"),
  ("Camp Wenlo canoes", "Nora Byrne", "Siobhan Byrne, Katie, Aaliyah"),
  ("Pep rally", "Greg Stavros", "Nick, Drew, Amara, Ellie, Kwame"),
  ("Crossing guards in the rain", "Jorge Ruiz", "Benji Ruiz, Maya R."),
  ("Pi day pie contest", "Helen Wu", "Sammy Wu, Hana"),
]
