// Reads the names that a family types. The form shows them the same list that the server saves.
import unicode

pub const max_names = 40
pub const max_name_length = 60
pub const max_bytes = 10_000

// Names may be on separate lines, or have commas, semicolons, "and" or "&" between them.
pub fn split(typed: Str) -> List<Text> {
  var lines = Text(typed)

  // Each line starts with a space, so that an "and" is found there too.
  for separator in ["\n", ",", ";", "&", " and ", " And ", " AND "] {
    lines = lines.replace(separator, "\n ")
  }

  lines.lines().map(line => Text(unicode.trim(line))).filter(name => not name.is_empty())
}

pub fn is_too_long(name: Str) -> Bool { name.char_count() > max_name_length }

expect split("Liz Park, Mo and  Andy\r\n\n Rosalind; Bo & Cy,")
  == ["Liz Park", "Mo", "Andy", "Rosalind", "Bo", "Cy"]

expect split("Ana, Bo, and Cy") == ["Ana", "Bo", "Cy"]

test "an “and” after any separator isn't part of the next name" {
  expect split("Ana{each(",", ", ", ";", "\n", ",\r\n")}{each("and", "And", "AND")} Cy")
    == ["Ana", "Cy"]
}
