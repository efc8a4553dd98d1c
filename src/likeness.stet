// How closely a word that a family typed resembles a word on the roster.

// The closest comes first.
pub table Likeness | points: Int {
  same             | 20
  nickname         | 16
  shortened        | 16
  misspelled       | 14
  badly_misspelled | 10
}

// `letters` has a bit for each letter in the text, which rules out most pairs of words at once.
pub type Word { pub readonly text: Text, letters: u32 }

pub fn Word.new(text: Str) -> Word {
  var letters: u32 = 0
  for byte in text.bytes { letters |= u32(1) << (byte % 32) }
  Word { text, letters }
}

// `long_forms` are the names that `typed` is a nickname for.
pub fn compare(typed: Word, long_forms: [Text], known: Word) -> Likeness? {
  if typed.text == known.text { return :same }
  if long_forms.has(known.text) { return :nickname }
  if typed.text.size >= 3 and known.text.starts_with(typed.text) { return :shortened }

  // One slip would turn many short names into another, so a longer word is allowed more.
  length = max(typed.text.size, known.text.size)
  allowed = if length >= 7 { 2 } else if length >= 4 { 1 } else { 0 }
  if (typed.text.size - known.text.size).abs() > allowed { return none }
  if (typed.letters ^ known.letters).count_ones() > 2 * allowed { return none }

  slips = count_slips(typed.text, known.text)
  if slips > allowed { none } else if slips == 1 { :misspelled } else { :badly_misspelled }
}

// Counts the letters that have to be added, dropped, replaced or swapped with their neighbor to
// turn one word into the other. Each cell of the grid has that count for a start of each word.
fn count_slips(first: [u8], second: [u8]) -> Int {
  width = second.size + 1
  var grid = List.filled_by((first.size + 1) * width, cell => cell / width + cell % width)
  for i in 1..=first.size {
    for j in 1..=second.size {
      cell = i * width + j
      replacing = grid[cell - width - 1] + (if first[i - 1] == second[j - 1] { 0 } else { 1 })
      grid[cell] = min(replacing, min(grid[cell - width], grid[cell - 1]) + 1)
      if i > 1 and j > 1 and first[i - 1] == second[j - 2] and first[i - 2] == second[j - 1] {
        grid[cell] = min(grid[cell], grid[cell - 2 * width - 2] + 1)
      }
    }
  }

  grid[grid.size - 1]
}

expect count_slips("kitten", "sitting") == 3 and count_slips("", "bo") == 2
expect count_slips("micheal", "michael") == 1 and count_slips("kaitlyn", "caitlin") == 2

test "any one slip in a name is forgiven" (position: u8, letter: u8) {
  (name, other) = ("marcus", Char('a' + letter % 26))
  at = Int(position) % name.size
  typed = each(
    "{name[..at]}{other}{name[at..]}",
    "{name[..at]}{other}{name[at + 1..]}",
    "{name[..at]}{name[at + 1..]}",
  )
  expect compare(Word(typed), [], Word(name)) is not none
}
