// The three ways in which a typed name is read. They differ in what they take for an apostrophe:
//
// - `words_of` takes ' ’ ‘ and ʼ, which `fold` makes one, and drops them. It's for guesses that
//   forgive a slip, so any other mark can stay in its word, and count as a misspelling.
// - `exact_words` takes the accents ` and ´ as well, since it's for a search that forgives no slip.
// - `is_possessive` takes only ' and ’. It looks for the "'s" that `words_of` drops, so it reads
//   the name as it was typed, with no `fold`. Some poor guesses in README.md come of that.
//
// Having them agree would change some guesses.
import text_search
import unicode

// Returns a name's words with no capitals, accents or common punctuation. "O'Neil" is one word, and
// "Diaz-Park" is two.
pub fn words_of(name: Str) -> List<Text> {
  var plain = ""
  for character in text_search.fold(name).chars {
    match character {
      '\'' => {}
      '-' | '.' | ',' | '(' | ')' | '"' | '“' | '”' | '?' | '!' | '/' | '\t' => plain.add(" ")
      else => plain.push_char(character)
    }
  }

  plain.split(' ').list().filter(word => not word.is_empty()).map(word => Text(word))
}

// Returns the runs of letters and digits, with no capitals or accents. A word loses its apostrophes
// unless it ends in "'s", so that "Doe's" is neither "Doe" nor "Does".
pub fn exact_words(text: Str) -> List<Text> {
  var plain = ""
  for character in text_search.fold(text).chars {
    if character is '\'' | '`' | '´' {
      plain.add("'")
    } else {
      plain.push_char(
        if unicode.is_word_char(character) and character != '_' { character } else { ' ' }
      )
    }
  }

  var words = List<Text>()
  for run in plain.split(' ') {
    word = unicode.trim_where(run, character => character == '\'')
    if word.is_empty() { continue }
    words.push(if word.ends_with("'s") { Text(word) } else { word.replace("'", "") })
  }

  words
}

// Whether a word ends in "'s" and has a space after it, as in "Dan's friend".
pub fn is_possessive(typed: Str) -> Bool { typed.contains("'s ") or typed.contains("’s ") }

expect words_of(" José  O'Neil-Díaz (Jr.)") == ["jose", "oneil", "diaz", "jr"]
expect words_of("King, Jr.") == ["king", "jr"]
expect exact_words("1.José O’Neil-Díaz's ‘Mom’") == ["1", "jose", "oneil", "diaz's", "mom"]

test "each reading has its own apostrophes" {
  mark = each("'", "’", "‘", "ʼ", "`", "´")
  typed = "O{mark}Neil{mark}s mom"
  expect words_of(typed) == [if mark is "`" | "´" { "o{mark}neil{mark}s" } else { "oneils" }, "mom"]
  expect exact_words(typed) == ["o'neil's", "mom"]
  expect is_possessive(typed) == (mark is "'" | "’")
}
