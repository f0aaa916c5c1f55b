// The proofs take what counts as the same words from `key`, by way of `Wording.words_key`.
import ./rows { Body, Headline, Wording }

// Each row has the ways to write one character, and no two rows are the same character.
const spellings: List<List<Text>> = [
  ["e", "E"],
  ["é", "É", "e\u{301}", "E\u{200b}\u{301}"],
  ["è"],
  ["i", "I", "ı", "İ", "i\u{307}"],
  ["ị", "Ị", "İ\u{323}"],
  ["í", "Í", "ı\u{301}"],
  ["z"],
  ["ż", "Ż", "z\u{307}"],
  ["σ", "ς", "Σ"],
  ["奶"],
  ["2"],
  ["²"],
  ["."],
  ["-"],
  ["%"],
]

const gaps: List<Text> = [
  "", " ", "  ", "\n", "\t", "\u{a0}", "\u{3000}", "\u{ad}", "\u{200b}", "\u{2060}", "\u{feff}",
  "\u{fe0f}", "\u{3164}", "\u{1}", "\u{2800}", "\u{fff9}",
]

// How one character is typed: its spelling, and what follows it.
data Typing { spelling: u8, gap: u8 }

fn typed(characters: [u8], typings: [Typing], headline_size: u8) -> Wording {
  pieces = List.filled_by(characters.size, i => {
    (ways, typing) = (spellings[characters[i] % spellings.size], typings[i])
    "{ways[typing.spelling % ways.size]}{gaps[typing.gap % gaps.size]}"
  })

  cut = 1 + headline_size % (pieces.size - 1)
  wording_of(pieces[..cut].join(""), pieces[cut..].join(""))
}

fn wording_of(headline: Str, body: Str) -> Wording {
  Wording {
    headline: Headline.of(headline) else panic("it fits"),
    body: Body.of(body) else panic("it fits"),
    category: 1,
  }
}

test "two pitches are in the same words just when they have the same characters" (
  characters: [u8; 6],
  typings: ([Typing; 6], [Typing; 6]),
  headline_sizes: (u8, u8),
  change: (u8, u8)?,
) {
  var others = characters
  if change is some((at, to)) { others[at % 6] = to }
  are_same = every i in 0..6 { characters[i] % spellings.size == others[i] % spellings.size }
  one = typed(characters, typings.0, headline_sizes.0)
  other = typed(others, typings.1, headline_sizes.1)
  expect (one.words_key() == other.words_key()) == are_same
}

fn characters_with(property: Str) -> List<Char> {
  var found = List<Char>()
  for range in (unicode.property_ranges(property) else panic("that's a property")).chunks(2) {
    for code in range[0]..=range[1] { found.push(Char.of(code) else panic("that's a character")) }
  }

  found
}

test "no space, control or invisible character in Unicode makes new words" {
  for c in characters_with(each("White_Space", "Cc", "Default_Ignorable_Code_Point")) {
    expect wording_of("Gou{c}da", "{c}Aged.{c}").words_key()
      == wording_of("Gouda", "Aged.").words_key()
  }
}

test "no capital in Unicode makes new words" {
  for c in characters_with("Ll") {
    expect wording_of(unicode.upper("a{c}"), "b").words_key() == wording_of("a{c}", "b").words_key()
  }
}
