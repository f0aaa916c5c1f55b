// When two texts are in the same words, which is when they have the same key. That goes for an
// exhibitor's pitches, and for the names on a list.
import unicode

// The text without its capitals, its spacing or anything invisible. Dotted and dotless i are one
// letter here, since which of them goes with I depends on the language.
pub fn key(text: Str) -> Text {
  var visible = ""
  for c in text.chars {
    if not is_unseen(c) { visible.push_char(c) }
  }

  var found = "", is_on_i = false
  for c in unicode.nfd(unicode.name_key(visible)).chars {
    if unicode.mark_category(c) is none { is_on_i = c is 'i' | 'ı' }
    if is_on_i and c == dot_above { continue }
    found.push_char(if c == 'ı' { 'i' } else { c })
  }

  found
}

const dot_above: Char = '\u{307}'

fn is_unseen(c: Char) -> Bool {
  c.is_space()
    or unicode.is_default_ignorable(c)
    or unicode.category(c) is :control
    // Unicode doesn't list these, but they're drawn as nothing: the blank in braille, the marks for
    // an annotation or a missing object, and the null notehead.
    or c is '\u{2800}' | '\u{fff9}'..='\u{fffc}' | '\u{1d159}'
}
