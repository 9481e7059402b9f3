// The names of people and of contests are drawn on everyone's screen, and inside our sentences.
import calls
import unicode

pub fn check_name(name: Str) {
  claim succeeds == is_legible(name)

  if not is_legible(name) {
    fail calls.invalid("That name has hidden characters. Clear it, and type it again.")
  }
}

// Something of the name shows, and it can't reorder the text that follows it. Other invisible
// characters are allowed, since Persian names and emoji need some.
pub fn is_legible(name: Str) -> Bool {
  var shows = false
  for char in name.chars {
    if char is '\u{202a}'..='\u{202e}' | '\u{2066}'..='\u{2069}' { return false }
    if leaves_a_mark(char) { shows = true }
  }

  shows
}

// Names have the same key if they differ only in case, spaces or characters that don't show.
pub fn key_of(name: Str) -> Text {
  var shown = ""
  for char in name.chars {
    if leaves_a_mark(char) { shown.push_char(char) }
  }

  unicode.name_key(shown)
}

// These are drawn blank, though Unicode classes them as printable and not as ignorable.
const blanks = [
  ' ',
  '\u{2800}',   // the Braille blank
  '\u{fffc}',   // the object replacement character
  '\u{13441}',  // the hieroglyphs' full blank
  '\u{13442}',  // and their half blank
  '\u{16fe4}',  // the Khitan filler
  '\u{1d159}',  // the null notehead
]

fn leaves_a_mark(char: Char) -> Bool {
  unicode.is_printable(char) and not unicode.is_default_ignorable(char) and not blanks.has(char)
}
