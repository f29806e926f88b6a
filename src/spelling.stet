// When two plates, or two ports, are written the same.
import unicode

// Two texts have the same key if a person would read the same letters and digits in them. Accents
// count, since GÖ and GO are different plates. A Devanagari or Thai vowel sign doesn't, which
// README.md gives as a known limit.
pub fn reading_key(text: Str) -> Text {
  var key = ""
  for character in unicode.name_key(unicode.nfkc(visible(text))).chars {
    if unicode.digit_value(character) is some(digit) {
      key.add("{digit}")
    } else if unicode.is_letter(character) {
      key.push_char(in_latin(character))
    }
  }

  key
}

// Leaves out the characters that aren't drawn, some of which turn the rest around.
pub fn visible(text: Str) -> Text {
  var shown = ""
  for character in text.chars {
    if not unicode.is_default_ignorable(character) { shown.push_char(character) }
  }

  shown
}

// Puts a space in place of each line break or other control character.
pub fn on_one_line(text: Str) -> Text {
  var line = ""
  for character in text.replace("\r\n", "\n").chars {
    is_control = unicode.category(character) is :control | :line_separator | :paragraph_separator
    line.push_char(if is_control { ' ' } else { character })
  }

  line
}

// These are the small Cyrillic and Greek letters whose capitals look like Latin ones. Plates in
// Bulgaria, Ukraine and Greece are made of them, and get typed on either keyboard.
table in_latin(letter: Char) -> Char {
  '\u{430}' or '\u{3b1}' => 'a'
  '\u{432}' or '\u{3b2}' => 'b'
  '\u{441}'              => 'c'
  '\u{435}' or '\u{3b5}' => 'e'
  '\u{43d}' or '\u{3b7}' => 'h'
  '\u{456}' or '\u{3b9}' => 'i'
  '\u{458}'              => 'j'
  '\u{43a}' or '\u{3ba}' => 'k'
  '\u{43c}' or '\u{3bc}' => 'm'
  '\u{3bd}'              => 'n'
  '\u{43e}' or '\u{3bf}' => 'o'
  '\u{440}' or '\u{3c1}' => 'p'
  '\u{455}'              => 's'
  '\u{442}' or '\u{3c4}' => 't'
  '\u{445}' or '\u{3c7}' => 'x'
  '\u{443}' or '\u{3c5}' => 'y'
  '\u{3b6}'              => 'z'
  else                   => letter
}
