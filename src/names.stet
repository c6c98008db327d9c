// How a name is compared with what a visitor remembers of it.
//
// A surname fits a beginning if its key starts with that beginning. Every key ends with a mark, so
// "li" fits both Li and Lind, and "li$" fits only Li.
import text_search
import unicode
import ./fit

pub const end_mark = "$"

pub fn key(surname: Str) -> Text {
  claim is_whole(result)

  letters(surname) + end_mark
}

// The key of a word in a given name. A word that ends with a full stop is shortened, and also fits
// every beginning that starts with its letters.
pub data GivenKey { text: Text, is_shortened: Bool = false }

pub fn GivenKey.is_short_for(self, beginning: Str) -> Bool {
  claim result == fit.is_short_for(self, beginning)

  @is_shortened and beginning.bytes.starts_with(@text.bytes[..@text.size - end_mark.size])
}

// A given name has a key for each word that has letters, and one for all its words run together.
// So it has none if it's unknown.
pub fn given_keys(given_name: Str) -> List<GivenKey> {
  claim every each in result { is_whole(each.text) }

  var keys = List<GivenKey>()
  for run in unicode.split_where(given_name, separates_words) {
    words = run.split('.').list()
    for i, word in words {
      keys.push(GivenKey { text: key(word), is_shortened: i < words.size - 1 })
    }
  }

  if keys.size > 1 { keys.push(GivenKey { text: key(given_name) }) }
  keys.into_filtered(each => each.text != end_mark)
}

// The other commas are Arabic, ideographic and full-width.
fn separates_words(c: Char) -> Bool {
  c.is_space() or unicode.category(c) is :dash_punctuation or c is ',' | '،' | '、' | '，'
}

// No letter can follow a beginning that's a whole name.
pub fn is_whole(beginning: Str) -> Bool { beginning.ends_with(end_mark) }

// The beginning is empty, and fits every surname, if no letters were typed.
pub fn beginning(typed: Str) -> Text {
  if unicode.trim(typed).ends_with(end_mark) { key(typed) } else { letters(typed) }
}

// Returns the text in lower case, without accents, spaces or punctuation.
fn letters(text: Str) -> Text {
  var kept = ""
  for c in unicode.nfkd(text).chars {
    makes_short_i = c == '\u{306}' and kept.ends_with("и")  // й is a letter of its own.
    if is_part_of_spelling(c) or makes_short_i { kept.push_char(unicode.fold_char(c)) }
  }

  // Dropping an accent can bring two letters together that are written as one. If they were left
  // apart, typing a key back would give another key.
  unicode.nfc(text_search.fold(unicode.nfc(kept)))
}

fn is_part_of_spelling(c: Char) -> Bool {
  // Unicode calls some of these apostrophes and loose accents letters, but nobody would type them
  // as such.
  if c is '\u{2b9}'..='\u{2ff}' | '\u{a788}'..='\u{a78c}' { return false }
  if unicode.is_default_ignorable(c) { return false }

  // The categories are letters, numbers and marks. In many scripts, the vowels are marks.
  match unicode.category(c).label[0] {
    'L' | 'N' => true
    'M' => not is_accent(c)
    else => false
  }
}

// `text_search.fold` only drops the common ones. The two marks that voice a kana aren't accents.
fn is_accent(mark: Char) -> Bool {
  unicode.script(mark) is :inherited | :cyrillic and mark is not '\u{3099}' | '\u{309a}'
}
