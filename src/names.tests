test key {
  "Müller"         => "muller$"
  "Mu\u{308}ller"  => "muller$"
  "O'Brien"        => "obrien$"
  "O’Brien"        => "obrien$"
  "Kaʻiulani"      => "kaiulani$"
  " van der Berg " => "vanderberg$"
  "St. John-Smith" => "stjohnsmith$"
  "Weiß"           => "weiss$"
  "Łęcka"          => "lecka$"
  "IŞIK"           => "isik$"
  "Işık"           => "isik$"
  "Παππάς"         => "παππασ$"
  "शर्मा"           => "शर्मा$"
  "김"             => "김$"
  "Ke$ha"          => "keha$"
  "?"              => "$"
}

test beginning {
  "MÜ"   => "mu"
  "St."  => "st"
  "Li$"  => "li$"
  "Li$ " => "li$"
  "-"    => ""
  ""     => ""
}

// A shortened word's key has a full stop after it.
fn shown_keys(given_name: Str) -> List<Text> {
  given_keys(given_name).map(each => each.text + if each.is_shortened { "." } else { "" })
}

test shown_keys {
  "Adèle"         => ["adele$"]
  "Anna Maria"    => ["anna$", "maria$", "annamaria$"]
  "Hans-Peter"    => ["hans$", "peter$", "hanspeter$"]
  "Ida,Jr."       => ["ida$", "jr$.", "idajr$"]
  "Ada ? -, Eva"  => ["ada$", "eva$", "adaeva$"]
  "D'Arcy/J;M"    => ["darcyjm$"]
  "D'Arcy/J.R.;M" => ["darcyj$.", "r$.", "m$", "darcyjrm$"]
  "A."            => ["a$.", "a$"]
  "N.N."          => ["n$.", "n$.", "nn$"]
  "Joh.Friedrich" => ["joh$.", "friedrich$", "johfriedrich$"]
  "A.-M..."       => ["a$.", "m$.", "am$"]
  "Ada . ?."      => ["ada$", "ada$"]
  "..."           => []
  ""              => []
  "?"             => []
  "? - ?"         => []
}

test "any white space, hyphen or comma separates a given name's words" {
  separator = each("\t", "\r\n", "\u{a0}", "\u{3000}", "\u{2010}", "\u{2011}", "–", "،", "、", "，")
  expect given_keys("Anna{separator}Maria") == given_keys("Anna Maria")
}

test "a given name that's typed in full is a key, unless it has no letters" (given_name: Text) {
  keys = given_keys(given_name)
  typed = beginning(given_name + "$")
  expect if typed == "$" { keys.is_empty() } else { keys.any(each => each.text == typed) }
}

test "a surname fits itself, with or without the end mark" (surname: Text) {
  expect key(surname).starts_with(beginning(surname))
  expect key(surname) == beginning(surname + "$")
}

// The proofs take a key as it comes. With a mark inside one, a whole name could find a longer one.
test "no character gives a key a second end mark" {
  set_time_limit(120s)
  for code in 0..0x11_0000 {
    c = Char.of(u32(code)) else continue
    expect key("{c}").count(end_mark) == 1
  }
}

// The program offers the letters of keys as answers, so typing one back has to mean that letter.
test "every letter of a key can be typed as it's shown" {
  set_time_limit(120s)
  for code in 0..0x2_0000 {
    c = Char.of(u32(code)) else continue
    for letter in key("{c}").chars { expect beginning("{letter}") == "{letter}" }
  }
}

// These change, join or swap places when they're normalized or folded.
const awkward =
  "aİßΣŉи가はنन-\u{200d}\u{301}\u{306}\u{345}\u{5b8}\u{653}\u{93c}\u{94d}\u{9be}\u{9c7}"
    + "\u{1100}\u{1161}\u{11a8}\u{3099}\u{ff9e}"

test "every beginning of a key can be typed as it's shown, whichever letters meet in it" {
  set_time_limit(120s)
  for a in awkward.chars {
    for b in awkward.chars {
      for c in awkward.chars {
        var shown = ""
        for letter in key("{a}{b}{c}").chars {
          shown.push_char(letter)
          expect beginning(shown) == shown
        }
      }
    }
  }
}

test "rare capitals and accents are ignored like any others" {
  expect key("Ꞩanders") == key("ꞩanders")
  expect key("T\u{fe20}S\u{fe21}vetaeva") == "tsvetaeva$"
  expect key("Dvorˇak") == "dvorak$"
}

test "every letter matches its other case" {
  set_time_limit(120s)
  for code in 0..0x2_0000 {
    c = Char.of(u32(code)) else continue
    if c == '\u{345}' { continue }  // The Greek iota below is an accent, whose capital is a letter.
    expect key("{unicode.upper_char(c)}") == key("{c}")
    expect key("{unicode.lower_char(c)}") == key("{c}")
  }
}

test "no accent changes a name" {
  // These are Unicode's blocks of combining accents, and its loose accents and apostrophes.
  (first, last) = each(
    (0x300, 0x36f),
    (0x483, 0x489),
    (0x1ab0, 0x1ace),
    (0x1dc0, 0x1dff),
    (0x20d0, 0x20f0),
    (0xfe20, 0xfe2f),
    (0x2b9, 0x2df),
    (0xa788, 0xa78c),
  )

  for code in first..=last {
    accent = Char.of(u32(code)) else panic("these are all characters")
    for letter in "aαб".chars { expect key("{letter}{accent}z") == "{letter}z$" }
  }
}

test "marks that make another letter are kept" {
  (marked, plain) = each(("Й", "И"), ("и\u{306}", "и"), ("ゴ", "コ"), ("ﾊﾟ", "ﾊ"), ("खा", "ख"))
  expect key(marked) != key(plain)
}
