// Converts a Unicode host name to the ASCII form that DNS uses, with the mapping that browsers
// apply (UTS 46, nontransitional).

must only panic explicitly

import unicode
import ./punycode

pub data BadCharacter { character: Char }

// Folds case and width, and encodes each label that still isn't ASCII. It's up to the caller to
// check the ASCII characters, which all appear in the result.
pub fn to_ascii(name: Str) -> Text fails BadCharacter {
  var folded = ""
  for character in name.chars {
    folded.add(fold(character) else fail BadCharacter { character })
  }

  composed = unicode.nfc(folded)
  composed.split('.').map(encode_label).join(".")
}

// Returns a name without its trailing dot, whichever of the four that is.
pub fn trim_final_dot(name: Str) -> Str {
  claim if ends_with_dot(name) {
    name.starts_with(result) and is_dot(name[result.size..])
  } else {
    result == name
  }

  name.strip_suffix(".")
    else name.strip_suffix("。")
    else name.strip_suffix("．")
    else name.trim_suffix("｡")
}

fn encode_label(label: Str) -> Text {
  if label.is_ascii() { label } else { "xn--{punycode.encode(label)}" }
}

// Returns what a character stands for in a name, or none if it has no place in one.
fn fold(character: Char) -> Text? {
  // Each dot ends a label, and nothing else does.
  claim if is_dot("{character}") { result == "." }
  claim if not is_dot("{character}") and result is some(text) {
    not text.has('.') and every c in text.chars { not is_dot("{c}") }
  }

  if is_separator(character) { return "." }
  match character {
    // Folding would turn these into ss and σ, which spell names that others may own.
    'ß' | 'ẞ' => "ß"
    'ς' => "ς"
    else => {
      folded = unicode.nfkc(unicode.fold_full(unicode.nfkc("{character}")))

      // A character such as ⒈ or ︒ would add a label that the reader doesn't see.
      if folded.chars.all(c => not is_separator(c) and is_visible(c)) { folded } else { none }
    }
  }
}

fn is_separator(c: Char) -> Bool {
  claim result == is_dot("{c}")

  c is '.' | '。' | '．' | '｡'
}

// Programs disagree on whether to drop an invisible character or to encode it, so a name that has
// one could be matched as one host and then reached as another.
fn is_visible(c: Char) -> Bool {
  match unicode.category(c) {
    :control | :format | :private_use | :unassigned => false
    :space_separator | :line_separator | :paragraph_separator => false
    else => not unicode.is_default_ignorable(c) and c is not '\u{fffc}' | '\u{fffd}'
  }
}

// The four full stops that separate labels (RFC 3490, section 3.1).
pub spec fn is_dot(text: [u8]) -> Bool {
  text == "\u{2e}" or text == "\u{3002}" or text == "\u{ff0e}" or text == "\u{ff61}"
}

pub spec fn ends_with_dot(name: [u8]) -> Bool {
  any start in 0..name.size { is_dot(name[start..]) }
}
