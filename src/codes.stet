// What a code stands for, in either notation, and how codes are sorted and printed.
import time { Date }
import unicode

// A pack's serial number, or the label of a case or a pallet. Capitals and leading zeros count.
pub type Code = Text where not it.is_empty()

// What one code says of the batch that its pack, or the packs inside its container, were made in.
// A plain code says nothing.
pub data Batch { lot: Text? = none, expiry: Date? = none }
pub data Pack { name: Code, batch: Batch = Batch {} }
pub data Label { name: Code, batch: Batch = Batch {} }  // of a case or a pallet

// Both accounts are read through this, so that padding in one can't hide a match with the other.
pub fn parse(written: Str) -> Code? {
  claim if result is some(code) {
    code == unicode.trim(written)
  } else {
    unicode.trim(written) == ""
  }

  Code.of(unicode.trim(written))
}

expect parse(" 007a\u{a0}") == "007a"
expect parse(" \t") is none

pub spec fn is_ascending(list: [Code]) -> Bool { list.strictly_sorted((one, other) => one < other) }

pub fn ascending(list: [Code]) -> List<Code> {
  proved require list.all_distinct(code => code)
  claim is_ascending(result)
  claim is_permutation(result, list)

  list.sorted()
}

// Unicode calls the listed ones printable and not ignorable, but they're drawn as nothing: the
// blank Braille pattern, two blank hieroglyphs, the Khitan filler and the null notehead.
fn is_invisible(char: Char) -> Bool {
  not unicode.is_printable(char)
    or unicode.is_default_ignorable(char)
    or char is '\u{2800}' | '\u{13441}' | '\u{13442}' | '\u{16fe4}' | '\u{1d159}'
}

// Spells out each character that can't be seen, so that a misread code can't pass for the right
// one, and no code can forge a line. A backslash is spelled out too, since it begins an escape.
pub fn escape(text: Str) -> Text {
  if text.bytes.all(byte => byte is ' '..='~' and byte != '\\') { return text }
  var escaped = ""
  for char in text.chars {
    if char == '\\' or is_invisible(char) {
      escaped.add("\\u\{{Int(char).hex(1)}}")
    } else {
      escaped.push_char(char)
    }
  }

  escaped
}

expect escape("é 箱\u{1d}\\") == `é 箱\u{1d}\u{5c}`
