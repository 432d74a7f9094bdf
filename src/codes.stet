import unicode

// A pack's serial number, or the label of a case or a pallet. Capitals and leading zeros count.
pub type Code = Text where not it.is_empty()

// Both accounts are read through this, so that padding in one can't hide a match with the other.
pub fn parse(written: Str) -> Code? {
  claim if result is some(code) {
    code == unicode.trim(written)
  } else {
    unicode.trim(written) == ""
  }

  Code.of(unicode.trim(written))
}

expect parse(" 007a\u{a0}") == "007a"
expect parse(" \t") is none
