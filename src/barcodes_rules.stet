// What a valid barcode is, as README.md describes it, for the claims on the reader. None of this
// runs, and it shares only the table of keys with the reader.
part of barcodes

spec fn digit_at(digits: [u8], at: Int) -> Int { Int(digits.get(at) else '0') - '0' }

spec fn pair_at(digits: [u8], at: Int) -> Int {
  10 * digit_at(digits, at) + digit_at(digits, at + 1)
}

// The weights are 1, 3, 1, 3 and so on, from the right.
spec fn weighted_sum(digits: [u8]) -> Int {
  range_list(0, digits.size)
    .sum(at => digit_at(digits, at) * if (digits.size - at) % 2 == 1 { 1 } else { 3 })
}

// YYMMDD, where day 00 is the month's last.
spec fn day_of(digits: [u8]) -> Date? {
  (year, month, day) = (2000 + pair_at(digits, 0), pair_at(digits, 2), pair_at(digits, 4))
  if not (2000 <= year <= 2099 and 1 <= month <= 12 and 0 <= day <= 31) { return none }
  Date.of(year, month, if day == 0 { time.days_in_month(year, month) } else { day })
}

spec fn are_digits(value: [u8], count: Int) -> Bool {
  value.size == count and every byte in value { '0' <= byte <= '9' }
}

spec fn Field.is_allowed(self) -> Bool {
  match @key {
    :container => are_digits(@value, 18) and weighted_sum(@value) % 10 == 0
    :product => are_digits(@value, 14) and weighted_sum(@value) % 10 == 0
    :expiry => are_digits(@value, 6) and day_of(@value) is not none
    :made => are_digits(@value, 6)
    else => 1 <= @value.size <= 20
      and every byte in @value.bytes { 33 <= byte <= 126 and byte != '(' and byte != ')' }
  }
}

spec fn are_allowed(fields: [Field]) -> Bool {
  (every field in fields { field.is_allowed() }) and fields.all_distinct(field => field.key)
}

// What follows the field, if the text begins with it. A raw value of varying length ends at a
// separator, and a bracketed one at the next field.
spec fn after_field(text: [u8], field: Field, style: Style) -> [u8]? {
  claim if result is some(rest) { rest.size < text.size }

  if style == :raw {
    after_key = try text.strip_prefix(field.key.number)
    rest = try after_key.strip_prefix(field.value)
    return if field.key.digits is not none or rest.is_empty() or rest[0] == 29 {
      rest
    } else {
      none
    }
  }

  opened = try text.strip_prefix("(")
  after_key = try opened.strip_prefix(field.key.number)
  closed = try after_key.strip_prefix(")")
  rest = try closed.strip_prefix(field.value)
  if rest.is_empty() or rest[0] == '(' { rest } else { none }
}

// Spare separators may come before or after any raw field.
spec fn is_written(text: [u8], fields: [Field], style: Style) -> Bool {
  decreases text.size

  if style == :raw and text.first() == 29 { return is_written(text[1..], fields, style) }
  field = fields.first() else return text.is_empty()
  after_field(text, field, style) is some(rest) and is_written(rest, fields[1..], style)
}

// The text is one way to write these fields, in this order, and they're all valid.
spec fn spells(text: [u8], fields: [Field]) -> Bool {
  are_allowed(fields)
    and (is_written(text, fields, :bracketed)
      or is_written(text, fields, :raw)
      or ((text.starts_with("]d2") or text.starts_with("]C1"))
        and is_written(text[3..], fields, :raw)))
}

// These say what the fields mean, and none depends on their order.
spec fn has_key(fields: [Field], key: Key) -> Bool { fields.any(field => field.key == key) }

spec fn are_a_pack(fields: [Field]) -> Bool {
  has_key(fields, :product) and has_key(fields, :serial) and not has_key(fields, :container)
}

spec fn are_a_container(fields: [Field]) -> Bool {
  has_key(fields, :container) and not has_key(fields, :product) and not has_key(fields, :serial)
}

spec fn give_name(fields: [Field], name: [u8]) -> Bool {
  every field in fields {
    (if field.key == :container { name == "(00)".bytes + field.value.bytes })
      and every other in fields {
        if field.key == :product and other.key == :serial {
          name == "(01)".bytes + field.value.bytes + "(21)".bytes + other.value.bytes
        }
      }
  }
}

spec fn give_batch(fields: [Field], batch: Batch) -> Bool {
  (batch.lot is not none) == has_key(fields, :lot)
    and (batch.expiry is not none) == has_key(fields, :expiry)
    and every field in fields {
      (if field.key == :lot { batch.lot is some(lot) and lot == field.value })
        and (if field.key == :expiry { batch.expiry == day_of(field.value) })
    }
}

// Two barcodes with the same fields, in any order and any spelling, are both refused or read alike.
pub proof fn spelling_changes_nothing(one: Str, other: Str, these: [Field], those: [Field]) {
  require spells(one, these), spells(other, those), is_permutation(these, those)
  claim if parse_pack(one) returns pack { parse_pack(other) == pack }
  claim if parse_label(one) returns label { parse_label(other) == label }

  // Without these, the proof needs a long search.
  prove every field in these { those.has(field) }
  prove every field in those { these.has(field) }
  prove every key: Key { has_key(these, key) == has_key(those, key) }
}

// The harm: a pack is counted as another, because their products or serials run together.
pub proof fn different_packs_have_different_names(
  one: Str,
  other: Str,
  these: [Field],
  those: [Field],
  a: Field,
  b: Field,
) {
  require spells(one, these), spells(other, those), these.has(a), those.has(b)
  require a.key == b.key, a.key is :product | :serial, a.value != b.value
  claim if parse_pack(one) returns this {
    if parse_pack(other) returns that { this.name != that.name }
  }
}

// A pack's name begins with "(01)" and then its product's 14 digits, as `give_name` says.
pub spec fn is_of_product(name: [u8], product: [u8]) -> Bool {
  name.slice("(01)".size, "(01)".size + 14) == product
}

// So a pack's name tells its product, which is its field 01 and nothing else.
pub proof fn a_name_has_its_product(text: Str, fields: [Field], field: Field, product: Text) {
  require spells(text, fields), fields.has(field), field.key == :product
  claim if parse_pack(text) returns pack {
    is_of_product(pack.name, product) == (product == field.value)
  }
}
