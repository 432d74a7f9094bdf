// Reads a GS1 barcode, whether it's bracketed or raw, and in whatever order it has its fields.
part barcodes_proofs, barcodes_rules

import time { Date }
import ./codes { Batch, Code, Label, Pack }

const product_digits = 14

// A value has that many digits, or else varies in length. 710 to 715 are national product numbers.
pub table Key | number: Str | digits: Size? = none {
  container   | "00"        | 18
  product     | "01"        | product_digits
  lot         | "10"
  made        | "11"        | 6
  expiry      | "17"        | 6
  serial      | "21"
  national_0  | "710"
  national_1  | "711"
  national_2  | "712"
  national_3  | "713"
  national_4  | "714"
  national_5  | "715"
}

pub data Field { key: Key, value: Str }

pub type Flaw = unknown_field | repeated(Key) | bad_value(Key) | not_a_pack | not_a_label

pub fn Flaw.message(self) -> Text {
  match self {
    :unknown_field => "has an unknown field"
    :repeated(key) => "has field {key.number} twice"
    :bad_value(key) => "must have {key.describe_value()} in field {key.number}"
    :not_a_pack => "must have fields 01 and 21, without 00, to be a pack's"
    :not_a_label => "must have fields 01 and 21 without 00, or 00 without either"
  }
}

table Key.describe_value(self) -> Str {
  :container => "18 digits that end in the right check digit"
  :product   => "14 digits that end in the right check digit"
  :made      => "six digits"
  :expiry    => "a real day, as YYMMDD,"
  else       => "1 to 20 visible ASCII characters, without round brackets,"
}

const separator: u8 = 29

type Style = bracketed | raw

// This and the next return the first field, which may be invalid, and the text after it.
fn first_bracketed(text: Str) -> (Field, Str) {
  claim if succeeds { after_field(text, result.0, :bracketed) == result.1.bytes }
  claim every field: Field {
    if field.is_allowed() and after_field(text, field, :bracketed) is not none {
      succeeds and result.0 == field
    }
  }

  opened = text.strip_prefix("(") else fail Flaw.unknown_field
  (key, after_key) = split_key(opened)
  closed = after_key.strip_prefix(")") else fail Flaw.unknown_field
  end = closed.find_or_end('(')
  (Field { key, value: closed[..end] }, closed[end..])
}

fn first_raw(text: Str) -> (Field, Str) {
  claim if succeeds { after_field(text, result.0, :raw) == result.1.bytes }
  claim every field: Field {
    if field.is_allowed() and after_field(text, field, :raw) is not none {
      succeeds and result.0 == field
    }
  }

  (key, after_key) = split_key(text)
  end = key.digits else after_key.find_or_end(separator)
  value = after_key.slice(0, end) else fail Flaw.bad_value(key)
  (Field { key, value }, after_key[end..])
}

fn split_fields(text: Str, style: Style) -> List<Field> {
  claim if succeeds { are_allowed(result) and is_written(text, result, style) }
  claim every meant: List<Field> {
    if are_allowed(meant) and is_written(text, meant, style) { succeeds and result == meant }
  }

  var fields = List<Field>(), rest = text
  while not rest.is_empty() {
    // Only valid fields that are written there have been read, and no valid spelling is ruled out.
    invariant are_allowed(fields)
    invariant reads_only_what_is_written(text, fields, rest, style)
    invariant every meant: List<Field> {
      if are_allowed(meant) and is_written(text, meant, style) {
        fields.is_prefix_of(meant) and is_written(rest, meant[fields.size..], style)
      }
    }

    if style == :raw and rest[0] == separator {
      rest = rest[1..]
      continue
    }

    (field, after) = if style == :raw { first_raw(rest) } else { first_bracketed(rest) }
    if not field.is_valid() { fail Flaw.bad_value(field.key) }
    if fields.any(earlier => earlier.key == field.key) { fail Flaw.repeated(field.key) }
    proof one_more_field(text, fields, rest, field, after, style)
    fields.push(field)
    rest = after
  }

  proof nothing_is_left(text, fields, style)
  fields
}

// No field's number begins with another's, so at most one fits.
fn split_key(text: Str) -> (Key, Str) {
  claim if succeeds { text.bytes == result.0.number.bytes + result.1.bytes }
  claim every key: Key {
    if text.starts_with(key.number) { succeeds and result.0 == key }
  }

  key = Key.all.first_where(key => text.starts_with(key.number)) else fail Flaw.unknown_field
  (key, text[key.number.size..])
}

fn split(text: Str) -> List<Field> {
  claim if succeeds { spells(text, result) }
  claim every meant: List<Field> {
    if spells(text, meant) { succeeds and result == meant }
  }

  if text.starts_with("(") { return split_fields(text, :bracketed) }
  split_fields(text.strip_prefix("]d2") else text.strip_prefix("]C1") else text, :raw)
}

fn has_right_check_digit(digits: [u8]) -> Bool {
  claim result == (weighted_sum(digits) % 10 == 0)

  var total = 0
  for at, digit in digits {
    total += (Int(digit) - '0') * if (digits.size - at) % 2 == 1 { 1 } else { 3 }
  }

  total % 10 == 0
}

fn parse_expiry(digits: [u8]) -> Date? {
  claim if are_digits(digits, 6) { result == day_of(digits) }

  number = try digits.parse_digits(10)
  (year, month, day) = (2000 + number / 10_000, number / 100 % 100, number % 100)
  if not (1 <= month <= 12) { return none }
  Date.of(year, month, if day == 0 { time.days_in_month(year, month) } else { day })
}

fn Field.is_valid(self) -> Bool {
  claim result == @is_allowed()

  digits = @key.digits else return 1 <= @value.size <= 20
    and @value.bytes.all(byte => byte is '!'..='~' and byte is not '(' | ')')

  @value.size == digits and @value.bytes.all(byte => byte.is_digit()) and match @key {
    :container | :product => has_right_check_digit(@value)
    :expiry => parse_expiry(@value) is not none
    else => true
  }
}

fn value_of(fields: [Field], key: Key) -> Str? {
  fields.first_where(field => field.key == key)?.value
}

fn pack_name(fields: [Field]) -> Code? {
  if value_of(fields, :container) is not none { return none }
  "(01){try value_of(fields, :product)}(21){try value_of(fields, :serial)}"
}

// The digits of field 01, from a name that `parse_pack` gave. `pack_name` puts them first.
pub fn product_of(name: Code) -> Str {
  claim is_of_product(name, result)

  start = "(01)".size
  name[start..start + product_digits]
}

fn container_name(fields: [Field]) -> Code? {
  if fields.any(field => field.key is :product | :serial) { return none }
  "(00){try value_of(fields, :container)}"
}

fn batch_in(fields: [Field]) -> Batch {
  expiry = if value_of(fields, :expiry) is some(digits) { parse_expiry(digits) } else { none }
  Batch { lot: value_of(fields, :lot), expiry }
}

pub fn parse_pack(text: Str) -> Pack {
  claim if succeeds {
    any fields: List<Field> { spells(text, fields) }
  }

  claim every fields: List<Field> {
    if spells(text, fields) {
      succeeds == are_a_pack(fields)
        and if succeeds {
          give_name(fields, result.name) and give_batch(fields, result.batch)
        }
    }
  }

  fields = split(text)
  name = pack_name(fields) else fail Flaw.not_a_pack
  Pack { name, batch: batch_in(fields) }
}

pub fn parse_label(text: Str) -> Label {
  claim if succeeds {
    any fields: List<Field> { spells(text, fields) }
  }

  claim every fields: List<Field> {
    if spells(text, fields) {
      succeeds == (are_a_pack(fields) or are_a_container(fields))
        and if succeeds {
          give_name(fields, result.name) and give_batch(fields, result.batch)
        }
    }
  }

  fields = split(text)
  name = pack_name(fields) else container_name(fields) else fail Flaw.not_a_label
  Label { name, batch: batch_in(fields) }
}
