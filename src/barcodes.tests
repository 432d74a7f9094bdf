import ./spellings { spell }

const product = "05012345678900"
const container = "050123450000000015"
const a1 = "(01){product}(21)A1"

fn show(pack: Pack) -> Text {
  expiry = if pack.batch.expiry is some(date) { "{date}" } else { "-" }
  "{pack.name} {pack.batch.lot.map(lot => lot[..]) else "-"} {expiry}"
}

test "reads a pack's name, lot and date, however they're spelled" {
  text = each(
    "(01){product}(21)A1(10)L7(17)270731",
    "(17)270700(710)X(10)L7(21)A1(11)999999(715)X(01){product}",
    "]d201{product}1727073110L7\u{1d}21A1",
    "]C1\u{1d}21A1\u{1d}\u{1d}01{product}\u{1d}112601157101234567\u{1d}10L7\u{1d}17270731\u{1d}",
  )

  expect show(parse_pack(text)) == "{a1} L7 2027-07-31"
  expect parse_label(text) == Label { name: a1, batch: parse_pack(text).batch }
}

test "a container is a label, and not a pack" {
  text = each("(00){container}", "]C100{container}", "(10)L7(00){container}(17)200100")
  expect parse_label(text).name == "(00){container}"
  expect parse_pack(text) fails :not_a_pack
}

test "a container's label has its lot and date" {
  expect parse_label("(10)L7(00){container}(17)200100").batch
    == Batch { lot: "L7", expiry: Date.of(2020, 1, 31) }
  expect parse_label("(00){container}(11)200101").batch == Batch {}
}

test "refuses every other mix of the fields that make a name" {
  text = each(
    "(01){product}",
    "(21)A1",
    "(10)L7",
    "(00){container}{a1}",
    "(00){container}(01){product}",
    "(00){container}(21)A1",
    "]d2",
    "\u{1d}",
  )

  expect parse_pack(text) fails :not_a_pack
  expect parse_label(text) fails :not_a_label
}

test "refuses an unknown field, or a mix of the two spellings" {
  text = each(
    "S11",
    "{a1}(30)1",
    "{a1}(716)1",
    "{a1}(71)01",
    "{a1}(100)1",
    "{a1}(",
    "{a1}(10",
    "]d2{a1}",
    "\u{1d}{a1}",
    "]D201{product}21A1",
    "]d2]d201{product}21A1",
    "\u{1d}]d201{product}21A1",
    "01{product}(21)A1",
    "01{product}21A1\u{1d}7",
  )

  expect parse_label(text) fails :unknown_field
}

test "refuses a repeated field, even one that's ignored or has the same value" {
  expect parse_pack("{a1}(21){each("A1", "A2")}") fails :repeated(:serial)
  expect parse_label("00{container}1126011511260115") fails :repeated(:made)
  expect parse_pack("{a1}(712)X(711)X(712)X") fails :repeated(:national_2)
}

test "a value of varying length has 1 to 20 visible characters, without round brackets" {
  number = each("10", "710", "711", "712", "713", "714", "715")
  good = each("a", "!\"',\\[]~", "12345678901234567890")
  expect parse_pack("(01){product}(21){good}({number}){good}").name == "(01){product}(21){good}"

  bad = each("", "123456789012345678901", "A 1", "A)", "é", "\u{7f}")
  expect parse_pack("(01){product}(21){bad}") fails :bad_value(:serial)
  expect parse_label("{a1}({number}){bad}") fails :bad_value(_)
  expect parse_label("00{container}{number}{bad}") fails :bad_value(_)
}

test "a bracketed value has no separator, and a raw one no bracket" {
  expect parse_pack(each("{a1}\u{1d}", "01{product}21A1(10)L7")) fails :bad_value(:serial)
}

test "a value of fixed length has just that many digits" {
  bad = each("", "26011", "2601é", "26011é", "+26011", "26011x", "260\u{1d}115")
  expect parse_label(each("{a1}(11){bad}", "00{container}11{bad}")) fails :bad_value(:made)
  expect parse_label("{a1}(11)2601155") fails :bad_value(:made)
  expect parse_label("(01)5012345678900(21)A1") fails :bad_value(:product)
}

test "any one wrong digit in a product or a container is noticed" {
  (number, digits, rest) = each(("01", product, "21A1"), ("00", container, ""))
  at = each(0..digits.size)
  changed = "{digits[..at]}{each(0..10)}{digits[at + 1..]}"
  if changed == digits { return }
  expect parse_label("{number}{changed}{rest}") fails :bad_value(_)
}

test "an expiry is a real day in 20YY, and day 00 is the month's last" {
  (written, day) = each(
    ("000200", "2000-02-29"),
    ("270200", "2027-02-28"),
    ("280200", "2028-02-29"),
    ("280229", "2028-02-29"),
    ("270400", "2027-04-30"),
    ("270101", "2027-01-01"),
    ("991200", "2099-12-31"),
  )

  expect show(parse_pack("{a1}(17){written}")) == "{a1} - {day}"

  bad = each("270229", "270431", "270132", "271300", "270001", "270000")
  expect parse_label("(00){container}(17){bad}") fails :bad_value(:expiry)
}

test "a dropped separator can pass for part of a value" {
  expect show(parse_pack("01{product}21A110L7")) == "{a1}10L7 - -"
}

// These look like the other parts of a barcode.
type Scrap = Text where it is "21" | "10" | "01" | "17" | "710" | "]d2" | "A" | "a" | "~" | "0"
type Value = List<Scrap> where 1 <= it.size <= 6

test "every spelling reads the same" (serial: Value, lot: Value?, national: Value?, seed: u64) {
  var fields: List<(Str, Text)> = [("01", product), ("21", serial.join("")), ("17", "280200")]
  if lot is some(scraps) { fields.push(("10", scraps.join(""))) }
  if national is some(scraps) { fields.extend([("713", scraps.join("")), ("11", "211021")]) }
  expect show(parse_pack(spell(fields, seed)))
    == "(01){product}(21){serial.join("")} {lot.map(scraps => scraps.join("")) else "-"} 2028-02-29"
}

test "a damaged barcode is refused, or has a name that reads as itself" (
  seed: u64,
  at: u8,
  lost: Bool,
  added: Text,
) {
  text = spell([("01", product), ("21", "A1"), ("10", "L7"), ("17", "270731")], seed)
  cut = at % text.size
  label = parse_label(text[..cut] + added + text[cut + Int(lost)..]) catch _ { return }
  expect parse_label(label.name).name == label.name
}
