// Writes the slow model's deliveries as barcodes, and works out their mismatches, short dates and
// totals by the rules in README.md.
import json
import time { Date }
import ./manifests
import ./model { Delivery, Label, Serial, Step }
import ./reports { Report }
import ./sample { header }
import ./scans
import ./spellings { spell }

// Each is in ascending order. June's last day can be written in two ways.
const lots: List<Text> = ["L10", "L8", "l8"]
const products: List<Text> = ["04006381333931", "05012345678900", "15012345678907"]
const days: List<Text> = ["2027-06-29", "2027-06-30", "2027-07-01", "2028-01-01"]

const expiries: List<(Text, Text)> = [
  ("270629", "2027-06-29"),
  ("270630", "2027-06-30"),
  ("270600", "2027-06-30"),
  ("270701", "2027-07-01"),
]

type Below3 = Int where 0 <= it < 3
type Below4 = Int where 0 <= it < 4

// What's printed on a pack or a label, beside its name.
data Print { lot: Below3? = none, expiry: Below4? = none }

// `on_labels` has the manifest's Print for each of the first labels. `scanned` has one for the code
// of each of the first steps, and `places` for its found_in. The rest give no lot or date.
data Printed {
  delivery: Delivery,
  declared: [Print; 5],
  on_labels: List<Print>,
  scanned: List<Print>,
  places: List<Print>,
  good_until: Below4?,
}

// The names sort as the model's codes do. Packs share their products, and also their serials.
fn pack_fields(serial: Serial) -> List<(Str, Text)> {
  number = Int(serial.name[1]) - '0'
  [("01", products[number / 3]), ("21", ["A1", "A110L8", "a1"][number % 3])]
}

fn label_fields(label: Label) -> List<(Str, Text)> {
  match label {
    :a => [("00", "050123450000000015")]
    :b => [("00", "050123450000000022")]
    else => [("01", "15012345678907"), ("21", "K{label.name}")]
  }
}

fn name(fields: [(Str, Text)]) -> Text {
  fields.map(((number, value)) => "({number}){value}").join("")
}

fn Print.barcode(self, take fields: List<(Str, Text)>, edit seed: u64) -> Text {
  if @lot is some(at) { fields.push(("10", lots[at])) }
  if @expiry is some(at) { fields.push(("17", expiries[at].0)) }
  seed +%= 1
  spell(fields, seed)
}

fn print_at(prints: [Print], at: Int) -> Print { prints.get(at) else Print {} }

fn Printed.report(self, first_seed: u64, with_totals: Bool = false) -> Report {
  var listing = @delivery.listing(), rows: Text = header, seed = first_seed
  for label in Label.all {
    code = print_at(@on_labels, Int(label)).barcode(label_fields(label), edit seed)
    listing = listing.replace("\"{label.name}\"", json.encode(code))
  }

  for at, print in @declared {
    code = print.barcode(pack_fields(Serial.all[at]), edit seed)
    listing = listing.replace("\"{Serial.all[at].name}\"", json.encode(code))
  }

  for at, row in @delivery.rows() {
    var cells = List<Text>()
    for cell in row.trim().split(',') {
      print = print_at(if cells.size == 2 { @places } else { @scanned }, at)
      cells.push(
        if Serial.from_name(cell) is some(serial) {
          print.barcode(pack_fields(serial), edit seed)
        } else if Label.from_name(cell) is some(label) {
          print.barcode(label_fields(label), edit seed)
        } else {
          "{cell}"
        }
      )
    }

    rows.add("{cells.join(",")}\n")
  }

  manifest = manifests.parse(listing, :gs1)
  good_until = if @good_until is some(at) { Date.parse(days[at]) } else { none }
  reports.build(manifest, scans.parse(rows, manifest), good_until, with_totals)
}

// The manifest's comes first, and then those of the scans.
fn Printed.own_prints(self, serial: Serial) -> List<Print> {
  var prints: List<Print> = [print_at(@declared, Int(serial))]
  for at, step in @delivery.steps {
    if step is :in_its_case(scanned) | :found(scanned, _) and scanned == serial {
      prints.push(print_at(@scanned, at))
    }
  }

  prints
}

fn Printed.prints_on(self, label: Label) -> List<Print> {
  var prints: List<Print> = [print_at(@on_labels, Int(label))]
  for at, row in @delivery.rows() {
    cells = row.trim().split(',').list()
    if cells[1] == label.name { prints.push(print_at(@scanned, at)) }
    if cells[2] == label.name { prints.push(print_at(@places, at)) }
  }

  prints
}

// Those on the labels of the case and the pallet that the pack is declared in.
fn Printed.label_prints(self, serial: Serial) -> List<Print> {
  case = @delivery.home(serial) else return []
  pallet = @delivery.pallet(case) else return @prints_on(case)
  @prints_on(case) + @prints_on(pallet)
}

fn Printed.prints_of(self, serial: Serial) -> List<Print> {
  @own_prints(serial) + @label_prints(serial)
}

fn Printed.lots_of(self, serial: Serial) -> List<Text> {
  prints = @prints_of(serial)
  lots.filter(lot => prints.any(print => print.lot is some(at) and lots[at] == lot))
}

fn Printed.dates_of(self, serial: Serial) -> List<Text> {
  prints = @prints_of(serial)
  days.filter(day => prints.any(print => print.expiry is some(at) and expiries[at].1 == day))
}

fn Printed.packs(self) -> List<Serial> {
  Serial.all
    .filter(serial => @delivery.home(serial) is not none or @delivery.was_scanned(serial))
    .sorted_by(serial => serial.name)
}

fn Printed.mismatches(self) -> List<Text> {
  @packs()
    .filter(serial => @lots_of(serial).size >= 2 or @dates_of(serial).size >= 2)
    .map(
      serial => [
        "\{\"serial\":\"{name(pack_fields(serial))}\"",
        ",\"lots\":{json.encode(@lots_of(serial))}",
        ",\"dates\":{json.encode(@dates_of(serial))}}",
      ].join("")
    )
}

fn Printed.short_dated(self) -> List<Text> {
  at = @good_until else return []
  @packs()
    .filter(serial => @dates_of(serial).is_empty() or @dates_of(serial)[0] < days[at])
    .map(serial => {
      var entry = "\{\"serial\":\"{name(pack_fields(serial))}\""
      if @delivery.home(serial) is some(label) {
        entry.add(",\"declared_in\":\"{name(label_fields(label))}\"")
      }

      if @dates_of(serial).first() is some(day) { entry.add(",\"date\":\"{day}\"") }
      entry + "}"
    })
}

fn Printed.booked_lot(self, serial: Serial) -> Text? {
  prints = @own_prints(serial)
  own = prints[1..].filter_map(print => print.lot).min() else prints[0].lot
  at = try (own else @label_prints(serial).filter_map(print => print.lot).min())
  lots[at]
}

fn Printed.total(self, product: Text, lot: Text?) -> Text? {
  packs =
    @packs().filter(serial => pack_fields(serial)[0].1 == product and @booked_lot(serial) == lot)
  if packs.is_empty() { return none }
  var entry = "\{\"product\":\"{product}\""
  if lot is some(text) { entry.add(",\"lot\":\"{text}\"") }
  for status in ["confirmed", "inferred", "missing", "unexpected"] {
    entry.add(",\"{status}\":{packs.count(serial => @delivery.status(serial) == status)}")
  }

  entry + "}"
}

fn Printed.totals(self) -> List<Text> {
  choices: List<Text?> = lots.map(lot => some(lot)) + [none]
  products.flat_map(product => choices.filter_map(lot => @total(product, lot)))
}

// The report on the same delivery in plain codes, with each code's name, and with the model's
// mismatches and short-dated packs.
fn Printed.expected_json(self) -> Text {
  var text = json.encode(@delivery.report())
  for label in Label.all {
    text = text.replace("\"{label.name}\"", "\"{name(label_fields(label))}\"")
  }

  for serial in Serial.all {
    text = text.replace("\"{serial.name}\"", "\"{name(pack_fields(serial))}\"")
  }

  lists = "\"mismatches\":[{@mismatches().join(",")}],\"short_dated\":[{@short_dated().join(",")}]"
  text.replace(`"possible_copies"`, "{lists},\"possible_copies\"")
}

test "in any spelling, barcodes add the model's mismatches and short dates, and nothing else" (
  printed: Printed,
  seed: u64,
) {
  expect json.encode(printed.report(seed)) == printed.expected_json()
}

test "the totals are the model's, and change nothing else" (printed: Printed, seed: u64) {
  report = printed.report(seed, with_totals: true)
  list = "\"totals\":[{printed.totals().join(",")}]"
  expect json.encode(report) == printed.expected_json().replace(`"cases":`, "{list},\"cases\":")
  expect report.is_settled() == printed.report(seed).is_settled()
}

// Every case is opened and every pack is in its own, so only lots and dates are left in doubt.
test "a delivery is held by a mismatch or a short date, and by no other lot or date" (
  printed: Printed,
  is_mostly_alike: Bool,
  seed: u64,
) {
  steps = Serial.all[..5].map(serial => Step.in_its_case(serial))
    + [Step.opened(:a), :opened(:b), :opened(:c)]
  var opened = Printed { ..printed, delivery: Delivery { ..printed.delivery, steps } }
  if is_mostly_alike {
    opened.declared = [printed.declared[0]; 5]
    opened.on_labels.truncate(1)
    opened.scanned.truncate(1)
    opened.places.truncate(1)
  }

  expect opened.report(seed).is_settled()
    == (opened.mismatches().is_empty() and opened.short_dated().is_empty())
}
