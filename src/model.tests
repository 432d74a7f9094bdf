// Checks the report against a slow model, starting from the text of the two files. The model is
// written from SPEC.md and NOTES.md, and calls nothing of the program's.
import ./manifests
import ./reports
import ./scans

// There are few codes, so that scans often meet. Z and s6 are never declared.
type Label = a | b | c | p | q | z
type Serial = s1 | s2 | s3 | s4 | s5 | s6
type CaseLabel = Label where it is :a | :b | :c
type PalletLabel = Label where it is :p | :q
type Step = sealed(Label) | opened(Label) | in_its_case(Serial) | found(Serial, Label?)

data Delivery { homes: [CaseLabel; 5], pallets: [PalletLabel?; 3], steps: List<Step> }

const case_labels: [Label] = [:a, :b, :c]

fn Delivery.home(self, serial: Serial) -> Label? { try @homes.get(Int(serial)) }
fn Delivery.pallet(self, label: Label) -> Label? { try (try @pallets.get(Int(label))) }

fn Delivery.sightings(self) -> List<(Serial, Label?)> {
  @steps.filter_map(step => match step {
    :in_its_case(serial) => some((serial, @home(serial)))
    :found(serial, place) => some((serial, place))
    :sealed(_) | :opened(_) => none
  })
}

fn Delivery.was_scanned(self, serial: Serial) -> Bool {
  @sightings().any(((scanned, _)) => scanned == serial)
}

fn Delivery.is_open(self, label: Label) -> Bool {
  @steps.has(:opened(label)) or @sightings().any(((_, place)) => place == label)
}

fn Delivery.has_stray(self, label: Label) -> Bool {
  @sightings().any(((serial, place)) => {
    @home(serial) is some(home) and place != home and (home == label or @pallet(home) == label)
  })
}

fn Delivery.is_trusted(self, label: Label) -> Bool {
  if @is_open(label) or @has_stray(label) { return false }
  @steps.has(:sealed(label)) or (@pallet(label) is some(pallet) and @is_trusted(pallet))
}

fn Delivery.status(self, serial: Serial) -> Str {
  home = @home(serial) else return if @was_scanned(serial) { "unexpected" } else { "absent" }
  if @was_scanned(serial) {
    "confirmed"
  } else if @is_trusted(home) {
    "inferred"
  } else {
    "missing"
  }
}

fn Delivery.packs(self, status: Str) -> List<Text> {
  Serial.all.filter(serial => @status(serial) == status).map(serial => "{serial.name}")
}

fn Delivery.is_settled(self) -> Bool {
  Serial.all.all(serial => @status(serial) != "missing" and @status(serial) != "unexpected")
    and case_labels.all(label => @is_open(label) or @is_trusted(label))
    and not @is_open(:z)
    and not @steps.has(:sealed(:z))
}

fn Delivery.cases_json(self, pallet: Label?) -> Text {
  case_labels
    .filter(label => @pallet(label) == pallet)
    .map(label => {
      packs = Serial.all.filter(serial => @home(serial) == label).map(serial => "\"{serial.name}\"")
      "\{\"label\": \"{label.name}\", \"packs\": [{packs.join(", ")}]}"
    })
    .join(", ")
}

fn Delivery.report(self) -> reports.Report {
  pallets = [Label.p, Label.q].map(
    pallet => "\{\"label\": \"{pallet.name}\", \"cases\": [{@cases_json(pallet)}]}"
  )
  manifest =
    manifests.parse("\{\"pallets\": [{pallets.join(", ")}], \"cases\": [{@cases_json(none)}]}")
  rows = @steps.map(step => match step {
    :sealed(label) => "sealed,{label.name},\n"
    :opened(label) => "opened,{label.name},\n"
    :in_its_case(serial) => "pack,{serial.name},{@home(serial)?.name else ""}\n"
    :found(serial, place) => "pack,{serial.name},{place?.name else ""}\n"
  })

  reports.build(manifest, scans.parse("scan,code,found_in\n" + rows.join(""), manifest))
}

test "the report agrees with the model" (delivery: Delivery) {
  report = delivery.report()
  expect report.confirmed.sorted() == delivery.packs("confirmed")
  expect report.inferred.sorted() == delivery.packs("inferred")
  expect report.missing.sorted() == delivery.packs("missing")
  expect report.unexpected == delivery.packs("unexpected")

  expect report.is_settled() == delivery.is_settled()

  for label in case_labels {
    is_in_doubt = not delivery.is_open(label) and not delivery.is_trusted(label)
    expect report.cases_to_open.has(label.name) == (is_in_doubt and delivery.has_stray(label))
    expect report.cases_to_find.has(label.name) == (is_in_doubt and not delivery.has_stray(label))
    expect report.cases[label.name].missing_packs == Serial.all.count(
      serial => delivery.home(serial) == label and delivery.status(serial) == "missing"
    )
  }

  z_was_sealed = delivery.steps.has(:sealed(:z))
  expect report.cases_to_open.has("z") == (z_was_sealed and not delivery.is_open(:z))
  expect report.undeclared_labels.join(" ")
    == if z_was_sealed or delivery.is_open(:z) { "z" } else { "" }

  surprises = delivery.sightings()
    .filter(((serial, place)) => delivery.home(serial) is none or delivery.home(serial) != place)
    .map(((serial, place)) => "{serial.name} {place?.name else ""}")
  expect report.surprises.map(
    found => "{found.serial} {found.found_in.map(label => label[..]) else ""}"
  ) == Set.of(surprises).keys().sorted()
}

test "repeating and reordering the scans leaves the whole report the same" (delivery: Delivery) {
  again = Delivery { ..delivery, steps: delivery.steps.reversed() + delivery.steps }
  expect again.report() == delivery.report()
}

// Random scans seldom settle a delivery, so this starts from sealed labels and adds a few.
test "a delivery is settled when the model says so" (delivery: Delivery, unseen: Label?) {
  labels = [Label.a, :b, :c, :p, :q].filter(label => label != unseen)
  nearly = Delivery {
    ..delivery,
    steps: labels.map(label => Step.sealed(label)) + delivery.steps.first_items(2),
  }

  expect nearly.report().is_settled() == nearly.is_settled()
}
