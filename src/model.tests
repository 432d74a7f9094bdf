// Checks the report against a slow model, starting from the text of the two files. The model is
// written from SPEC.md and NOTES.md, and calls nothing of the program's.
import json
import ./manifests
import ./reports
import ./sample { header }
import ./scans
import ./trust { Standing }

// There are few codes, so that scans often meet. The supplier lists them in this order, which isn't
// alphabetical, and never declares z, y, s6 or s0.
pub type Label = b | c | a | q | p | z | y
pub type Serial = s3 | s1 | s5 | s2 | s4 | s6 | s0
pub type CaseLabel = Label where it is :a | :b | :c
pub type PalletLabel = Label where it is :p | :q
pub type CaseOrUndeclared = Label where it is not :p | :q
pub type PalletOrUndeclared = Label where it is not :a | :b | :c

pub type Step =
  | sealed(Label)
  | opened(Label)
  | sealed_on(CaseOrUndeclared, PalletOrUndeclared)
  | opened_on(CaseOrUndeclared, PalletOrUndeclared)
  | in_its_case(Serial)
  | found(Serial, Label?)

pub data Delivery { homes: [CaseLabel; 5], pallets: [PalletLabel?; 3], steps: List<Step> }

const case_labels: [Label] = [:b, :c, :a]
const pallet_labels: [Label] = [:q, :p]
const undeclared_labels: [Label] = [:y, :z]  // in alphabetical order

pub fn Delivery.home(self, serial: Serial) -> Label? { try @homes.get(Int(serial)) }
pub fn Delivery.pallet(self, label: Label) -> Label? { try (try @pallets.get(Int(label))) }

fn Delivery.sightings(self) -> List<(Serial, Label?)> {
  @steps.filter_map(step => match step {
    :in_its_case(serial) => some((serial, @home(serial)))
    :found(serial, place) => some((serial, place))
    :sealed(_) | :opened(_) | :sealed_on(_, _) | :opened_on(_, _) => none
  })
}

pub fn Delivery.was_scanned(self, serial: Serial) -> Bool {
  @sightings().any(((scanned, _)) => scanned == serial)
}

fn Delivery.is_sealed(self, label: Label) -> Bool {
  @steps.has(:sealed(label)) or @steps.any(step => step is :sealed_on(case, _) and case == label)
}

// For each case that was found off its own pallet, where it was found and where it was declared.
fn Delivery.disturbed_pallets(self) -> List<Label> {
  var pallets = List<Label>()
  for step in @steps {
    if step is :sealed_on(case, pallet) | :opened_on(case, pallet) and @pallet(case) != pallet {
      pallets.push(pallet)
      if @pallet(case) is some(own) { pallets.push(own) }
    }
  }

  pallets
}

fn Delivery.is_open(self, label: Label) -> Bool {
  @steps.has(:opened(label))
    or @steps.any(step => step is :opened_on(case, _) and case == label)
    or @sightings().any(((_, place)) => place == label)
    or @disturbed_pallets().has(label)
}

fn Delivery.has_stray(self, label: Label) -> Bool {
  @sightings().any(((serial, place)) => {
    @home(serial) is some(home) and place != home and (home == label or @pallet(home) == label)
  })
}

fn Delivery.is_trusted(self, label: Label) -> Bool {
  if @is_open(label) or @has_stray(label) { return false }
  @is_sealed(label) or (@pallet(label) is some(pallet) and @is_trusted(pallet))
}

pub fn Delivery.status(self, serial: Serial) -> Str {
  home = @home(serial) else return if @was_scanned(serial) { "unexpected" } else { "absent" }
  if @was_scanned(serial) {
    "confirmed"
  } else if @is_trusted(home) {
    "inferred"
  } else {
    "missing"
  }
}

fn Delivery.standing(self, label: Label) -> Standing {
  if @is_open(label) { return :opened }
  if @has_stray(label) { return :lost_a_pack }
  if @is_sealed(label) { return :sealed }
  if @is_trusted(label) { return :on_sealed_pallet }
  is_doubtful = @pallet(label) is some(pallet) and (@is_open(pallet) or @has_stray(pallet))
  if is_doubtful { :on_doubtful_pallet } else { :not_seen }
}

fn Delivery.was_seen(self, label: Label) -> Bool { @is_open(label) or @is_sealed(label) }

fn Delivery.cases_on(self, pallet: Label?) -> List<Label> {
  case_labels.filter(label => @pallet(label) == pallet)
}

fn Delivery.packs_in(self, label: Label) -> List<Serial> {
  Serial.all.filter(serial => @home(serial) == label)
}

// In the supplier's order.
fn Delivery.cases(self) -> List<Label> {
  pallet_labels.flat_map(pallet => @cases_on(pallet)) + @cases_on(none)
}

// The declared packs in the supplier's order, and then the others in alphabetical order.
fn Delivery.packs(self, status: Str) -> List<Text> {
  (@cases().flat_map(label => @packs_in(label)) + [Serial.s0, :s6])
    .filter(serial => @status(serial) == status)
    .map(serial => "{serial.name}")
}

fn Delivery.missing_packs(self, label: Label) -> Int {
  @packs_in(label).count(serial => @status(serial) == "missing")
}

// The unopened cases that aren't trusted, with the most missing packs first.
fn Delivery.cases_in_doubt(self) -> List<Label> {
  [5, 4, 3, 2, 1, 0]
    .flat_map(count => @cases().filter(label => @missing_packs(label) == count))
    .filter(label => not @is_open(label) and not @is_trusted(label))
}

// Loose comes first, and then the labels in alphabetical order.
fn Delivery.places(self, serial: Serial) -> List<Text> {
  labels = Label.all.filter(label => @sightings().has((serial, some(label))))
  loose: List<Text> = if @sightings().has((serial, none)) { ["loose"] } else { [] }
  loose + names(labels).sorted()
}

fn Delivery.possible_copies(self) -> List<Serial> {
  Serial.all.filter(serial => @places(serial).size >= 2).sorted_by(serial => serial.name)
}

pub fn Delivery.is_settled(self) -> Bool {
  Serial.all.all(serial => @status(serial) != "missing" and @status(serial) != "unexpected")
    and case_labels.all(label => @is_open(label) or @is_trusted(label))
    and not undeclared_labels.any(label => @was_seen(label))
    and @possible_copies().is_empty()
}

fn names(labels: [Label]) -> List<Text> { labels.map(label => "{label.name}") }

fn Delivery.cases_json(self, pallet: Label?) -> Text {
  @cases_on(pallet)
    .map(label => {
      packs = @packs_in(label).map(serial => "\"{serial.name}\"")
      "\{\"label\": \"{label.name}\", \"packs\": [{packs.join(", ")}]}"
    })
    .join(", ")
}

pub fn Delivery.listing(self) -> Text {
  pallets = pallet_labels.map(
    pallet => "\{\"label\": \"{pallet.name}\", \"cases\": [{@cases_json(pallet)}]}"
  )
  "\{\"pallets\": [{pallets.join(", ")}], \"cases\": [{@cases_json(none)}]}"
}

pub fn Delivery.rows(self) -> List<Text> {
  @steps.map(step => match step {
    :sealed(label) => "sealed,{label.name},\n"
    :opened(label) => "opened,{label.name},\n"
    :sealed_on(label, pallet) => "sealed,{label.name},{pallet.name}\n"
    :opened_on(label, pallet) => "opened,{label.name},{pallet.name}\n"
    :in_its_case(serial) => "pack,{serial.name},{@home(serial)?.name else ""}\n"
    :found(serial, place) => "pack,{serial.name},{place?.name else ""}\n"
  })
}

pub fn Delivery.report(self) -> reports.Report {
  manifest = manifests.parse(@listing())
  reports.build(manifest, scans.parse(header + @rows().join(""), manifest))
}

test "the report agrees with the model" (delivery: Delivery) {
  report = delivery.report()
  expect report.confirmed == delivery.packs("confirmed")
  expect report.inferred == delivery.packs("inferred")
  expect report.missing == delivery.packs("missing")
  expect report.unexpected == delivery.packs("unexpected")
  expect report.is_settled() == delivery.is_settled()

  expect report.cases.keys() == names(delivery.cases())
  for label in case_labels {
    summary = report.cases[label.name]
    expect summary.pallet == delivery.pallet(label)?.name
    expect summary.standing == delivery.standing(label)
    expect summary.missing_packs == delivery.missing_packs(label)
  }

  in_doubt = delivery.cases_in_doubt()
  undeclared = undeclared_labels.filter(label => delivery.was_seen(label))
  expect report.cases_to_open
    == names(in_doubt.filter(label => delivery.has_stray(label)))
      + names(undeclared.filter(label => not delivery.is_open(label)))
  expect report.cases_to_find == names(in_doubt.filter(label => not delivery.has_stray(label)))
  expect report.undeclared_labels == names(undeclared)

  expect report.possible_copies.map(
    found => "{found.serial}:{if found.loose { "loose " } else { "" }}{found.found_in.join(" ")}"
  ) == delivery.possible_copies().map(serial => "{serial.name}:{delivery.places(serial).join(" ")}")

  for found in report.surprises {
    expect Serial.from_name(found.serial) is some(serial)
      and found.declared_in == delivery.home(serial)?.name
  }

  surprises = delivery.sightings()
    .filter(((serial, place)) => delivery.home(serial) is none or delivery.home(serial) != place)
    .map(((serial, place)) => "{serial.name} {place?.name else ""}")
  expect report.surprises.map(
    found => "{found.serial} {found.found_in.map(label => label[..]) else ""}"
  ) == Set.of(surprises).keys().sorted()
}

test "repeating and reordering the scans leaves the whole report the same" (delivery: Delivery) {
  again = Delivery { ..delivery, steps: delivery.steps.reversed() + delivery.steps }

  // `==` ignores a Map's order
  expect json.encode(again.report()) == json.encode(delivery.report())
}

// Random scans seldom settle a delivery, so this starts from sealed labels and adds a few.
test "a delivery is settled when the model says so" (delivery: Delivery, unseen: Label?) {
  labels = [Label.a, :b, :c, :p, :q].filter(label => label != unseen)
  nearly = Delivery {
    ..delivery,
    steps: labels.map(label => Step.sealed(label)) + delivery.steps.first_items(2),
  }

  expect nearly.report().is_settled() == nearly.is_settled()
}

// With every case opened and every pack in its own, no case or pack is left in doubt.
test "one more scan of a pack holds a delivery, unless it's a repeat" (
  delivery: Delivery,
  serial: Serial,
  place: Label?,
) {
  packs = Serial.all.filter(declared => delivery.home(declared) is not none)
  steps =
    case_labels.map(label => Step.opened(label)) + packs.map(declared => Step.in_its_case(declared))
  expect Delivery { ..delivery, steps }.report().is_settled()

  again = Delivery { ..delivery, steps: steps + [Step.found(serial, place)] }
  expect again.report().is_settled() == (packs.has(serial) and place == delivery.home(serial))
}

// This doesn't ask the model. Only the stray case has its own label scanned.
test "once a case is found off its pallet, no pack is inferred from either pallet's label" (
  delivery: Delivery,
  stray: CaseOrUndeclared,
  found_on: PalletOrUndeclared,
) {
  if delivery.pallet(stray) == found_on { return }
  row = each(Step.sealed_on(stray, found_on), Step.opened_on(stray, found_on))
  report = Delivery { ..delivery, steps: [:sealed(:p), row, :sealed(:q)] }.report()
  for serial in Serial.all {
    if delivery.home(serial) is some(case) and case != stray {
      pallet = delivery.pallet(case)
      is_vouched_for =
        pallet is not none and pallet != found_on and pallet != delivery.pallet(stray)
      expect report.inferred.has(serial.name) == is_vouched_for
    }
  }
}
