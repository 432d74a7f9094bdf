// The supplier's account of a delivery: which packs are in each case, and which cases on each
// pallet.
import json { Json }
import ./codes { Batch, Code, Label, Pack }
import ./notations { BadBarcode, Notation }

pub type Kind = pack | case | pallet
pub data Case { pallet: Code? }

// Each collection is in the supplier's order. Only codes with a lot or a date have a batch.
pub type Manifest {
  pub readonly notation: Notation,                // the scans have to be read in this one too
  pub readonly case_of: Map<Code, Code> = Map(),  // by the pack's serial number
  pub readonly cases: Map<Code, Case> = Map(),
  pub readonly pallets: Set<Code> = Set(),
  pub readonly pack_batches: Map<Code, Batch> = Map(),
  pub readonly label_batches: Map<Code, Batch> = Map(),
}
  claim every _, label in @case_of { @cases.has(label) }
  claim every serial, _ in @pack_batches { @case_of.has(serial) }
  claim every label, _ in @label_batches { @cases.has(label) or @pallets.has(label) }

  // A code stands for one thing.
  claim every serial, _ in @case_of { not @cases.has(serial) and not @pallets.has(serial) }
  claim every label, _ in @cases { not @pallets.has(label) }

pub fn Manifest.kind_of(self, code: Code) -> Kind? {
  if @case_of.has(code) { return :pack }
  if @cases.has(code) { return :case }
  if @pallets.has(code) { return :pallet }
  none
}

// The file's shape. Its own `cases` are those that came on no pallet.
data Listing { pallets: List<ListedPallet> = [], cases: List<ListedCase> = [] }
data ListedPallet { label: Text, cases: List<ListedCase> }
data ListedCase { label: Text, packs: List<Text> }
Listing is Json

spec fn serial_in(written: Str, notation: Notation) -> Text {
  if notation.pack_in(written) is some(pack) { pack.name } else { "" }
}

spec fn label_in(written: Str, notation: Notation) -> Text {
  if notation.label_in(written) is some(label) { label.name } else { "" }
}

spec fn ListedCase.serials(self, notation: Notation) -> [Text] {
  @packs.map(written => serial_in(written, notation))
}

spec fn serials_in(cases: [ListedCase], notation: Notation) -> [Text] {
  cases.flat_map(case => case.serials(notation))
}

spec fn labels_of(cases: [ListedCase], notation: Notation) -> [Text] {
  cases.map(case => label_in(case.label, notation))
}

spec fn Manifest.has_pack(self, written: Str, label: Code) -> Bool {
  @notation.pack_in(written) is some(pack)
    and @case_of.get(pack.name) == label
    and (@pack_batches.get(pack.name) else Batch {}) == pack.batch
}

spec fn Manifest.has_label_batch(self, label: Label) -> Bool {
  (@label_batches.get(label.name) else Batch {}) == label.batch
}

// The case is on that pallet, and each of its packs is in it. Each has its own lot and date.
spec fn Manifest.has_case(self, listed: ListedCase, pallet: Code?) -> Bool {
  @notation.label_in(listed.label) is some(label)
    and @cases.get(label.name) == Case { pallet }
    and @has_label_batch(label)
    and every written in listed.packs { @has_pack(written, label.name) }
}

spec fn Manifest.has_pallet(self, listed: ListedPallet) -> Bool {
  @notation.label_in(listed.label) is some(label)
    and @pallets.has(label.name)
    and @has_label_batch(label)
    and every case in listed.cases { @has_case(case, label.name) }
}

// Everything is where the supplier put it. Nothing is dropped, added, merged or reordered.
spec fn Manifest.is_copy_of(self, pallets: [ListedPallet], loose: [ListedCase]) -> Bool {
  @pallets.keys() == pallets.map(pallet => label_in(pallet.label, @notation))
    and @cases.keys()
      == pallets.flat_map(pallet => labels_of(pallet.cases, @notation))
        + labels_of(loose, @notation)
    and @case_of.keys()
      == pallets.flat_map(pallet => serials_in(pallet.cases, @notation))
        + serials_in(loose, @notation)
    and (every pallet in pallets { @has_pallet(pallet) })
    and (every case in loose { @has_case(case, none) })
}

spec fn Manifest.keeps(self, before: Manifest) -> Bool {
  @notation == before.notation
    and (every serial, label in before.case_of {
      @case_of.get(serial) == label and @pack_batches.get(serial) == before.pack_batches.get(serial)
    })
    and (every label, case in before.cases {
      @cases.get(label) == case and @label_batches.get(label) == before.label_batches.get(label)
    })
    and (every label in before.pallets {
      @label_batches.get(label) == before.label_batches.get(label)
    })
}

// `place` is where the listing has the code, as in "in case C1".
pub type Problem =
  | blank(kind: Kind, place: Text)
  | bad_barcode(cause: BadBarcode, place: Text)
  | repeated(code: Code, place: Text)
  | no_packs

pub fn Problem.message(self) -> Text {
  match self {
    :blank(kind, place) => "a {kind.name} {place} has a blank code"
    :bad_barcode(cause, place) => "{place}, {cause.message()}"
    :repeated(code, place) => "{code} is declared a second time, {place}"
    :no_packs => "the manifest declares no packs"
  }
}

// A code that's declared twice is refused, since no scan could say which of the two was seen.
fn Manifest.check_new(self, name: Code, place: Str) {
  if @kind_of(name) is not none { fail Problem.repeated(name, place) }
}

fn Manifest.new_label(self, written: Str, kind: Kind, place: Str) -> Label {
  code = codes.parse(written) else fail Problem.blank(kind, place)
  label = @notation.read_label(code) catch cause { fail Problem.bad_barcode(cause, place) }
  @check_new(label.name, place)
  label
}

fn Manifest.new_pack(self, written: Str, place: Str) -> Pack {
  code = codes.parse(written) else fail Problem.blank(:pack, place)
  pack = @notation.read_pack(code) catch cause { fail Problem.bad_barcode(cause, place) }
  @check_new(pack.name, place)
  pack
}

fn Manifest.add_case(edit self, listed: ListedCase, pallet: Code?) {
  claim if succeeds { @has_case(listed, pallet) and @keeps(old self) }
  claim if succeeds {
    @cases.keys() == (old @cases).keys() + [label_in(listed.label, @notation)]
  }

  claim if succeeds {
    @case_of.keys() == (old @case_of).keys() + listed.serials(@notation)
  }

  claim identical(@pallets, old @pallets)

  place = if pallet is some(label) { "on pallet {label}" } else { "among the cases on no pallet" }
  Label { name: label, batch: on_label } = take @new_label(listed.label, :case, place)
  @cases[label] = Case { pallet }
  if on_label != (Batch {}) { @label_batches[label] = on_label }

  inside = "in case {label}"
  for at, written in listed.packs {
    invariant @keeps(old self)
    invariant @case_of.keys()
      == (old @case_of).keys() + listed.packs[..at].map(written => serial_in(written, @notation))
    invariant every done in listed.packs[..at] { @has_pack(done, label) }

    Pack { name, batch } = take @new_pack(written, inside)
    if batch != (Batch {}) { @pack_batches[name] = batch }
    @case_of[name] = label
  }
}

fn Manifest.add_cases(edit self, cases: [ListedCase], pallet: Code?) {
  claim if succeeds {
    @keeps(old self) and every listed in cases { @has_case(listed, pallet) }
  }

  claim if succeeds {
    @cases.keys() == (old @cases).keys() + labels_of(cases, @notation)
  }

  claim if succeeds {
    @case_of.keys() == (old @case_of).keys() + serials_in(cases, @notation)
  }

  claim identical(@pallets, old @pallets)

  for at, listed in cases {
    invariant every done in cases[..at] { @has_case(done, pallet) }
    invariant @cases.keys() == (old @cases).keys() + labels_of(cases[..at], @notation)
    invariant @case_of.keys() == (old @case_of).keys() + serials_in(cases[..at], @notation)

    @add_case(listed, pallet)
  }
}

fn from_listing(listing: Listing, notation: Notation) -> Manifest {
  claim if succeeds { result.notation == notation }
  claim if succeeds { result.is_copy_of(listing.pallets, listing.cases) }

  var manifest = Manifest { notation }
  for at, pallet in listing.pallets {
    invariant manifest.notation == notation
    invariant manifest.pallets.keys()
      == listing.pallets[..at].map(done => label_in(done.label, notation))
    invariant manifest.cases.keys()
      == listing.pallets[..at].flat_map(done => labels_of(done.cases, notation))
    invariant manifest.case_of.keys()
      == listing.pallets[..at].flat_map(done => serials_in(done.cases, notation))
    invariant every done in listing.pallets[..at] { manifest.has_pallet(done) }

    label = manifest.new_label(pallet.label, :pallet, "among the pallets")
    manifest.pallets.add(label.name)
    if label.batch != (Batch {}) { manifest.label_batches[label.name] = label.batch }
    manifest.add_cases(pallet.cases, label.name)
  }

  manifest.add_cases(listing.cases, none)
  manifest
}

pub spec fn Manifest.is_read_from(self, source: [u8]) -> Bool {
  json.decode_strict<Listing>(source) returns listing
    and @is_copy_of(listing.pallets, listing.cases)
}

// Unknown fields are refused, since a misspelled "pallets" would otherwise declare nothing.
pub fn parse(source: [u8], notation: Notation = :plain) -> Manifest {
  claim if succeeds { result.notation == notation and result.is_read_from(source) }
  claim if succeeds { result.case_of.size > 0 }

  manifest = from_listing(json.decode_strict<Listing>(source), notation)
  if manifest.case_of.is_empty() { fail Problem.no_packs }
  manifest
}
