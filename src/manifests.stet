// The supplier's account of a delivery: which packs are in each case, and which cases on each
// pallet.
import json { Json }
import ./codes { Code }

pub type Kind = pack | case | pallet
pub data Case { pallet: Code? }

// Each collection is in the supplier's order.
pub type Manifest {
  pub readonly case_of: Map<Code, Code> = Map(),  // by the pack's serial number
  pub readonly cases: Map<Code, Case> = Map(),
  pub readonly pallets: Set<Code> = Set(),
}
  claim every _, label in @case_of { @cases.has(label) }

pub fn Manifest.kind_of(self, code: Code) -> Kind? {
  if @case_of.has(code) { return :pack }
  if @cases.has(code) { return :case }
  if @pallets.has(code) { return :pallet }
  none
}

// The file's shape. Its own `cases` are those that came on no pallet.
data Listing { pallets: List<ListedPallet> = [], cases: List<ListedCase> = [] }
data ListedPallet { label: Text, cases: List<ListedCase> }
data ListedCase { label: Text, packs: List<Text> }
Listing is Json

// `place` is where the listing has the code, as in "in case C1".
pub type Problem = blank(kind: Kind, place: Text) | repeated(code: Code, place: Text)

pub fn Problem.message(self) -> Text {
  match self {
    :blank(kind, place) => "a {kind.name} {place} has a blank code"
    :repeated(code, place) => "{code} is declared a second time, {place}"
  }
}

// A code that's declared twice is refused, since no scan could say which of the two was seen.
fn Manifest.new_code(self, written: Str, kind: Kind, place: Str) -> Code {
  code = codes.parse(written) else fail Problem.blank(kind, place)
  if @kind_of(code) is not none { fail Problem.repeated(code, place) }
  code
}

fn Manifest.add_case(edit self, listed: ListedCase, pallet: Code?) {
  place = if pallet is some(label) { "on pallet {label}" } else { "among the cases on no pallet" }
  label = @new_code(listed.label, :case, place)
  @cases[label] = Case { pallet }

  inside = "in case {label}"
  for written in listed.packs {
    serial = @new_code(written, :pack, inside)
    @case_of[serial] = label
  }
}

// Unknown fields are refused, since a misspelled "pallets" would otherwise declare nothing.
pub fn parse(source: [u8]) -> Manifest {
  listing = json.decode_strict<Listing>(source)
  var manifest = Manifest {}
  for pallet in listing.pallets {
    label = manifest.new_code(pallet.label, :pallet, "among the pallets")
    manifest.pallets.add(label)
    for listed in pallet.cases { manifest.add_case(listed, label) }
  }

  for listed in listing.cases { manifest.add_case(listed, none) }

  manifest
}
