// The supplier's account of a delivery: which packs are in each case, and which cases on each
// pallet.
import json { Json }
import unicode
import ./codes { Code }

pub type Kind = pack | case | pallet
pub data Case { pallet: Code? }

// Each collection is in the supplier's order.
pub type Manifest {
  pub readonly case_of: Map<Code, Code> = Map(),  // by the pack's serial number
  pub readonly cases: Map<Code, Case> = Map(),
  pub readonly pallets: Set<Code> = Set(),
}
  claim every _, label in @case_of { @cases.has(label) }

  // A code stands for one thing.
  claim every serial, _ in @case_of { not @cases.has(serial) and not @pallets.has(serial) }
  claim every label, _ in @cases { not @pallets.has(label) }

pub fn Manifest.kind_of(self, code: Code) -> Kind? {
  if @case_of.has(code) { return :pack }
  if @cases.has(code) { return :case }
  if @pallets.has(code) { return :pallet }
  none
}

// The file's shape. Its own `cases` are those that came on no pallet.
data Listing { pallets: List<ListedPallet> = [], cases: List<ListedCase> = [] }
data ListedPallet { label: Text, cases: List<ListedCase> }
data ListedCase { label: Text, packs: List<Text> }
Listing is Json

spec fn ListedCase.serials(self) -> [Text] { @packs.map(written => unicode.trim(written)) }
spec fn serials_in(cases: [ListedCase]) -> [Text] { cases.flat_map(case => case.serials()) }
spec fn labels_of(cases: [ListedCase]) -> [Text] { cases.map(case => unicode.trim(case.label)) }

// The case is on that pallet, and each of its packs is in it.
spec fn Manifest.has_case(self, listed: ListedCase, pallet: Code?) -> Bool {
  codes.parse(listed.label) is some(label)
    and @cases.get(label) == Case { pallet }
    and every written in listed.packs {
      codes.parse(written) is some(serial) and @case_of.get(serial) == label
    }
}

spec fn Manifest.has_pallet(self, listed: ListedPallet) -> Bool {
  codes.parse(listed.label) is some(label) and every case in listed.cases { @has_case(case, label) }
}

// Everything is where the supplier put it. Nothing is dropped, added, merged or reordered.
spec fn Manifest.is_copy_of(self, pallets: [ListedPallet], loose: [ListedCase]) -> Bool {
  @pallets.keys() == pallets.map(pallet => unicode.trim(pallet.label))
    and @cases.keys() == pallets.flat_map(pallet => labels_of(pallet.cases)) + labels_of(loose)
    and @case_of.keys() == pallets.flat_map(pallet => serials_in(pallet.cases)) + serials_in(loose)
    and (every pallet in pallets { @has_pallet(pallet) })
    and (every case in loose { @has_case(case, none) })
}

spec fn Manifest.keeps(self, before: Manifest) -> Bool {
  (every serial, label in before.case_of { @case_of.get(serial) == label })
    and (every label, case in before.cases { @cases.get(label) == case })
}

// `place` is where the listing has the code, as in "in case C1".
pub type Problem = blank(kind: Kind, place: Text) | repeated(code: Code, place: Text) | no_packs

pub fn Problem.message(self) -> Text {
  match self {
    :blank(kind, place) => "a {kind.name} {place} has a blank code"
    :repeated(code, place) => "{code} is declared a second time, {place}"
    :no_packs => "the manifest declares no packs"
  }
}

// A code that's declared twice is refused, since no scan could say which of the two was seen.
fn Manifest.new_code(self, written: Str, kind: Kind, place: Str) -> Code {
  code = codes.parse(written) else fail Problem.blank(kind, place)
  if @kind_of(code) is not none { fail Problem.repeated(code, place) }
  code
}

fn Manifest.add_case(edit self, listed: ListedCase, pallet: Code?) {
  claim if succeeds { @has_case(listed, pallet) and @keeps(old self) }
  claim if succeeds {
    @cases.keys() == (old @cases).keys() + [unicode.trim(listed.label)]
  }

  claim if succeeds { @case_of.keys() == (old @case_of).keys() + listed.serials() }
  claim identical(@pallets, old @pallets)

  place = if pallet is some(label) { "on pallet {label}" } else { "among the cases on no pallet" }
  label = @new_code(listed.label, :case, place)
  @cases[label] = Case { pallet }

  inside = "in case {label}"
  for at, written in listed.packs {
    invariant @keeps(old self)
    invariant @case_of.keys()
      == (old @case_of).keys() + listed.packs[..at].map(written => unicode.trim(written))
    invariant every done in listed.packs[..at] {
      codes.parse(done) is some(serial) and @case_of.get(serial) == label
    }

    serial = @new_code(written, :pack, inside)
    @case_of[serial] = label
  }
}

fn Manifest.add_cases(edit self, cases: [ListedCase], pallet: Code?) {
  claim if succeeds {
    @keeps(old self) and every listed in cases { @has_case(listed, pallet) }
  }

  claim if succeeds { @cases.keys() == (old @cases).keys() + labels_of(cases) }
  claim if succeeds { @case_of.keys() == (old @case_of).keys() + serials_in(cases) }
  claim identical(@pallets, old @pallets)

  for at, listed in cases {
    invariant identical(@pallets, old @pallets)
    invariant @keeps(old self)
    invariant every done in cases[..at] { @has_case(done, pallet) }
    invariant @cases.keys() == (old @cases).keys() + labels_of(cases[..at])
    invariant @case_of.keys() == (old @case_of).keys() + serials_in(cases[..at])

    @add_case(listed, pallet)
  }
}

fn from_listing(listing: Listing) -> Manifest {
  claim if succeeds { result.is_copy_of(listing.pallets, listing.cases) }

  var manifest = Manifest {}
  for at, pallet in listing.pallets {
    invariant manifest.pallets.keys() == listing.pallets[..at].map(done => unicode.trim(done.label))
    invariant manifest.cases.keys() == listing.pallets[..at].flat_map(done => labels_of(done.cases))
    invariant manifest.case_of.keys()
      == listing.pallets[..at].flat_map(done => serials_in(done.cases))
    invariant every done in listing.pallets[..at] { manifest.has_pallet(done) }

    label = manifest.new_code(pallet.label, :pallet, "among the pallets")
    manifest.pallets.add(label)
    manifest.add_cases(pallet.cases, label)
  }

  manifest.add_cases(listing.cases, none)
  manifest
}

pub spec fn Manifest.is_read_from(self, source: [u8]) -> Bool {
  json.decode_strict<Listing>(source) returns listing
    and @is_copy_of(listing.pallets, listing.cases)
}

// Unknown fields are refused, since a misspelled "pallets" would otherwise declare nothing.
pub fn parse(source: [u8]) -> Manifest {
  claim if succeeds { result.is_read_from(source) }
  claim if succeeds { result.case_of.size > 0 }

  manifest = from_listing(json.decode_strict<Listing>(source))
  if manifest.case_of.is_empty() { fail Problem.no_packs }
  manifest
}
