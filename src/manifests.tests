test "reads cases on pallets and on their own, in the supplier's order" {
  manifest = parse(
    `{"pallets": [{"label": "P", "cases": [{"label": " B ", "packs": ["2", "01 ", "1"]}]}],`
      + `"cases": [{"label": "A", "packs": ["a"]}, {"label": "empty", "packs": []}]}`
  )

  expect manifest.case_of.map((serial, label) => "{serial}:{label}")
    == ["2:B", "01:B", "1:B", "a:A"]
  expect manifest.cases.keys() == ["B", "A", "empty"]
  expect manifest.cases["B"].pallet == "P" and manifest.cases["A"].pallet is none
  expect manifest.kind_of("P") == :pallet and manifest.kind_of("A") == :case
  expect manifest.kind_of("a") == :pack and manifest.kind_of("p") is none
}

fn refusal(source: Str) -> Text {
  _ = parse(source) catch Problem(problem) { return problem.message() }
  "accepted"
}

test "refuses a code that's declared twice, as anything" {
  expect refusal(`{"cases": [{"label": "A", "packs": ["1"]}, {"label": "B", "packs": [" 1"]}]}`)
    == "1 is declared a second time, in case B"
  expect refusal(`{"cases": [{"label": "A", "packs": ["1", "1"]}]}`)
    == "1 is declared a second time, in case A"
  expect refusal(`{"cases": [{"label": "A", "packs": ["A"]}]}`)
    == "A is declared a second time, in case A"
  expect refusal(`{"cases": [{"label": "A", "packs": []}, {"label": "A", "packs": []}]}`)
    == "A is declared a second time, among the cases on no pallet"
  expect refusal(`{"pallets": [{"label": "P", "cases": [{"label": "P", "packs": []}]}]}`)
    == "P is declared a second time, on pallet P"
  expect refusal(`{"pallets": [{"label": "P", "cases": []}, {"label": "P", "cases": []}]}`)
    == "P is declared a second time, among the pallets"
}

test "refuses a blank code" {
  expect refusal(`{"cases": [{"label": "A", "packs": [" "]}]}`)
    == "a pack in case A has a blank code"
  expect refusal(`{"pallets": [{"label": "", "cases": []}]}`)
    == "a pallet among the pallets has a blank code"
}

test "refuses a manifest that declares no pack" {
  source = each(
    `{}`,
    `{"pallets": [], "cases": []}`,
    `{"pallets": [{"label": "P", "cases": []}]}`,
    `{"cases": [{"label": "A", "packs": []}]}`,
  )

  expect refusal(source) == "the manifest declares no packs"
}

test "refuses a file of another shape" {
  source = each(
    "",
    `{"palets": []}`,
    `{"cases": [{"label": "A"}]}`,
    `{"cases": [{"label": "A", "packs": [1]}]}`,
    `{"cases": [], "cases": []}`,
  )

  expect parse(source) fails json.Error { .. }
}

// Each code in a generated listing is new, unless a `Flaw` blanks it or repeats an earlier one.
type Few<T> = List<T> where it.size <= 4
type PackCount = Int where 0 <= it <= 5
type Flaw = blank | repeat(earlier: u8)
type Padding = Text where it is "" | " " | "\t" | "\u{a0}\u{3000}"

type Supplier { padding: Padding, flaw: (u8, Flaw)?, codes: List<Text> = [], is_valid: Bool = true }

fn Supplier.next_code(edit self) -> Text {
  var code = "{99 - @codes.size}é"
  if @flaw is some((at, flaw)) and at % 32 == @codes.size and @codes.size > 0 {
    @is_valid = false
    code = if flaw is :repeat(earlier) { @codes[earlier % @codes.size] } else { "" }
  }

  @codes.push(code)
  code
}

fn Supplier.pad(self, code: Str) -> Text {
  if @codes.size % 2 == 0 { "{@padding}{code}" } else { "{code}{@padding}" }
}

// Adds a line to `expected` for each case, and one for each pack.
fn Supplier.list_cases(
  edit self,
  sizes: [PackCount],
  pallet: Str,
  edit expected: List<Text>,
) -> List<ListedCase> {
  var cases = List<ListedCase>()
  for size in sizes {
    label = @next_code()
    expected.push("case {label} on {pallet}")
    var case = ListedCase { label: @pad(label), packs: [] }
    for _ in 0..size {
      serial = @next_code()
      expected.push("pack {serial} in {label}")
      case.packs.push(@pad(serial))
    }

    cases.push(case)
  }

  cases
}

test "a listing is read in full, unless it has a blank or repeated code, or no pack" (
  pallets: Few<Few<PackCount>>,
  loose: Few<PackCount>,
  padding: Padding,
  flaw: (u8, Flaw)?,
) {
  var supplier = Supplier { padding, flaw }, listing = Listing {}, expected = List<Text>()
  for sizes in pallets {
    label = supplier.next_code()
    expected.push("pallet {label}")
    written = supplier.pad(label)
    listing.pallets.push(ListedPallet {
      label: written,
      cases: supplier.list_cases(sizes, label, edit expected),
    })
  }

  listing.cases = supplier.list_cases(loose, "nothing", edit expected)
  source = json.encode(listing)
  if not supplier.is_valid {
    expect refusal(source) != "accepted"
    return
  }

  if not expected.any(line => line.starts_with("pack ")) {
    expect refusal(source) == "the manifest declares no packs"
    return
  }

  manifest = parse(source)
  found = manifest.pallets.map(label => "pallet {label}")
    + manifest.cases.map(
      (label, case) => "case {label} on {case.pallet.map(on => on[..]) else "nothing"}"
    )
    + manifest.case_of.map((serial, label) => "pack {serial} in {label}")
  expect found.sorted() == expected.sorted()
}
