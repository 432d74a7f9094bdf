// The pharmacy's account of a delivery: what its staff scanned.
import csv
import system
import unicode
import ./codes { Code, Label, Pack }
import ./manifests { Kind, Manifest }
import ./notations { BadBarcode, Notation }

// Whether a case or a pallet was intact. One whose seal was broken counts as opened.
pub type Seal = sealed | opened

// Only a case can be found on a pallet. Without a found_in, a container's scan doesn't say where it
// was, and a pack's says that it was loose.
pub type Scan =
  | container(label: Label, seal: Seal, found_in: Label?)
  | pack(pack: Pack, found_in: Label?)

// What a row takes one of its codes for.
pub table Role | wording: Str {
  pack         | "a pack"
  container    | "a case or a pallet"
  pallet       | "a pallet"
}

table Role.suits(self, kind: Kind) -> Bool {
  :pack      | :pack            => true
  :container | :case or :pallet => true
  :pallet    | :pallet          => true
  _          | _                => false
}

pub data InvalidRow { line: Int, problem: Problem }

pub type Problem =
  | missing_column(name: Text)
  | unknown_scan(word: Text)
  | blank_code
  | bad_barcode(BadBarcode)
  | wrong_kind(code: Code, declared: Kind, role: Role)
  | pallet_has_place(code: Code)
  | line_break

pub fn Problem.message(self) -> Text {
  match self {
    :missing_column(name) => "the header has no column named {name}"
    :unknown_scan(word) => "the scan must be sealed, opened or pack, not \"{word}\""
    :blank_code => "the code is blank"
    :bad_barcode(cause) => cause.message()
    :wrong_kind(code, declared, role) =>
      "the manifest declares {code} as a {declared.name}, not {role.wording}"
    :pallet_has_place(code) =>
      "the manifest declares {code} as a pallet, so it can't have a found_in"
    :line_break => "a cell has a line break, or a quote isn't closed"
  }
}

// An undeclared code can have any role. A declared pack that passed for a label would hide a stray.
fn check_role(manifest: Manifest, name: Code, role: Role) {
  if manifest.kind_of(name) is some(kind) and not role.suits(kind) {
    fail Problem.wrong_kind(name, kind, role)
  }
}

fn read_label(manifest: Manifest, take code: Code, role: Role) -> Label {
  label = manifest.notation.read_label(code) catch cause { fail Problem.bad_barcode(cause) }
  check_role(manifest, label.name, role)
  label
}

fn read_pack(manifest: Manifest, take code: Code) -> Pack {
  pack = manifest.notation.read_pack(code) catch cause { fail Problem.bad_barcode(cause) }
  check_role(manifest, pack.name, :pack)
  pack
}

spec fn is_word(cell: [u8], word: Str) -> Bool { cell.trim().lower_ascii() == word }

spec fn is_blank(cell: [u8]) -> Bool {
  any written: Text { written.bytes == cell and codes.parse(written) is none }
}

spec fn holds_label(cell: [u8], label: Label, notation: Notation) -> Bool {
  any written: Text {
    written.bytes == cell and notation.label_in(written) == label
  }
}

spec fn holds_pack(cell: [u8], pack: Pack, notation: Notation) -> Bool {
  any written: Text { written.bytes == cell and notation.pack_in(written) == pack }
}

spec fn holds_place(cell: [u8], found_in: Label?, notation: Notation) -> Bool {
  if found_in is some(label) { holds_label(cell, label, notation) } else { is_blank(cell) }
}

spec fn Scan.is_written_as(self, word: [u8], code: [u8], place: [u8], notation: Notation) -> Bool {
  match self {
    :container(label, seal, found_in) => is_word(
      word,
      if seal == :sealed { "sealed" } else { "opened" },
    )
      and holds_label(code, label, notation)
      and holds_place(place, found_in, notation)
    :pack(pack, found_in) => is_word(word, "pack")
      and holds_pack(code, pack, notation)
      and holds_place(place, found_in, notation)
  }
}

// The scan takes no declared pack for a container, and no declared container for a pack. It puts no
// declared pallet on anything, and a case on nothing but a pallet.
pub spec fn Scan.fits(self, manifest: Manifest) -> Bool {
  match self {
    :container(label, _, found_in) => not manifest.case_of.has(label.name)
      and if found_in is some(pallet) {
        not manifest.pallets.has(label.name)
          and not manifest.cases.has(pallet.name)
          and not manifest.case_of.has(pallet.name)
      }
    :pack(pack, found_in) => not manifest.cases.has(pack.name)
      and not manifest.pallets.has(pack.name)
      and not (found_in is some(label) and manifest.case_of.has(label.name))
  }
}

fn parse_row(manifest: Manifest, word: Str, written_code: Str, written_place: Str) -> Scan {
  claim if succeeds {
    result.is_written_as(word, written_code, written_place, manifest.notation)
  }

  claim if succeeds { result.fits(manifest) }

  code = codes.parse(written_code) else fail Problem.blank_code
  place = codes.parse(written_place)
  lowered = word.trim().lower_ascii()
  if lowered == "pack" {
    pack = read_pack(manifest, code)
    found_in = take place else return :pack(pack, none)
    return :pack(pack, read_label(manifest, found_in, :container))
  }

  seal = Seal.from_name(lowered) else fail Problem.unknown_scan(word)
  label = read_label(manifest, code, :container)
  found_on = take place else return :container(label, seal, none)
  if manifest.kind_of(label.name) == :pallet { fail Problem.pallet_has_place(label.name) }
  :container(label, seal, read_label(manifest, found_on, :pallet))
}

fn column(headings: [Text], name: Str, line: Size) -> Int {
  if headings.count(heading => heading == name) > 1 {
    fail csv.ParseError { line, kind: :duplicate_column }
  }

  headings.find_where(heading => heading == name)
    else fail InvalidRow { line, problem: :missing_column(name) }
}

// The whole line is one row. No quote is left open, and no CR could end the row early.
spec fn is_one_row(line: [u8]) -> Bool {
  not line.has('\r') and csv.is_record(line, ',', system.no_limit)
}

// Each line is split on its own, or two stray quotes would make one cell of the rows between them.
fn split_cells(written: Str, line: Size) -> List<Text> {
  proved require written != ""
  claim if succeeds { is_one_row(written) }
  claim if succeeds { result.map(cell => cell.bytes) == csv.cells_of(written, ',') }

  if written.has('\r') { fail InvalidRow { line, problem: :line_break } }

  // csv.reader would drop a byte-order mark from the start of every line.
  var reader = csv.reader_with_blank_lines(written, ',')
  _ = reader.next() catch cause {
    if cause.kind == :unclosed_quote { fail InvalidRow { line, problem: :line_break } }
    fail csv.ParseError { line, kind: cause.kind }
  }

  reader.row
}

spec fn is_empty_row(line: [u8]) -> Bool {
  line == "" or every cell in csv.cells_of(line, ',') { is_blank(cell) }
}

// The cells of each line that isn't empty.
spec fn rows_of(lines: [Str]) -> [List<List<u8>>] {
  lines.filter(line => not is_empty_row(line)).map(line => csv.cells_of(line, ','))
}

// Each line below the header is empty or is one scan, in the file's order, with a cell for each
// column.
pub spec fn are_read_from(scans: [Scan], text: Str, notation: Notation) -> Bool {
  rows = rows_of(text.lines())
  (every line in text.lines() { line == "" or is_one_row(line) })
    and rows.size == scans.size + 1
    and any scan_at in 0..rows[0].size {
      any code_at in 0..rows[0].size {
        any place_at in 0..rows[0].size {
          is_word(rows[0][scan_at], "scan")
            and is_word(rows[0][code_at], "code")
            and is_word(rows[0][place_at], "found_in")
            and are_written_in(scans, rows[1..], rows[0].size, scan_at, code_at, place_at, notation)
        }
      }
    }
}

spec fn are_written_in(
  scans: [Scan],
  rows: [List<List<u8>>],
  columns: Int,
  scan_at: Int,
  code_at: Int,
  place_at: Int,
  notation: Notation,
) -> Bool {
  scans.size <= rows.size and every at, scan in scans {
    rows[at].size == columns
      and rows[at].get(scan_at) is some(word)
      and rows[at].get(code_at) is some(code)
      and rows[at].get(place_at) is some(place)
      and scan.is_written_as(word, code, place, notation)
  }
}

// One bad row refuses the whole file, since it might be the scan that withdraws a case's trust.
pub fn parse(text: Str, manifest: Manifest) -> List<Scan> {
  claim if succeeds { are_read_from(result, text, manifest.notation) }
  claim if succeeds {
    every scan in result { scan.fits(manifest) }
  }

  lines = text.lines()
  header_at = lines.find_where(line => line != "")
    else fail InvalidRow { line: 1, problem: :missing_column("scan") }
  names = split_cells(lines[header_at], header_at + 1)
  headings = names.map(name => name.trim().lower_ascii())
  scan_at = column(headings, "scan", header_at + 1)
  code_at = column(headings, "code", header_at + 1)
  place_at = column(headings, "found_in", header_at + 1)

  var scans = List<Scan>()
  spec top = csv.cells_of(lines[header_at], ',')
  prove is_word(top[scan_at], "scan")
    and is_word(top[code_at], "code")
    and is_word(top[place_at], "found_in")
  prove rows_of(lines[..header_at + 1]) == [top]
  for at in header_at + 1..lines.size {
    invariant every done in lines[..at] { done == "" or is_one_row(done) }
    invariant rows_of(lines[..at]).size == scans.size + 1 and rows_of(lines[..at])[0] == top
    invariant are_written_in(
      scans,
      rows_of(lines[..at])[1..],
      names.size,
      scan_at,
      code_at,
      place_at,
      manifest.notation,
    )

    if lines[at] == "" { continue }
    line = at + 1
    row = split_cells(lines[at], line)
    if row.all(cell => unicode.trim(cell) == "") { continue }
    if row.size != names.size { fail csv.ParseError { line, kind: :wrong_cell_count } }
    scan = parse_row(manifest, row[scan_at], row[code_at], row[place_at]) catch problem {
      fail InvalidRow { line, problem }
    }

    scans.push(scan)
  }

  scans
}
