// The pharmacy's account of a delivery: what its staff scanned.
import csv
import ./codes { Code }
import ./manifests { Kind, Manifest }

pub type Scan =
  | sealed(label: Code)                  // a case or a pallet was intact
  | opened(label: Code)                  // it was opened, or its seal was broken
  | pack(serial: Code, found_in: Code?)  // a loose pack was found in nothing

pub data InvalidRow { line: Int, problem: Problem }

pub type Problem =
  | missing_column(name: Text)
  | unknown_scan(word: Text)
  | blank_code
  | not_a_pack(code: Code, kind: Kind)
  | not_a_container(code: Code)
  | container_has_place

pub fn Problem.message(self) -> Text {
  match self {
    :missing_column(name) => "the header has no column named {name}"
    :unknown_scan(word) => "the scan must be sealed, opened or pack, not \"{word}\""
    :blank_code => "the code is blank"
    :not_a_pack(code, kind) => "the manifest declares {code} as a {kind.name}, not a pack"
    :not_a_container(code) => "the manifest declares {code} as a pack, not a case or a pallet"
    :container_has_place => "only a pack can have a found_in"
  }
}

// A pack's serial number that passed for a label would hide a stray pack.
fn check_label(manifest: Manifest, label: Code) {
  if manifest.kind_of(label) == :pack { fail Problem.not_a_container(label) }
}

fn parse_row(manifest: Manifest, word: Str, written_code: Str, written_place: Str) -> Scan {
  code = codes.parse(written_code) else fail Problem.blank_code
  found_in = codes.parse(written_place)
  scan: Scan = match word.trim().lower_ascii() {
    "sealed" => :sealed(code)
    "opened" => :opened(code)
    "pack" => :pack(code, found_in)
    else => fail Problem.unknown_scan(word)
  }

  match scan {
    :sealed(_) | :opened(_) => {
      check_label(manifest, code)
      if found_in is not none { fail Problem.container_has_place }
    }
    :pack(_, _) => {
      if manifest.kind_of(code) is some(kind) and kind != :pack {
        fail Problem.not_a_pack(code, kind)
      }

      if found_in is some(label) { check_label(manifest, label) }
    }
  }

  scan
}

fn column(reader: csv.Reader, name: Str) -> Int {
  reader.names.find_where(heading => heading == name)
    else fail InvalidRow { line: reader.line, problem: :missing_column(name) }
}

// One bad row refuses the whole file, since it might be the scan that withdraws a case's trust.
pub fn parse(text: Str, manifest: Manifest) -> List<Scan> {
  var reader = csv.named_reader(text, ',')
  reader.rename_columns(name => name.trim().lower_ascii())
  scan_at = column(reader, "scan")
  code_at = column(reader, "code")
  place_at = column(reader, "found_in")

  var scans = List<Scan>()
  while reader.next() {
    row = reader.row
    scan = parse_row(manifest, row[scan_at], row[code_at], row[place_at]) catch problem {
      fail InvalidRow { line: reader.line, problem }
    }

    scans.push(scan)
  }

  scans
}
