import ./manifests

const header = "scan,code,found_in\n"

fn read_scans(text: Str) -> List<Scan> {
  listing = `{"pallets": [{"label": "P", "cases": [{"label": "A", "packs": ["1", "2"]}]}]}`
  parse(text, manifests.parse(listing))
}

test "reads each kind of scan, of declared and undeclared codes" {
  expect read_scans(header + "sealed,P,\nopened,A,\nsealed,Z,\npack,1,A\npack,2,\npack,9,Z") == [
    :sealed("P"),
    :opened("A"),
    :sealed("Z"),
    :pack("1", "A"),
    :pack("2", none),
    :pack("9", "Z"),
  ]
  expect read_scans(header) == []
}

test "reads a spreadsheet's export, with padding and columns of its own" {
  text = "\u{feff}Time, Code ,Found_In,Scan\r\n9:00,\" 1\", A ,Pack\r\n\r\n9:01,\"x,y\", , pack\r\n"
  expect read_scans(text) == [:pack("1", "A"), :pack("x,y", none)]
}

fn refusal(text: Str) -> Text {
  _ = read_scans(text) catch InvalidRow(row) { return "{row.line}: {row.problem.message()}" }
  "accepted"
}

test "refuses a file that lacks a column, even if it has no rows" {
  expect refusal("") == "1: the header has no column named scan"
  expect refusal("scan,found_in\n") == "1: the header has no column named code"
  expect refusal("scan,code\npack,1\n") == "1: the header has no column named found_in"
}

test "refuses a bad row, and names its line" {
  expect refusal(header + "sealed,A,\n\nseen,A,")
    == `4: the scan must be sealed, opened or pack, not "seen"`
  expect refusal(header + "pack, ,A") == "2: the code is blank"
  expect refusal(header + "sealed,A,P") == "2: only a pack can have a found_in"
  expect read_scans(header + "pack,1") fails csv.ParseError { line: 2, kind: :wrong_cell_count }
}

test "refuses a label that's scanned as a pack, and a pack that's used as a label" {
  expect refusal(header + "pack,A,") == "2: the manifest declares A as a case, not a pack"
  expect refusal(header + "pack,P,") == "2: the manifest declares P as a pallet, not a pack"
  expect refusal(header + each("sealed,1,", "opened,1,", "pack,2,1"))
    == "2: the manifest declares 1 as a pack, not a case or a pallet"
}
