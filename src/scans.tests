import ./manifests
import ./sample { header, opened, pack, sealed }

const line_break = "a cell has a line break, or a quote isn't closed"

fn read_scans(text: Str) -> List<Scan> {
  listing = `{"pallets": [{"label": "P", "cases": [{"label": "A", "packs": ["1", "2"]}]}]}`
  parse(text, manifests.parse(listing))
}

test "reads each kind of scan, of declared and undeclared codes" {
  expect read_scans(header + "sealed,P,\nopened,A,\nsealed,Z,\npack,1,A\npack,2,\npack,9,Z")
    == [sealed("P"), opened("A"), sealed("Z"), pack("1", "A"), pack("2", none), pack("9", "Z")]
  expect read_scans(header) == []
}

test "reads a spreadsheet's export, with padding and columns of its own" {
  text = "\u{feff}Time, Code ,Found_In,Scan\r\n9:00,\" 1\", A ,Pack\r\n\r\n9:01,\"x,y\", , pack\r\n"
  expect read_scans(text) == [pack("1", "A"), pack("x,y", none)]
}

fn refusal(text: Str) -> Text {
  _ = read_scans(text) catch InvalidRow(row) { return "{row.line}: {row.problem.message()}" }
  "accepted"
}

test "refuses a file that lacks a column, even if it has no rows" {
  expect refusal("") == "1: the header has no column named scan"
  expect refusal("scan,found_in\n") == "1: the header has no column named code"
  expect refusal("scan,code\npack,1\n") == "1: the header has no column named found_in"
}

test "refuses a bad row, and names its line" {
  expect refusal(header + "sealed,A,\n\nseen,A,")
    == `4: the scan must be sealed, opened or pack, not "seen"`
  expect refusal(header + "pack, ,A") == "2: the code is blank"
  expect read_scans(header + "pack,1") fails csv.ParseError { line: 2, kind: :wrong_cell_count }
}

test "skips an empty row of any length, and still counts its line" {
  empty = each(",,", ",", ",,,,,", "   ", ` ," ",""`, "\t,\u{a0},")
  expect read_scans(header + "{empty}\nsealed,A,\n{empty}") == [sealed("A")]
  expect refusal(header + "{empty}\npack,,A") == "3: the code is blank"
}

test "a row with anything in it isn't empty, and no empty row may come before the header" {
  expect refusal("scan,code,found_in,note\n,,,{each("wet", "\u{200b}", `","`)}")
    == "2: the code is blank"
  expect read_scans(header + ",,,,x") fails csv.ParseError { line: 2, kind: :wrong_cell_count }
  expect refusal(header + ",\"{each("\n", "\r")}\",") == "2: {line_break}"
  expect refusal("\n,,\n" + header) == "2: the header has no column named scan"
}

test "refuses a label that's scanned as a pack, and a pack that's used as a label" {
  expect refusal(header + "pack,A,") == "2: the manifest declares A as a case, not a pack"
  expect refusal(header + "pack,P,") == "2: the manifest declares P as a pallet, not a pack"
  expect refusal(header + each("sealed,1,", "opened,1,", "pack,2,1"))
    == "2: the manifest declares 1 as a pack, not a case or a pallet"
}

test "a case may be found on a pallet, and either may be undeclared" {
  (case, pallet) = (each("A", "Y"), each("P", "Z"))
  expect read_scans(header + "sealed,{case}, {pallet} \nopened,{case},{pallet}")
    == [sealed(case, pallet), opened(case, pallet)]
}

test "refuses a pallet with a found_in, and a case that's found in a case or a pack" {
  start = header + each("sealed", "opened")
  expect refusal("{start},P,{each("P", "A", "Z")}")
    == "2: the manifest declares P as a pallet, so it can't have a found_in"

  case = each("A", "Z")
  expect refusal("{start},{case},A") == "2: the manifest declares A as a case, not a pallet"
  expect refusal("{start},{case},1") == "2: the manifest declares 1 as a pack, not a pallet"
  expect refusal("{start},1,P") == "2: the manifest declares 1 as a pack, not a case or a pallet"
}

type Column = scan | code | found_in | note
type Word = sealed | opened | pack

type Odd = Text
  where it is "Z" | "z" | "007" | "a,b" | "say \"when\"" | "two words" | "#1" | "scan" | "é"

type Entry = sealed(Odd) | opened(Odd) | pack(Odd, Odd?)

// How a scanner or a spreadsheet might write the file.
data Style {
  has_bom: Bool,
  has_crlf: Bool,
  quotes_all: Bool,
  is_padded: Bool,
  has_blank_lines: Bool,
  empty_cells: u8?,  // each row is followed by an empty one, of this many cells
  ends_last_line: Bool,
}

fn Entry.scan(self) -> Scan {
  match self {
    :sealed(label) => sealed(label)
    :opened(label) => opened(label)
    :pack(serial, some(label)) => pack(serial, label)
    :pack(serial, none) => pack(serial, none)
  }
}

fn Entry.cell(self, column: Column) -> Text {
  cells: [Text; 4] = match self {
    :sealed(label) => ["sealed", label, "", ""]
    :opened(label) => ["OPENED", label, "", "sealed"]
    :pack(serial, place) => [
      "Pack",
      serial,
      place.map(label => label[..]) else "",
      "dented, \"a bit\"",
    ]
  }

  cells[Int(column)]
}

fn Style.cell(self, value: Str) -> Text {
  padded = if @is_padded { " {value}\t" } else { "{value}" }
  needs_quotes = @quotes_all or value.has(',') or value.has('"')
  if needs_quotes { "\"{padded.replace("\"", "\"\"")}\"" } else { padded }
}

fn Style.file(self, rows: [List<Text>]) -> Text {
  ending = if @has_crlf { "\r\n" } else { "\n" }
  var lines = List<Text>()
  for row in rows {
    lines.push(row.map(value => @cell(value)).join(","))
    if @empty_cells is some(count) { lines.push(List.filled(count % 8, @cell("")).join(",")) }
  }

  [
    if @has_bom { "\u{feff}" } else { "" },
    lines.join(ending.repeat(if @has_blank_lines { 2 } else { 1 })),
    if @ends_last_line { ending } else { "" },
  ].join("")
}

test "every row is read, however the file is written" (
  entries: List<Entry>,
  style: Style,
  ranks: [u8; 4],
) {
  columns = Column.all.sorted_by(column => ranks[Int(column)])
  headings: List<Text> = columns.map(column => "{column.name}")
  rows = entries.map(entry => columns.map(column => entry.cell(column)))
  expect read_scans(style.file([headings] + rows)) == entries.map(entry => entry.scan())
}

test "refuses a file in which rows could hide" {
  rows = each("sealed,\"A,\npack,1,\n", "sealed,A,\rpack,1,\r")
  expect refusal(header + rows) == "2: {line_break}"
  expect read_scans(header + "sealed,A,,pack,1,\n") fails csv.ParseError { line: 2, .. }
  expect read_scans("scan,code,found_in, Code\npack,1,A,2") fails csv.ParseError {
    kind: :duplicate_column,
    ..,
  }
}

// A scanner's log escapes nothing, and nor does a person, so a cell may begin or end with a quote.
test "stray quotes never cost a line its scan" (
  words: List<(Word, Bool)>,
  ranks: [u8; 4],
  column: Column,
  ends: [u8; 2],
  has_crlf: Bool,
) {
  columns = Column.all.sorted_by(its => ranks[Int(its)])
  var rows: List<List<Text>> = [Column.all.map(its => "{its.name}")]
  for at, (word, has_note) in words {
    rows.push(["{word.name}", "X{at}", "", if has_note { "wet" } else { "" }])
  }

  [first, last] = ends.map(end => end % rows.size).sorted() else panic("there are two ends")
  rows[first][Int(column)].insert(0, "\"")
  rows[last][Int(column)].add("\"")
  lines = rows.map(row => columns.map(its => row[Int(its)]).join(","))
  scans = read_scans(lines.join(if has_crlf { "\r\n" } else { "\n" })) catch _ {
    expect first != last
    return
  }

  expect scans.size == words.size
}

// Whole rows, short rows and scraps, with and without a stray quote.
const odd_lines: List<Text> = [
  "",
  " ,,",
  "wet",
  `"`,
  `1",,`,
  "sealed,A,,",
  `sealed,A,,"`,
  `pack,1,,"`,
  `pack,1,"`,
  `pack,"1,,`,
  `pack,2,A,"a, b"`,
  "sealed,P,,\"\rpack,1,,\"",
]

test "each line means what it would mean alone" {
  lines = [each(odd_lines), each(odd_lines), each(odd_lines)]
  top = "scan,code,found_in,note"
  ending = each("\n", "\r\n")
  text = top + lines.map(line => "{ending}{line}").join("")
  var expected = List<Scan>()
  for line in lines {
    alone = read_scans("{top}\n{line}") catch _ {
      expect read_scans(text) fails _
      return
    }

    expect alone.size == line.count("pack,") + line.count("sealed,")
    expected.append(alone)
  }

  expect read_scans(text) == expected
}

test "refuses a line break in any cell, and names the line where its row begins" {
  note = each(
    "wet\ndented",
    "seal cut\r\nopened",
    "wet\nopened, checked",
    "a, b, c, d\ne, f, g, h",
    "wet\rdented",
    "\n",
    "1\r",
  )

  var rows: List<List<Text>> = [["scan", "code", "found_in", "note"], [], ["pack", "1", "A", ""]]
  at = each(0, 2)
  rows[at][each(0..4)] = "\"{note}\""
  expect refusal(rows.map(row => row.join(",")).join(each("\n", "\r\n")))
    == "{at + 1}: {line_break}"
}

test "names a row's first line, even if it goes wrong again further down" {
  rest = each("B\"x,\n", "B\",x\"y\n", "B\",x\ry\n", "B\",\"x\n")
  expect refusal(header + "sealed,P,\npack,\"A\n" + rest) == "3: {line_break}"
}

test "refuses a misplaced quote, or a byte-order mark below the first line" {
  expect read_scans(header + "\npack,1\",") fails csv.ParseError { line: 3, kind: :bare_quote }
  expect read_scans(header + "pack,\"1\"2,") fails csv.ParseError {
    line: 2,
    kind: :text_after_quote,
  }

  expect refusal(header + "\u{feff}pack,1,").starts_with("2: the scan must be")
}

test "other columns are ignored, even if two have the same name" {
  text = "Time,scan,code,found_in,{each("Time", "time")}\n9:00,pack,1,A,9:05\n"
  expect read_scans(text) == [pack("1", "A")]
}

type Heading = Text where it is "" | " " | "note" | "Note" | "time" | "pack" | "codes" | "Code"

test "only a column that's read has to be named once" (others: List<(u8, Heading)>) {
  var headings: List<Text> = ["scan", "code", "found_in"], cells: List<Text> = ["pack", "1", "A"]
  for (position, heading) in others {
    at = position % (headings.size + 1)
    headings.insert(at, heading)
    cells.insert(at, "2")
  }

  text = "{headings.join(",")}\n{cells.join(",")}\n"
  if headings.has("Code") {
    expect read_scans(text) fails csv.ParseError { line: 1, kind: :duplicate_column }
  } else {
    expect read_scans(text) == [pack("1", "A")]
  }
}
