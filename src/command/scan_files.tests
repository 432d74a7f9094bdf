// How scan files are read and added together, and which are refused.
import json
import server/scenarios { CommandResult }
import ../model { Delivery }
import ../sample { header }
import ./harness { refused, run, run_on_text, run_with_files, scan_file }
import ./listings { six_packs }

const with_notes = "scan,code,found_in,note\n"
const line_break = "a cell has a line break, or a quote isn't closed"

test "rows give the same report however they're spread over files" (
  delivery: Delivery,
  cuts: [u8; 2],
) with scenarios {
  rows = delivery.rows()
  ends = cuts.map(cut => cut % (rows.size + 1)).sorted()
  result = run_with_files("--json m.json 2.csv 3.csv 1.csv", [
    ("m.json", delivery.listing()),
    ("1.csv", header + rows[..ends[0]].join("")),
    ("2.csv", header + rows[ends[0]..ends[1]].join("")),
    ("3.csv", header + rows[ends[1]..].join("")),
  ])

  expect result == CommandResult {
    exit_code: if delivery.is_settled() { 0 } else { 1 },
    stdout: "{json.encode(delivery.report())}\n",
  }
}

test "a stray pack is noticed in any one of many files" with scenarios {
  var texts = List.filled(4, scan_file(["sealed,P1,", "sealed,C5,"]))
  texts[each(0..4)].add("pack,S21,")
  result = run_with_files("m.json 0.csv 1.csv 2.csv 3.csv", [
    ("m.json", six_packs),
    ("0.csv", texts[0]),
    ("1.csv", texts[1]),
    ("2.csv", texts[2]),
    ("3.csv", texts[3]),
  ])

  expect result.stdout.starts_with("Packs: 1 confirmed, 2 inferred, 3 missing, 0 unexpected\n")
  expect result.exit_code == 1
}

test "one bad file of scans stops the report" with scenarios {
  (scan_files, message) = each(
    ("good.csv none.csv", "none.csv: no such file or folder"),
    ("good.csv label.csv", "label.csv: line 2: the manifest declares C1 as a case, not a pack"),
    (
      "good.csv short.csv",
      "short.csv: line 2: a row has a different number of cells than the header",
    ),
    ("binary.csv good.csv", "binary.csv: it isn't UTF-8 text"),
  )

  expect run_with_files("m.json {scan_files}", [
    ("m.json", six_packs),
    ("good.csv", scan_file(["sealed,P1,", "sealed,C5,"])),
    ("label.csv", scan_file(["pack,C1,"])),
    ("short.csv", header + "pack,S11"),
    ("binary.csv", concat([header, "pack,S1", [0xff], ",\n"])),
  ]) == refused(message)
}

test "a case can't be found in a case" with scenarios {
  expect run("", six_packs, ["sealed,P1,", "opened,C1,C2"])
    == refused("s.csv: line 3: the manifest declares C2 as a case, not a pallet")
}

test "a pallet can't be found on a pallet" with scenarios {
  listing = `{"pallets": [{"label": "P1", "cases": [{"label": "C1", "packs": ["S11"]}]},`
    + `{"label": "P2", "cases": [{"label": "C3", "packs": ["S31"]}]}]}`
  expect run("", listing, ["sealed,P2,", "sealed,P1,P2"])
    == refused("s.csv: line 3: the manifest declares P1 as a pallet, so it can't have a found_in")
}

test "capitals count in a code, but not in a heading or a scan's word" with scenarios {
  listing = `{"pallets": [{"label": "P3", "cases": [`
    + `{"label": "C4", "packs": ["S41", "S42"]}, {"label": "C6", "packs": ["S61"]}]}]}`
  text = "\u{feff}Time, Code ,Found_In,SCAN\r\n"
    + "9:00,P3,,Sealed\r\n9:01,\" S41\", C4 ,PACK\r\n9:02,s42,C4,pack\r\n"
  stdout = """
    Packs: 1 confirmed, 1 inferred, 1 missing, 1 unexpected

    Surprises (1)
      s42  not declared  found in C4

    Trusted cases (1)
      C6  on P3  0 missing  on a sealed pallet

    Unexpected packs (1)
      s42

    Missing packs (1)
      S42  declared in C4  (case: opened)

    Confirmed packs (1)
      S41  declared in C4

    Inferred packs (1)
      S61  declared in C6

    """
  expect run_on_text("", listing, text) == CommandResult { exit_code: 1, stdout }
}

test "two ditto marks can't hide a stray pack" with scenarios {
  rows = "sealed,P1,,\nsealed,C2,,dented\nsealed,C5,,\"\npack,S11,,\"\n"
  expect run_on_text("", six_packs, with_notes + rows) == refused("s.csv: line 4: {line_break}")
}

test "two stray quotes can't hide a stray pack whose row is short" with scenarios {
  rows = "sealed,P1,,wet\nsealed,C5,,\"\npack,S11,\"\n"
  expect run_on_text("", six_packs, with_notes + rows) == refused("s.csv: line 3: {line_break}")
}

test "a note of two lines is refused" with scenarios {
  rows = "sealed,P1,,\"wet\ncorner\"\nsealed,C5,,\n"
  expect run_on_text("", six_packs, with_notes + rows) == refused("s.csv: line 2: {line_break}")
}

test "a spreadsheet's empty rows are skipped" with scenarios {
  text = with_notes + ",,,\nsealed,P1,,\"wet, 2\"\" tear\"\n , \n   \nsealed,C5,,\n,,,,,\n"
  stdout = """
    Packs: 0 confirmed, 6 inferred, 0 missing, 0 unexpected

    Trusted cases (3)
      C1  on P1      0 missing  on a sealed pallet
      C2  on P1      0 missing  on a sealed pallet
      C5  no pallet  0 missing  seen sealed

    Inferred packs (6)
      S11  declared in C1
      S12  declared in C1
      S21  declared in C2
      S22  declared in C2
      S51  declared in C5
      S52  declared in C5

    """
  expect run_on_text("", six_packs, text.replace("\n", "\r\n"))
    == CommandResult { exit_code: 0, stdout }
}

test "a row with only a note isn't empty" with scenarios {
  expect run_on_text("", six_packs, with_notes + "sealed,P1,,\n,,,\n,,,check C5\n")
    == refused("s.csv: line 4: the code is blank")
}
