// These tests run the real main on a simulated machine.
import server/scenarios { CommandResult, run_command, write_file }
import ./model { Delivery }
import ./sample { header }

const example_manifest: [u8] = embed "../example/manifest.json"
const example_scans: [u8] = embed "../example/scans.csv"
const example_follow_up: [u8] = embed "../example/follow-up.csv"

fn with_example(scene: fn()) {
  files: [(Str, [u8])] = [
    ("manifest.json", example_manifest),
    ("scans.csv", example_scans),
    ("follow-up.csv", example_follow_up),
  ]

  scenarios.run(main, autostart: false, files: files, scene)
}

test "the example's report" with scenarios {
  stdout = """
    Packs: 3 confirmed, 3 inferred, 4 missing, 1 unexpected

    Cases to open next (1)
      C3  on P2  2 missing  a pack was found outside it

    Cases to find and scan (1)
      C4  on P2  1 missing  its pallet is no longer trusted

    Surprises (2)
      S31  declared in C3  found in C1
      S99  not declared    found loose

    Trusted cases (2)
      C2  on P1      0 missing  on a sealed pallet
      C5  no pallet  0 missing  seen sealed

    Unexpected packs (1)
      S99

    Missing packs (4)
      S13  declared in C1  (case: opened)
      S32  declared in C3  (case: a pack was found outside it)
      S33  declared in C3  (case: a pack was found outside it)
      S41  declared in C4  (case: its pallet is no longer trusted)

    Confirmed packs (3)
      S11  declared in C1
      S12  declared in C1
      S31  declared in C3

    Inferred packs (3)
      S21  declared in C2
      S22  declared in C2
      S51  declared in C5

    """
  with_example(() => {
    expect run_command("manifest.json scans.csv") == CommandResult { exit_code: 1, stdout }
  })
}

test "the example's report as JSON" with scenarios {
  stdout = [
    `{"cases_to_open":["C3"],"cases_to_find":["C4"],"undeclared_labels":[],"possible_copies":[],`,
    `"surprises":[{"serial":"S31","declared_in":"C3","found_in":"C1"},{"serial":"S99"}],`,
    `"cases":{"C1":{"pallet":"P1","standing":"opened","missing_packs":1},`,
    `"C2":{"pallet":"P1","standing":"on_sealed_pallet","missing_packs":0},`,
    `"C3":{"pallet":"P2","standing":"lost_a_pack","missing_packs":2},`,
    `"C4":{"pallet":"P2","standing":"on_doubtful_pallet","missing_packs":1},`,
    `"C5":{"standing":"sealed","missing_packs":0}},`,
    `"confirmed":["S11","S12","S31"],"inferred":["S21","S22","S51"],`,
    `"missing":["S13","S32","S33","S41"],"unexpected":["S99"]}`,
    "\n",
  ].join("")
  with_example(() => {
    expect run_command("--json manifest.json scans.csv") == CommandResult { exit_code: 1, stdout }
  })
}

test "files of scans add up, in any order and however often they're named" with scenarios {
  with_example(() => {
    result = run_command("manifest.json scans.csv follow-up.csv")
    expect result.stdout.starts_with("Packs: 6 confirmed, 4 inferred, 0 missing, 1 unexpected\n")
    expect run_command("manifest.json follow-up.csv scans.csv follow-up.csv") == result
  })
}

test "rows give the same report however they're spread over files" (
  delivery: Delivery,
  cuts: [u8; 2],
) with scenarios {
  rows = delivery.rows()
  ends = cuts.map(cut => cut % (rows.size + 1)).sorted()
  with_example(() => {
    write_file("listing.json", delivery.listing())
    write_file("1.csv", header + rows[..ends[0]].join(""))
    write_file("2.csv", header + rows[ends[0]..ends[1]].join(""))
    write_file("3.csv", header + rows[ends[1]..].join(""))
    expect run_command("--json listing.json 2.csv 3.csv 1.csv") == CommandResult {
      exit_code: if delivery.is_settled() { 0 } else { 1 },
      stdout: "{json.encode(delivery.report())}\n",
    }
  })
}

test "a stray pack is noticed in any one of many files" with scenarios {
  stray_in = each(0..4)
  with_example(() => {
    for number in 0..4 {
      stray = if number == stray_in { "pack,S21," } else { "" }
      write_file("{number}.csv", header + "sealed,P1,\nsealed,P2,\nsealed,C5,\n" + stray)
    }

    result = run_command("manifest.json 0.csv 1.csv 2.csv 3.csv")
    expect result.stdout.starts_with("Packs: 1 confirmed, 5 inferred, 4 missing, 0 unexpected\n")
    expect result.exit_code == 1
  })
}

test "only a settled delivery exits with 0" with scenarios {
  with_example(() => {
    labels = header + "sealed,P1,\nsealed,P2,\nsealed,C5,\n"
    write_file("labels.csv", labels)
    expect run_command("manifest.json labels.csv").exit_code == 0

    write_file("more.csv", labels + each("pack,S99,", "opened,C5,", "pack,S51,", "opened,C9,"))
    expect run_command("manifest.json more.csv").exit_code == 1
  })
}

test "a case that was never seen exits with 1, although no pack is missing" with scenarios {
  with_example(() => {
    write_file(
      "two.json",
      `{"cases": [{"label": "A", "packs": []}, {"label": "B", "packs": ["1"]}]}`,
    )
    write_file("b.csv", header + "sealed,B,\n")
    expect run_command(each("two.json b.csv", "--json two.json b.csv")).exit_code == 1
  })
}

test "an undeclared case is to be opened, and its label can't forge a line" with scenarios {
  with_example(() => {
    write_file("one.json", `{"cases": [{"label": "A", "packs": ["1"]}]}`)
    write_file("odd.csv", header + "pack,1,A\nsealed,X\u{2028}Y\u{1b}[2J,\n")
    expect run_command("one.json odd.csv").stdout == """
      Packs: 1 confirmed, 0 inferred, 0 missing, 0 unexpected

      Cases to open next (1)
        X\\u\{2028}Y\\u\{1b}[2J  not declared

      Undeclared labels (1)
        X\\u\{2028}Y\\u\{1b}[2J

      Confirmed packs (1)
        1  declared in A

      """
  })
}

fn refused(message: Str) -> CommandResult {
  CommandResult { exit_code: 2, stderr: "sealed-cases: {message}\n" }
}

test "a bad manifest is named, and there's no report" with scenarios {
  with_example(() => {
    expect run_command("none.json scans.csv") == refused("none.json: no such file or folder")

    write_file("bad.json", `{"cases": [{"label": "A", "packs": [1]}]}`)
    expect run_command("bad.json scans.csv")
      == refused(`bad.json: "cases[0].packs[0]": must be a string`)

    write_file("bad.json", `{"cases": [{"label": "A", "packs": ["1", "1"]}]}`)
    expect run_command("bad.json scans.csv")
      == refused("bad.json: 1 is declared a second time, in case A")
  })
}

test "a manifest that has lost its serial numbers settles nothing" with scenarios {
  with_example(() => {
    write_file("m.json", `{"pallets": [{"label": "P1", "cases": [{"label": "C1", "packs": []}]}]}`)
    write_file("s.csv", header + "sealed,P1,\n")
    expect run_command("m.json s.csv") == refused("m.json: the manifest declares no packs")
  })
}

test "one bad file of scans stops the report" with scenarios {
  with_example(() => {
    expect run_command("manifest.json scans.csv none.csv")
      == refused("none.csv: no such file or folder")

    write_file("bad.csv", header + "pack,C1,\n")
    expect run_command("manifest.json scans.csv bad.csv")
      == refused("bad.csv: line 2: the manifest declares C1 as a case, not a pack")

    write_file("bad.csv", header + "pack,S11")
    expect run_command("manifest.json scans.csv bad.csv")
      == refused("bad.csv: line 2: a row has a different number of cells than the header")

    write_file("bad.csv", concat([header, "pack,S1", [0xff], ",\n"]))
    expect run_command("manifest.json bad.csv scans.csv") == refused("bad.csv: it isn't UTF-8 text")
    expect run_command("manifest.json").exit_code == 2
  })
}

test "two ditto marks can't hide a stray pack" with scenarios {
  with_example(() => {
    rows = "sealed,P1,,\nsealed,P2,,dented\nsealed,C5,,\"\npack,S11,,\"\n"
    write_file("notes.csv", "scan,code,found_in,note\n" + rows)
    expect run_command("manifest.json notes.csv")
      == refused("notes.csv: line 4: a cell has a line break, or a quote isn't closed")
  })
}

const six_packs = `{"pallets": [{"label": "P1", "cases": [`
  + `{"label": "C1", "packs": ["S11", "S12"]}, {"label": "C2", "packs": ["S21", "S22"]}]}],`
  + `"cases": [{"label": "C5", "packs": ["S51", "S52"]}]}`

test "two stray quotes can't hide a stray pack whose row is short" with scenarios {
  with_example(() => {
    write_file("m.json", six_packs)
    write_file("s.csv", "scan,code,found_in,note\nsealed,P1,,wet\nsealed,C5,,\"\npack,S11,\"\n")
    expect run_command("m.json s.csv")
      == refused("s.csv: line 3: a cell has a line break, or a quote isn't closed")
  })
}

test "a note of two lines is refused" with scenarios {
  with_example(() => {
    write_file("m.json", six_packs)
    write_file("s.csv", "scan,code,found_in,note\nsealed,P1,,\"wet\ncorner\"\nsealed,C5,,\n")
    expect run_command("m.json s.csv")
      == refused("s.csv: line 2: a cell has a line break, or a quote isn't closed")
  })
}

test "a spreadsheet's empty rows are skipped, but a row with only a note isn't" with scenarios {
  stdout = """
    Packs: 0 confirmed, 6 inferred, 0 missing, 0 unexpected

    Trusted cases (3)
      C1  on P1      0 missing  on a sealed pallet
      C2  on P1      0 missing  on a sealed pallet
      C5  no pallet  0 missing  seen sealed

    Inferred packs (6)
      S11  declared in C1
      S12  declared in C1
      S21  declared in C2
      S22  declared in C2
      S51  declared in C5
      S52  declared in C5

    """
  with_example(() => {
    write_file("m.json", six_packs)
    rows = ",,,\r\nsealed,P1,,\"wet, 2\"\" tear\"\r\n , \r\n   \r\nsealed,C5,,\r\n,,,,,\r\n"
    write_file("s.csv", "scan,code,found_in,note\r\n" + rows)
    expect run_command("m.json s.csv") == CommandResult { exit_code: 0, stdout }

    write_file("s.csv", "scan,code,found_in,note\nsealed,P1,,\n,,,\n,,,check C5\n")
    expect run_command("m.json s.csv") == refused("s.csv: line 4: the code is blank")
  })
}

test "a misread serial number isn't printed as the declared one" with scenarios {
  with_example(() => {
    write_file("odd.csv", header + "sealed,P1,\npack,S11\u{200e},\n")
    report = run_command("manifest.json odd.csv").stdout
    expect report.contains("\nInferred packs (5)\n  S11  declared in C1\n")
    expect report.contains("\nUnexpected packs (1)\n  S11\\u\{200e}\n")
  })
}

test "a message shows the invisible character that it's about" with scenarios {
  with_example(() => {
    write_file("odd.csv", header + "pack\u{200b},S11,\n")
    expect run_command("manifest.json odd.csv")
      == refused(`odd.csv: line 2: the scan must be sealed, opened or pack, not "pack\u{200b}"`)

    write_file("odd.json", `{"cases": [{"label": "A\u200b", "packs": ["1\u00a02", "1\u00a02"]}]}`)
    expect run_command("odd.json scans.csv")
      == refused(`odd.json: 1\u{a0}2 is declared a second time, in case A\u{200b}`)
  })
}

test "a long code that was scanned by mistake doesn't widen the other rows" with scenarios {
  with_example(() => {
    write_file("long.csv", header + "pack,S99,\npack,{"Q".repeat(2900)},\n")
    report = run_command("manifest.json long.csv").stdout
    expect report.lines().first_where(line => line.contains("S99"))?.size == 32
  })
}

test "one serial number in two places holds the delivery, even from two files" with scenarios {
  stdout = """
    Packs: 2 confirmed, 4 inferred, 0 missing, 0 unexpected

    Possible copies (1)
      S51  found loose, in C5

    Surprises (1)
      S51  declared in C5  found loose

    Trusted cases (2)
      C1  on P1  0 missing  on a sealed pallet
      C2  on P1  0 missing  on a sealed pallet

    Confirmed packs (2)
      S51  declared in C5
      S52  declared in C5

    Inferred packs (4)
      S11  declared in C1
      S12  declared in C1
      S21  declared in C2
      S22  declared in C2

    """
  with_example(() => {
    write_file("m.json", six_packs)
    write_file("a.csv", header + "sealed,P1,\npack,S51,C5\npack,S52,C5\n")
    write_file("b.csv", header + "pack,S51,\n")
    expect run_command("m.json a.csv b.csv") == CommandResult { exit_code: 1, stdout }
  })
}

test "possible copies as JSON" with scenarios {
  rows = "pack,S99,C5\npack,S51,C5\npack,S51,C1\npack,S99,C1\n"
    + "pack,S51,\npack,S52,C5\npack,S52,C5\nsealed,C2,\n"
  stdout = [
    `{"cases_to_open":[],"cases_to_find":[],"undeclared_labels":[],`,
    `"possible_copies":[{"serial":"S51","loose":true,"found_in":["C1","C5"]},`,
    `{"serial":"S99","loose":false,"found_in":["C1","C5"]}],`,
    `"surprises":[{"serial":"S51","declared_in":"C5"},`,
    `{"serial":"S51","declared_in":"C5","found_in":"C1"},{"serial":"S99","found_in":"C1"},`,
    `{"serial":"S99","found_in":"C5"}],`,
    `"cases":{"C1":{"pallet":"P1","standing":"opened","missing_packs":2},`,
    `"C2":{"pallet":"P1","standing":"sealed","missing_packs":0},`,
    `"C5":{"standing":"opened","missing_packs":0}},"confirmed":["S51","S52"],`,
    `"inferred":["S21","S22"],"missing":["S11","S12"],"unexpected":["S99"]}`,
    "\n",
  ].join("")
  with_example(() => {
    write_file("m.json", six_packs)
    write_file("s.csv", header + rows)
    expect run_command("--json m.json s.csv") == CommandResult { exit_code: 1, stdout }
    expect run_command("m.json s.csv").stdout.contains(
      "\nPossible copies (2)\n  S51  found loose, in C1, in C5\n  S99  found in C1, in C5\n\n"
    )
  })
}

test "repeated scans and other surprises don't hold a delivery" with scenarios {
  rows = "pack,S11,C2\npack,S11,C2\npack,S12,C1\npack,S21,C1\n"
    + "pack,S22,C2\npack,S51,\npack,S51,\npack,S52,C5\n"
  stdout = [
    `{"cases_to_open":[],"cases_to_find":[],"undeclared_labels":[],"possible_copies":[],`,
    `"surprises":[{"serial":"S11","declared_in":"C1","found_in":"C2"},`,
    `{"serial":"S21","declared_in":"C2","found_in":"C1"},{"serial":"S51","declared_in":"C5"}],`,
    `"cases":{"C1":{"pallet":"P1","standing":"opened","missing_packs":0},`,
    `"C2":{"pallet":"P1","standing":"opened","missing_packs":0},`,
    `"C5":{"standing":"opened","missing_packs":0}},`,
    `"confirmed":["S11","S12","S21","S22","S51","S52"],"inferred":[],"missing":[],`,
    `"unexpected":[]}`,
    "\n",
  ].join("")
  with_example(() => {
    write_file("m.json", six_packs)
    write_file("s.csv", header + rows)
    expect run_command("--json m.json s.csv") == CommandResult { exit_code: 0, stdout }
  })
}

const three_pallets = `{"pallets": [{"label": "P1", "cases": [`
  + `{"label": "C1", "packs": ["S11"]}, {"label": "C2", "packs": ["S21"]}]},`
  + `{"label": "P2", "cases": [{"label": "C3", "packs": ["S31"]}]},`
  + `{"label": "P3", "cases": [{"label": "C4", "packs": ["S41"]},`
  + `{"label": "C5", "packs": ["S51"]}]}]}`

test "a case on the wrong pallet costs both pallets their trust, and one on its own costs none"
    with scenarios {
  stdout = """
    Packs: 0 confirmed, 3 inferred, 2 missing, 0 unexpected

    Cases to find and scan (2)
      C2  on P1  1 missing  its pallet is no longer trusted
      C3  on P2  1 missing  its pallet is no longer trusted

    Trusted cases (3)
      C1  on P1  0 missing  seen sealed
      C4  on P3  0 missing  seen sealed
      C5  on P3  0 missing  on a sealed pallet

    Missing packs (2)
      S21  declared in C2  (case: its pallet is no longer trusted)
      S31  declared in C3  (case: its pallet is no longer trusted)

    Inferred packs (3)
      S11  declared in C1
      S41  declared in C4
      S51  declared in C5

    """
  with_example(() => {
    write_file("m.json", three_pallets)
    write_file("s.csv", header + "sealed,P1,\nsealed,P2,\nsealed,P3,\nsealed,C1,P2\nsealed,C4,P3\n")
    expect run_command("m.json s.csv") == CommandResult { exit_code: 1, stdout }
  })
}

test "a case can't be found in a case" with scenarios {
  with_example(() => {
    write_file("m.json", three_pallets)
    write_file("s.csv", header + "sealed,P1,\nopened,C1,C2\n")
    expect run_command("m.json s.csv")
      == refused("s.csv: line 3: the manifest declares C2 as a case, not a pallet")
  })
}

test "a blank Braille pattern is spelled out, in the report and in a message" with scenarios {
  stdout = """
    Packs: 0 confirmed, 1 inferred, 0 missing, 1 unexpected

    Surprises (1)
      S11\\u\{2800}  not declared  found loose

    Trusted cases (1)
      C1  no pallet  0 missing  seen sealed

    Unexpected packs (1)
      S11\\u\{2800}

    Inferred packs (1)
      S11  declared in C1

    """
  with_example(() => {
    write_file("m.json", `{"cases": [{"label": "C1", "packs": ["S11"]}]}`)
    write_file("s.csv", header + "sealed,C1,\npack,S11\u{2800},\n")
    expect run_command("m.json s.csv") == CommandResult { exit_code: 1, stdout }

    write_file("s.csv", header + "pack\u{2800},S11,\n")
    expect run_command("m.json s.csv")
      == refused(`s.csv: line 2: the scan must be sealed, opened or pack, not "pack\u{2800}"`)
  })
}

test "a message about a JSON name with an escape in it shows the name as it's written"
    with scenarios {
  (members, reason) = each(
    (`"packs": ["1"], "p\u0061cks": ["2"]`, "appears twice"),
    (`"p\u0061cks": 1`, "must be a list"),
  )

  with_example(() => {
    write_file("m.json", `{"cases": [{"label": "A", ` + members + `}]}`)
    expect run_command("m.json scans.csv")
      == refused(`m.json: "cases[0].p\u{5c}u0061cks": ` + reason)
  })
}

type Name = pallets | cases | label | packs
type Mistake = repeated | wrong_type

// Bit n of `escaped` says whether the name's nth letter is written as an escape.
fn Name.written(self, escaped: u8) -> Text {
  var text = ""
  for at, byte in @name.bytes {
    text.add(if (escaped >> at) % 2 == 1 { "\\u{Int(byte).hex(4)}" } else { "{Char(byte)}" })
  }

  text
}

test "a message gives the whole path to a mistake, however its names are written" (
  escaped: [u8; 3],
  is_label: Bool,
  mistake: Mistake,
) with scenarios {
  (name, value) = if is_label { (Name.label, `"A"`) } else { (Name.packs, "[]") }
  pallets = Name.pallets.written(escaped[0])
  cases = Name.cases.written(escaped[1])
  last = name.written(escaped[2])
  (members, reason) = match mistake {
    :repeated => ("\"{name.name}\": {value}, \"{last}\": {value}", "appears twice")
    :wrong_type => ("\"{last}\": 1", "must be a {if is_label { "string" } else { "list" }}")
  }

  path = "{pallets}[0].{cases}[0].{last}".replace("\\", `\u{5c}`)
  with_example(() => {
    write_file("m.json", "\{\"{pallets}\": [\{\"{cases}\": [\{{members}}]}]}")
    expect run_command("m.json scans.csv") == refused("m.json: \"{path}\": {reason}")
  })
}

test "a misspelled JSON name is spelled out once" with scenarios {
  (written, shown) = each(
    (`\t`, `\u{5c}t`),
    (`\\`, `\u{5c}\u{5c}`),
    ("\u{7f}", `\u{7f}`),
    ("\u{2028}", `\u{2028}`),
    ("\u{2800}", `\u{2800}`),
    ("%", "%"),
    ("+", "+"),
  )

  with_example(() => {
    write_file("m.json", "\{\"pall{written}ets\": []}")
    expect run_command("m.json scans.csv")
      == refused("m.json: line 1: \"pall{shown}ets\" isn't allowed here. Did you mean pallets?")
  })
}
