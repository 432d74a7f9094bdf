// These tests run the real main on deliveries whose codes are barcodes.
import server/scenarios { CommandResult, run_command, write_file }
import ./main
import ./sample { header }

const five_packs = `{"pallets": [{"label": "(00)350123450000000016", "cases": [`
  + `{"label": "(00)050123450000000015", "packs": [`
  + `"(01)05012345678900(21)A1(10)L7(17)270700", "(01)05012345678900(17)270531(10)L6(21)A2"]},`
  + `{"label": "00050123450000000022", "packs": [`
  + `"(01)04006381333931(21)A1(17)280200", "010400638133393121a1\u001d17270630"]}]}],`
  + `"cases": [{"label": "(01)15012345678907(21)K1(10)L7(17)200100", "packs": [`
  + `"(01)05012345678900(21)A5"]}]}`

const all_sealed: List<Str> = [
  "sealed,]C100350123450000000016,",
  "sealed,]C1011501234567890710L9\u{1d}21K1,",
]

fn run(options: Str, listing: Str, rows: [Str]) -> CommandResult {
  write_file("m.json", listing)
  write_file("s.csv", "{header}{rows.join("\n")}\n")
  run_command("{options} m.json s.csv")
}

fn expect_result(options: Str, listing: Str, rows: [Str], expected: CommandResult) {
  scenarios.run(main.main, autostart: false, () => {
    expect run(options, listing, rows) == expected
  })
}

fn refused(message: Str) -> CommandResult {
  CommandResult { exit_code: 2, stderr: "sealed-cases: {message}\n" }
}

test "a barcode goes by its name, however each side spells it" with scenarios {
  rows = [
    "sealed,]C100350123450000000016,",
    "sealed,]C1011501234567890710L9\u{1d}21K1,",
    "pack,]d201050123456789001727073110L7\u{1d}21A1,00050123450000000015",
    "pack,(21)A1(01)05012345678900,(00)050123450000000015",
    "pack,\u{1d}21A2\u{1d}0105012345678900\u{1d}112601157101234567\u{1d}10L6\u{1d},]C100050123450000000015",
  ]

  stdout = """
    Packs: 2 confirmed, 3 inferred, 0 missing, 0 unexpected

    Mismatches (1)
      (01)05012345678900(21)A5  lot L7, L9  expires 2020-01-31

    Trusted cases (2)
      (00)050123450000000022    on (00)350123450000000016  0 missing  on a sealed pallet
      (01)15012345678907(21)K1  no pallet                  0 missing  seen sealed

    Confirmed packs (2)
      (01)05012345678900(21)A1  declared in (00)050123450000000015
      (01)05012345678900(21)A2  declared in (00)050123450000000015

    Inferred packs (3)
      (01)04006381333931(21)A1  declared in (00)050123450000000022
      (01)04006381333931(21)a1  declared in (00)050123450000000022
      (01)05012345678900(21)A5  declared in (01)15012345678907(21)K1

    """
  expect_result("--gs1", five_packs, rows, CommandResult { exit_code: 1, stdout })
}

test "a bad barcode in a scan is refused, with its line" with scenarios {
  (row, message) = each(
    (
      "pack,]d2010501234567890121A1,",
      "]d2010501234567890121A1 must have 14 digits that end in the right check digit in field 01",
    ),
    (
      "pack,00050123450000000015,",
      "00050123450000000015 must have fields 01 and 21, without 00, to be a pack's",
    ),
    ("pack,010501234567890021A1, C1 ", "C1 has an unknown field"),
    ("opened,21A\u{1d}21A,", `21A\u{1d}21A has field 21 twice`),
    ("sealed,(21)A,", "(21)A must have fields 01 and 21 without 00, or 00 without either"),
  )

  expected = refused("s.csv: line 4: the barcode {message}")
  expect_result("--gs1", five_packs, all_sealed + [row], expected)
}

test "a bad barcode in the manifest is refused, with its place" with scenarios {
  (good, place) = each(
    ("(00)350123450000000016", "among the pallets"),
    ("00050123450000000022", "on pallet (00)350123450000000016"),
    ("(01)05012345678900(21)A5", "in case (01)15012345678907(21)K1"),
  )

  expected = refused("m.json: {place}, the barcode S11 has an unknown field")
  expect_result("--gs1", five_packs.replace(good, "S11"), all_sealed, expected)
}

test "a pack that's declared in two spellings is declared twice" with scenarios {
  listing = `{"pallets": [{"label": "(00)350123450000000016", "cases": [`
    + `{"label": "(00)050123450000000015", "packs": ["(01)05012345678900(21)A1(10)L7"]},`
    + `{"label": "00050123450000000022", "packs": ["010501234567890010L8\u001d21A1"]}]}],`
    + `"cases": [{"label": "(01)15012345678907(21)K1(10)L7(17)200100", "packs": [`
    + `"(01)05012345678900(21)A5"]}]}`
  message = "(01)05012345678900(21)A1 is declared a second time, in case (00)050123450000000022"
  expect_result("--gs1", listing, all_sealed, refused("m.json: {message}"))
}

test "no spelling lets a declared label pass for a pack, or the reverse" with scenarios {
  (row, message) = each(
    ("pack,011501234567890721K1,", "(01)15012345678907(21)K1 as a case, not a pack"),
    ("sealed,010501234567890021A1,", "(01)05012345678900(21)A1 as a pack, not a case or a pallet"),
  )

  expected = refused("s.csv: line 2: the manifest declares {message}")
  expect_result("--gs1", five_packs, [row], expected)
}

test "without --gs1, a barcode is a code like any other" with scenarios {
  listing = `{"cases": [{"label": "A", "packs": ["(01)05012345678900(21)A1(10)L7"]}]}`
  stdout = [
    `{"cases_to_open":[],"cases_to_find":[],"undeclared_labels":[],"possible_copies":[],`,
    `"surprises":[{"serial":"(01)05012345678900(21)A1(10)L8"}],`,
    `"cases":{"A":{"standing":"sealed","missing_packs":0}},"confirmed":[],`,
    `"inferred":["(01)05012345678900(21)A1(10)L7"],"missing":[],`,
    `"unexpected":["(01)05012345678900(21)A1(10)L8"]}`,
    "\n",
  ].join("")
  rows = ["sealed,A,", "pack,(01)05012345678900(21)A1(10)L8,"]
  expect_result("--json", listing, rows, CommandResult { exit_code: 1, stdout })
}

test "a mismatch holds the delivery" with scenarios {
  rows = [
    "sealed,]C100350123450000000016,",
    "pack,01050123456789001727073110L8\u{1d}21A1,00050123450000000015",
    "pack,010501234567890021A2,00050123450000000015",
    "pack,01050123456789001728013121A5,011501234567890721K1",
    "pack,01050123456789001727120021A5,011501234567890721K1",
  ]

  stdout = """
    Packs: 3 confirmed, 2 inferred, 0 missing, 0 unexpected

    Mismatches (2)
      (01)05012345678900(21)A1  lot L7, L8  expires 2027-07-31
      (01)05012345678900(21)A5  lot L7      expires 2020-01-31, 2027-12-31, 2028-01-31

    Trusted cases (1)
      (00)050123450000000022  on (00)350123450000000016  0 missing  on a sealed pallet

    Confirmed packs (3)
      (01)05012345678900(21)A1  declared in (00)050123450000000015
      (01)05012345678900(21)A2  declared in (00)050123450000000015
      (01)05012345678900(21)A5  declared in (01)15012345678907(21)K1

    Inferred packs (2)
      (01)04006381333931(21)A1  declared in (00)050123450000000022
      (01)04006381333931(21)a1  declared in (00)050123450000000022

    """
  expect_result("--gs1", five_packs, rows, CommandResult { exit_code: 1, stdout })
}

test "an undeclared pack can be a mismatch, but a label can't" with scenarios {
  rows = all_sealed + [
    "pack,(01)05012345678900(21)B(10)l\\,(01)15012345678907(21)K1(10)L1(17)300101",
    "pack,(01)05012345678900(21)B(10)L\\,(01)15012345678907(21)K1(10)L2(17)300202",
    "sealed,(01)05012345678900(21)B(10)L3(17)300303,",
  ]

  scenarios.run(main.main, autostart: false, () => {
    expect run("--gs1", five_packs, rows).stdout.contains(
      "\nMismatches (2)\n"
        + "  (01)05012345678900(21)A5  lot L1, L2, L7, L9    expires 2020-01-31, 2030-01-01, 2030-02-02\n"
        + "  (01)05012345678900(21)B   lot L\\u\{5c}, l\\u\{5c}  no date\n\n"
    )
    expect run("--gs1 --json", five_packs, rows).stdout.contains(
      `"mismatches":[{"serial":"(01)05012345678900(21)A5","lots":["L1","L2","L7","L9"],`
        + `"dates":["2020-01-31","2030-01-01","2030-02-02"]},`
        + `{"serial":"(01)05012345678900(21)B","lots":["L\\","l\\"],"dates":[]}],`
    )
  })
}

test "a stray pack costs its case its trust, and JSON has a list though it's empty" with scenarios {
  rows = [
    "sealed,]C100350123450000000016,",
    "sealed,]C1011501234567890710L9\u{1d}21K1,",
    "pack,]d201040063813339311728022921A1,",
    "pack,(01)04006381333931(21)A1,00050123450000000015",
    "pack,010400638133393121A2,(00)050123450000000015",
  ]

  stdout = [
    `{"cases_to_open":["(00)050123450000000022"],"cases_to_find":[],"undeclared_labels":[],`,
    `"mismatches":[{"serial":"(01)05012345678900(21)A5","lots":["L7","L9"],`,
    `"dates":["2020-01-31"]}],`,
    `"short_dated":[],"possible_copies":[{"serial":"(01)04006381333931(21)A1",`,
    `"loose":true,"found_in":["(00)050123450000000015"]}],`,
    `"surprises":[{"serial":"(01)04006381333931(21)A1","declared_in":"(00)050123450000000022"},`,
    `{"serial":"(01)04006381333931(21)A1","declared_in":"(00)050123450000000022",`,
    `"found_in":"(00)050123450000000015"},{"serial":"(01)04006381333931(21)A2",`,
    `"found_in":"(00)050123450000000015"}],`,
    `"cases":{"(00)050123450000000015":{"pallet":"(00)350123450000000016","standing":"opened",`,
    `"missing_packs":2},"(00)050123450000000022":{"pallet":"(00)350123450000000016",`,
    `"standing":"lost_a_pack","missing_packs":1},"(01)15012345678907(21)K1":{"standing":"sealed",`,
    `"missing_packs":0}},"confirmed":["(01)04006381333931(21)A1"],`,
    `"inferred":["(01)05012345678900(21)A5"],"missing":["(01)05012345678900(21)A1",`,
    `"(01)05012345678900(21)A2","(01)04006381333931(21)a1"],`,
    `"unexpected":["(01)04006381333931(21)A2"]}`,
    "\n",
  ].join("")
  expect_result("--gs1 --json", five_packs, rows, CommandResult { exit_code: 1, stdout })
}

test "a short-dated pack holds the delivery, although its case is sealed" with scenarios {
  rows = ["sealed,]C100350123450000000016,", "sealed,]C1011501234567890710L9\u{1d}21K1,"]

  stdout = """
    Packs: 0 confirmed, 5 inferred, 0 missing, 0 unexpected

    Mismatches (1)
      (01)05012345678900(21)A5  lot L7, L9  expires 2020-01-31

    Short-dated packs (2)
      (01)05012345678900(21)A2  declared in (00)050123450000000015    expires 2027-05-31
      (01)05012345678900(21)A5  declared in (01)15012345678907(21)K1  expires 2020-01-31

    Trusted cases (3)
      (00)050123450000000015    on (00)350123450000000016  0 missing  on a sealed pallet
      (00)050123450000000022    on (00)350123450000000016  0 missing  on a sealed pallet
      (01)15012345678907(21)K1  no pallet                  0 missing  seen sealed

    Inferred packs (5)
      (01)05012345678900(21)A1  declared in (00)050123450000000015
      (01)05012345678900(21)A2  declared in (00)050123450000000015
      (01)04006381333931(21)A1  declared in (00)050123450000000022
      (01)04006381333931(21)a1  declared in (00)050123450000000022
      (01)05012345678900(21)A5  declared in (01)15012345678907(21)K1

    """
  expect_result("--gs1 --good-until 2027-06-30", five_packs, rows, CommandResult {
    exit_code: 1,
    stdout,
  })
}

test "mismatches and short-dated packs of every status, as JSON" with scenarios {
  rows = [
    "sealed,]C100350123450000000016,",
    "pack,01050123456789001727060010L7\u{1d}21A1,00050123450000000015",
    "pack,010501234567890021A9,00050123450000000015",
    "pack,010501234567890010L8\u{1d}21A8\u{1d}17290101,00050123450000000015",
    "pack,010501234567890010L10\u{1d}21A8,00050123450000000015",
  ]

  stdout = [
    `{"cases_to_open":[],"cases_to_find":["(01)15012345678907(21)K1"],"undeclared_labels":[],`,
    `"mismatches":[{"serial":"(01)05012345678900(21)A1","lots":["L7"],`,
    `"dates":["2027-06-30","2027-07-31"]},{"serial":"(01)05012345678900(21)A8",`,
    `"lots":["L10","L8"],"dates":["2029-01-01"]}],`,
    `"short_dated":[{"serial":"(01)04006381333931(21)a1","declared_in":"(00)050123450000000022",`,
    `"date":"2027-06-30"},{"serial":"(01)05012345678900(21)A1",`,
    `"declared_in":"(00)050123450000000015","date":"2027-06-30"},`,
    `{"serial":"(01)05012345678900(21)A2","declared_in":"(00)050123450000000015",`,
    `"date":"2027-05-31"},{"serial":"(01)05012345678900(21)A5",`,
    `"declared_in":"(01)15012345678907(21)K1","date":"2020-01-31"},`,
    `{"serial":"(01)05012345678900(21)A9"}],`,
    `"possible_copies":[],"surprises":[{"serial":"(01)05012345678900(21)A8",`,
    `"found_in":"(00)050123450000000015"},{"serial":"(01)05012345678900(21)A9",`,
    `"found_in":"(00)050123450000000015"}],`,
    `"cases":{"(00)050123450000000015":{"pallet":"(00)350123450000000016","standing":"opened",`,
    `"missing_packs":1},"(00)050123450000000022":{"pallet":"(00)350123450000000016",`,
    `"standing":"on_sealed_pallet","missing_packs":0},`,
    `"(01)15012345678907(21)K1":{"standing":"not_seen","missing_packs":1}},`,
    `"confirmed":["(01)05012345678900(21)A1"],"inferred":["(01)04006381333931(21)A1",`,
    `"(01)04006381333931(21)a1"],"missing":["(01)05012345678900(21)A2",`,
    `"(01)05012345678900(21)A5"],"unexpected":["(01)05012345678900(21)A8",`,
    `"(01)05012345678900(21)A9"]}`,
    "\n",
  ].join("")
  expect_result("--gs1 --json --good-until 2027-07-01", five_packs, rows, CommandResult {
    exit_code: 1,
    stdout,
  })
}

test "the two sections come just before the possible copies" with scenarios {
  rows = all_sealed + [
    "sealed,00050123450000000039,",
    "pack,010501234567890021A9\u{1d}10L1,",
    "pack,010501234567890021A9\u{1d}10L2,00050123450000000015",
  ]

  sections = """
    Undeclared labels (1)
      (00)050123450000000039

    Mismatches (2)
      (01)05012345678900(21)A5  lot L7, L9  expires 2020-01-31
      (01)05012345678900(21)A9  lot L1, L2  no date

    Short-dated packs (3)
      (01)05012345678900(21)A2  declared in (00)050123450000000015    expires 2027-05-31
      (01)05012345678900(21)A5  declared in (01)15012345678907(21)K1  expires 2020-01-31
      (01)05012345678900(21)A9  not declared                          no date

    Possible copies (1)
    """
  scenarios.run(main.main, autostart: false, () => {
    expect run("--gs1 --good-until 2027-06-30", five_packs, rows).stdout.contains(sections)
  })
}

test "a pack is good on its last day, and a scan can give the date" with scenarios {
  (day, exit_code) =
    each(("2000-01-01", 0), ("2027-05-31", 0), ("2027-06-01", 1), ("2099-12-31", 1))
  listing = five_packs.replace("K1(10)L7(17)200100", "K1")
  rows = all_sealed + ["pack,01050123456789001799120021A5,011501234567890721K1"]
  scenarios.run(main.main, autostart: false, () => {
    expect run("--gs1 --good-until {day}", listing, rows).exit_code == exit_code
  })
}

test "--good-until needs --gs1, and a real day from 2000 to 2099" with scenarios {
  scenarios.run(main.main, autostart: false, () => {
    listing = `{"cases": [{"label": "C1", "packs": ["S11"]}]}`
    plain = run("--good-until 2027-06-30", listing, ["sealed,C1,"])
    expect plain.exit_code == 2 and plain.stdout == ""
    expect plain.stderr.contains("--good-until needs --gs1")

    for day in [
      "2027-02-29",
      "2027-06-00",
      "2027-13-01",
      "2027-6-30",
      "270630",
      "",
      "1999-12-31",
      "2100-01-01",
      "9999-12-31",
    ] {
      result = run("--gs1 --good-until={day}", five_packs, all_sealed)
      expect result.exit_code == 2
        and result.stdout == ""
        and result.stderr.contains("--good-until")
    }
  })
}

test "the totals come between the surprises and the trusted cases" with scenarios {
  listing = `{"cases": [{"label": "(00)050123450000000015",`
    + ` "packs": ["(01)05012345678900(21)A1(10)L7", "(01)05012345678900(21)A2(10)L7",`
    + ` "(01)05012345678900(21)A3(10)L7", "(01)05012345678900(21)A4(10)L7",`
    + ` "(01)05012345678900(21)A5(10)L7", "(01)05012345678900(21)A6(10)L7",`
    + ` "(01)05012345678900(21)A7(10)L7", "(01)05012345678900(21)A8(10)L7",`
    + ` "(01)05012345678900(21)A9(10)L7", "(01)05012345678900(21)A10(10)L7",`
    + ` "(01)05012345678900(21)A11(10)L7"]}, {"label": "(00)050123450000000022",`
    + ` "packs": ["(01)05012345678900(21)A12(10)L7", "(01)05012345678900(21)A13(10)L7",`
    + ` "(01)04006381333931(21)B1(10)B2", "(01)04006381333931(21)B2(10)B2",`
    + ` "(01)04006381333931(21)B3(10)B2"]}]}`
  rows = [
    "pack,]d2010501234567890010L7\u{1d}21A1,(00)050123450000000015",
    "pack,]d2010501234567890010L7\u{1d}21A2,(00)050123450000000015",
    "pack,]d2010501234567890010L7\u{1d}21A3,(00)050123450000000015",
    "pack,]d2010501234567890010L7\u{1d}21A4,(00)050123450000000015",
    "pack,]d2010501234567890010L7\u{1d}21A5,(00)050123450000000015",
    "pack,]d2010501234567890010L7\u{1d}21A6,(00)050123450000000015",
    "pack,]d2010501234567890010L7\u{1d}21A7,(00)050123450000000015",
    "pack,]d2010501234567890010L7\u{1d}21A8,(00)050123450000000015",
    "pack,]d2010501234567890010L7\u{1d}21A9,(00)050123450000000015",
    "pack,]d2010501234567890010L7\u{1d}21A10,(00)050123450000000015",
    "sealed,(00)050123450000000022,",
    "pack,(01)05012345678900(21)Z9,",
  ]

  stdout = """
    Packs: 10 confirmed, 5 inferred, 1 missing, 1 unexpected

    Surprises (1)
      (01)05012345678900(21)Z9  not declared  found loose

    Totals by product and lot (3)
      04006381333931  lot B2  0 confirmed   3 inferred  0 missing  0 unexpected
      05012345678900  lot L7  10 confirmed  2 inferred  1 missing  0 unexpected
      05012345678900  no lot  0 confirmed   0 inferred  0 missing  1 unexpected

    Trusted cases (1)
      (00)050123450000000022  no pallet  0 missing  seen sealed

    Unexpected packs (1)
      (01)05012345678900(21)Z9

    Missing packs (1)
      (01)05012345678900(21)A11  declared in (00)050123450000000015  (case: opened)

    Confirmed packs (10)
      (01)05012345678900(21)A1   declared in (00)050123450000000015
      (01)05012345678900(21)A2   declared in (00)050123450000000015
      (01)05012345678900(21)A3   declared in (00)050123450000000015
      (01)05012345678900(21)A4   declared in (00)050123450000000015
      (01)05012345678900(21)A5   declared in (00)050123450000000015
      (01)05012345678900(21)A6   declared in (00)050123450000000015
      (01)05012345678900(21)A7   declared in (00)050123450000000015
      (01)05012345678900(21)A8   declared in (00)050123450000000015
      (01)05012345678900(21)A9   declared in (00)050123450000000015
      (01)05012345678900(21)A10  declared in (00)050123450000000015

    Inferred packs (5)
      (01)05012345678900(21)A12  declared in (00)050123450000000022
      (01)05012345678900(21)A13  declared in (00)050123450000000022
      (01)04006381333931(21)B1   declared in (00)050123450000000022
      (01)04006381333931(21)B2   declared in (00)050123450000000022
      (01)04006381333931(21)B3   declared in (00)050123450000000022

    """
  expect_result("--gs1 --totals", listing, rows, CommandResult { exit_code: 1, stdout })
}

const many_lots = `{"pallets": [{"label": "(00)050123450000000091",`
  + ` "cases": [{"label": "(00)050123450000000015", "packs": ["(01)05012345678900(21)A1",`
  + ` "(01)05012345678900(21)A2(10)z1", "(01)05012345678900(21)A3(10)L8",`
  + ` "(01)05012345678900(21)A4(10)L10"]}, {"label": "(00)050123450000000022",`
  + ` "packs": ["(01)05012345678900(21)A5(10)l8", "(01)04006381333931(21)A1(10)L8",`
  + ` "(01)05012345678900(21)A6(10)L8"]}]}]}`

test "totals go by product and then by lot, with no lot last" with scenarios {
  rows = ["sealed,(00)050123450000000091,"]

  stdout = """
    Packs: 0 confirmed, 7 inferred, 0 missing, 0 unexpected

    Totals by product and lot (6)
      04006381333931  lot L8   0 confirmed  1 inferred  0 missing  0 unexpected
      05012345678900  lot L10  0 confirmed  1 inferred  0 missing  0 unexpected
      05012345678900  lot L8   0 confirmed  2 inferred  0 missing  0 unexpected
      05012345678900  lot l8   0 confirmed  1 inferred  0 missing  0 unexpected
      05012345678900  lot z1   0 confirmed  1 inferred  0 missing  0 unexpected
      05012345678900  no lot   0 confirmed  1 inferred  0 missing  0 unexpected

    Trusted cases (2)
      (00)050123450000000015  on (00)050123450000000091  0 missing  on a sealed pallet
      (00)050123450000000022  on (00)050123450000000091  0 missing  on a sealed pallet

    Inferred packs (7)
      (01)05012345678900(21)A1  declared in (00)050123450000000015
      (01)05012345678900(21)A2  declared in (00)050123450000000015
      (01)05012345678900(21)A3  declared in (00)050123450000000015
      (01)05012345678900(21)A4  declared in (00)050123450000000015
      (01)05012345678900(21)A5  declared in (00)050123450000000022
      (01)04006381333931(21)A1  declared in (00)050123450000000022
      (01)05012345678900(21)A6  declared in (00)050123450000000022

    """
  expect_result("--gs1 --totals", many_lots, rows, CommandResult { exit_code: 0, stdout })
}

test "without --totals, JSON has no totals" with scenarios {
  rows = ["sealed,(00)050123450000000091,"]

  stdout = [
    `{"cases_to_open":[],"cases_to_find":[],"undeclared_labels":[],"mismatches":[],`,
    `"short_dated":[],"possible_copies":[],"surprises":[],`,
    `"cases":{"(00)050123450000000015":{"pallet":"(00)050123450000000091",`,
    `"standing":"on_sealed_pallet","missing_packs":0},`,
    `"(00)050123450000000022":{"pallet":"(00)050123450000000091","standing":"on_sealed_pallet",`,
    `"missing_packs":0}},"confirmed":[],"inferred":["(01)05012345678900(21)A1",`,
    `"(01)05012345678900(21)A2","(01)05012345678900(21)A3","(01)05012345678900(21)A4",`,
    `"(01)05012345678900(21)A5","(01)04006381333931(21)A1","(01)05012345678900(21)A6"],`,
    `"missing":[],"unexpected":[]}`,
    "\n",
  ].join("")
  expect_result("--gs1 --json", many_lots, rows, CommandResult { exit_code: 0, stdout })
}

test "in JSON, a total has all four numbers, and a lot if there is one" with scenarios {
  listing = `{"cases": [{"label": "(00)050123450000000015",`
    + ` "packs": ["(01)05012345678900(21)A1(10)L7", "(01)05012345678900(21)A2",`
    + ` "(01)05012345678900(21)A3", "(01)05012345678900(21)A4"]}]}`
  rows = [
    "pack,(01)05012345678900(21)A1,(00)050123450000000015",
    "pack,]d2010501234567890010L8\u{1d}21A2,(00)050123450000000015",
    "pack,(01)05012345678900(21)A3,(00)050123450000000015",
    "pack,(01)04006381333931(21)Z9(10)B2,(00)050123450000000015",
  ]

  stdout = [
    `{"cases_to_open":[],"cases_to_find":[],"undeclared_labels":[],"mismatches":[],`,
    `"short_dated":[],"possible_copies":[],"surprises":[{"serial":"(01)04006381333931(21)Z9",`,
    `"found_in":"(00)050123450000000015"}],"totals":[{"product":"04006381333931","lot":"B2",`,
    `"confirmed":0,"inferred":0,"missing":0,"unexpected":1},{"product":"05012345678900",`,
    `"lot":"L7","confirmed":1,"inferred":0,"missing":0,"unexpected":0},`,
    `{"product":"05012345678900","lot":"L8","confirmed":1,"inferred":0,"missing":0,`,
    `"unexpected":0},{"product":"05012345678900","confirmed":1,"inferred":0,"missing":1,`,
    `"unexpected":0}],"cases":{"(00)050123450000000015":{"standing":"opened",`,
    `"missing_packs":1}},"confirmed":["(01)05012345678900(21)A1","(01)05012345678900(21)A2",`,
    `"(01)05012345678900(21)A3"],"inferred":[],"missing":["(01)05012345678900(21)A4"],`,
    `"unexpected":["(01)04006381333931(21)Z9"]}`,
    "\n",
  ].join("")
  expect_result("--gs1 --totals --json", listing, rows, CommandResult { exit_code: 1, stdout })
}

test "a mismatch is totalled under the lot that we scanned" with scenarios {
  listing = `{"cases": [{"label": "(00)050123450000000015",`
    + ` "packs": ["(01)05012345678900(21)A1(10)L7", "(01)05012345678900(21)A2(10)L8"]}]}`
  rows = [
    "pack,(01)05012345678900(21)A1(10)L8,(00)050123450000000015",
    "pack,(01)05012345678900(21)A2(10)L8,(00)050123450000000015",
  ]

  stdout = """
    Packs: 2 confirmed, 0 inferred, 0 missing, 0 unexpected

    Mismatches (1)
      (01)05012345678900(21)A1  lot L7, L8  no date

    Totals by product and lot (1)
      05012345678900  lot L8  2 confirmed  0 inferred  0 missing  0 unexpected

    Confirmed packs (2)
      (01)05012345678900(21)A1  declared in (00)050123450000000015
      (01)05012345678900(21)A2  declared in (00)050123450000000015

    """
  expect_result("--gs1 --totals", listing, rows, CommandResult { exit_code: 1, stdout })
}

test "dates make no difference to the totals, and a label's lot stands in for a pack's"
    with scenarios {
  listing = `{"cases": [{"label": "(01)15012345678907(21)C1(10)L7",`
    + ` "packs": ["(01)05012345678900(21)A1(10)L7(17)270500",`
    + ` "(01)05012345678900(21)A2(10)L7(17)280100", "(01)05012345678900(21)A3(17)280100"]}]}`
  rows = ["sealed,(01)15012345678907(21)C1(10)L7,"]

  stdout = [
    `{"cases_to_open":[],"cases_to_find":[],"undeclared_labels":[],"mismatches":[],`,
    `"short_dated":[{"serial":"(01)05012345678900(21)A1",`,
    `"declared_in":"(01)15012345678907(21)C1","date":"2027-05-31"}],"possible_copies":[],`,
    `"surprises":[],"totals":[{"product":"05012345678900","lot":"L7","confirmed":0,"inferred":3,`,
    `"missing":0,"unexpected":0}],"cases":{"(01)15012345678907(21)C1":{"standing":"sealed",`,
    `"missing_packs":0}},"confirmed":[],"inferred":["(01)05012345678900(21)A1",`,
    `"(01)05012345678900(21)A2","(01)05012345678900(21)A3"],"missing":[],"unexpected":[]}`,
    "\n",
  ].join("")
  expect_result("--gs1 --totals --good-until 2027-06-30 --json", listing, rows, CommandResult {
    exit_code: 1,
    stdout,
  })
}

test "a total's lot is spelled out in the text" with scenarios {
  rows = all_sealed + ["pack,(01)15012345678907(21)A(10)\\,", "pack,(01)15012345678907(21)B(10)],"]
  section = [
    `  15012345678907  lot \u{5c}  0 confirmed  0 inferred  0 missing  1 unexpected`,
    `  15012345678907  lot ]       0 confirmed  0 inferred  0 missing  1 unexpected`,
  ].join("\n")
  scenarios.run(main.main, autostart: false, () => {
    expect run("--gs1 --totals", five_packs, rows).stdout.contains(section)
  })
}

test "--totals needs --gs1" with scenarios {
  scenarios.run(main.main, autostart: false, () => {
    result = run("--totals", `{"cases":[{"label":"C1","packs":["S1"]}]}`, ["sealed,C1,"])
    expect result.exit_code == 2 and result.stdout == ""
    expect result.stderr.contains("--totals needs --gs1")
  })
}

test "a case whose label has another lot, which has expired, holds the delivery" with scenarios {
  listing = `{"cases": [{"label": "(00)050123450000000015",`
    + ` "packs": ["(01)05012345678900(21)A1(10)L7(17)280101"]}]}`
  rows = ["sealed,(00)050123450000000015(10)L9(17)200101,"]

  stdout = """
    Packs: 0 confirmed, 1 inferred, 0 missing, 0 unexpected

    Mismatches (1)
      (01)05012345678900(21)A1  lot L7, L9  expires 2020-01-01, 2028-01-01

    Short-dated packs (1)
      (01)05012345678900(21)A1  declared in (00)050123450000000015  expires 2020-01-01

    Totals by product and lot (1)
      05012345678900  lot L7  0 confirmed  1 inferred  0 missing  0 unexpected

    Trusted cases (1)
      (00)050123450000000015  no pallet  0 missing  seen sealed

    Inferred packs (1)
      (01)05012345678900(21)A1  declared in (00)050123450000000015

    """
  expect_result("--gs1 --good-until 2027-06-30 --totals", listing, rows, CommandResult {
    exit_code: 1,
    stdout,
  })
}

test "a pack with no lot or date of its own takes its label's" with scenarios {
  listing = `{"pallets": [{"label": "(00)350123450000000016", "cases": [`
    + `{"label": "(00)050123450000000015(10)L9(17)280100",`
    + ` "packs": ["(01)05012345678900(21)A1", "(01)05012345678900(21)A2"]},`
    + `{"label": "(00)050123450000000022(10)L8(17)270600",`
    + ` "packs": ["(01)05012345678900(21)A3(10)L8(17)270630"]}]}]}`
  rows = ["sealed,(00)350123450000000016,"]

  stdout = [
    `{"cases_to_open":[],"cases_to_find":[],"undeclared_labels":[],"mismatches":[],`,
    `"short_dated":[],"possible_copies":[],"surprises":[],"totals":[{"product":"05012345678900",`,
    `"lot":"L8","confirmed":0,"inferred":1,"missing":0,"unexpected":0},`,
    `{"product":"05012345678900","lot":"L9","confirmed":0,"inferred":2,"missing":0,`,
    `"unexpected":0}],"cases":{"(00)050123450000000015":{"pallet":"(00)350123450000000016",`,
    `"standing":"on_sealed_pallet","missing_packs":0},`,
    `"(00)050123450000000022":{"pallet":"(00)350123450000000016","standing":"on_sealed_pallet",`,
    `"missing_packs":0}},"confirmed":[],"inferred":["(01)05012345678900(21)A1",`,
    `"(01)05012345678900(21)A2","(01)05012345678900(21)A3"],"missing":[],"unexpected":[]}`,
    "\n",
  ].join("")
  expect_result("--gs1 --good-until 2027-06-30 --totals --json", listing, rows, CommandResult {
    exit_code: 0,
    stdout,
  })
}

test "a label counts in any scan, for the packs declared in it and not those found in it"
    with scenarios {
  listing = `{"pallets": [{"label": "(00)350123450000000016", "cases": [`
    + `{"label": "(00)050123450000000015",`
    + ` "packs": ["(01)05012345678900(21)A1(10)L7", "(01)05012345678900(21)A2"]}]}],`
    + ` "cases": [{"label": "(00)050123450000000022",`
    + ` "packs": ["(01)05012345678900(21)A3(10)L8(17)280100"]}]}`
  rows = [
    "sealed,(00)350123450000000016(17)270531,",
    "pack,(01)05012345678900(21)A3,(00)050123450000000015(10)L6",
    "opened,(00)050123450000000015(10)L5,",
    "pack,(01)05012345678900(21)A9(17)290101,(00)050123450000000015",
  ]

  stdout = """
    Packs: 1 confirmed, 0 inferred, 2 missing, 1 unexpected

    Cases to open next (1)
      (00)050123450000000022  no pallet  0 missing  a pack was found outside it

    Mismatches (2)
      (01)05012345678900(21)A1  lot L5, L6, L7  expires 2027-05-31
      (01)05012345678900(21)A2  lot L5, L6      expires 2027-05-31

    Short-dated packs (2)
      (01)05012345678900(21)A1  declared in (00)050123450000000015  expires 2027-05-31
      (01)05012345678900(21)A2  declared in (00)050123450000000015  expires 2027-05-31

    Surprises (2)
      (01)05012345678900(21)A3  declared in (00)050123450000000022  found in (00)050123450000000015
      (01)05012345678900(21)A9  not declared                        found in (00)050123450000000015

    Totals by product and lot (4)
      05012345678900  lot L5  0 confirmed  0 inferred  1 missing  0 unexpected
      05012345678900  lot L7  0 confirmed  0 inferred  1 missing  0 unexpected
      05012345678900  lot L8  1 confirmed  0 inferred  0 missing  0 unexpected
      05012345678900  no lot  0 confirmed  0 inferred  0 missing  1 unexpected

    Unexpected packs (1)
      (01)05012345678900(21)A9

    Missing packs (2)
      (01)05012345678900(21)A1  declared in (00)050123450000000015  (case: opened)
      (01)05012345678900(21)A2  declared in (00)050123450000000015  (case: opened)

    Confirmed packs (1)
      (01)05012345678900(21)A3  declared in (00)050123450000000022

    """
  expect_result("--gs1 --good-until 2027-06-30 --totals", listing, rows, CommandResult {
    exit_code: 1,
    stdout,
  })
}

test "a slip in --good-until is refused, and doesn't release a short-dated pack" with scenarios {
  listing = `{"cases": [{"label": "(00)050123450000000015",`
    + ` "packs": ["(01)05012345678900(21)A1(17)270301"]}]}`
  (options, message) = each(
    ("--good-until 0027-06-30", "--good-until: the year must be from 2000 to 2099"),
    ("--good-until 2027-06-30 --good-until 2027-01-01", "--good-until was given twice"),
    ("--good-until 2027-01-01 --good-until=2027-01-01", "--good-until was given twice"),
  )

  expected = refused("{message} (see --help)")
  expect_result("--gs1 {options}", listing, ["sealed,(00)050123450000000015,"], expected)
}

type Year = Int where 0 <= it <= 9999
type Few<T> = List<T> where it.size <= 3

// Flags may be repeated, since that loses nothing.
test "packs are only judged by a day that was given once, in a year that a barcode can have" (
  drawn: Few<(Year, Bool)>,
  flags: Few<Bool>,
) with scenarios {
  listing = `{"cases": [{"label": "(00)050123450000000015",`
    + ` "packs": ["(01)05012345678900(21)A1(17)270301"]}]}`
  years = drawn.map(((year, is_near)) => if is_near { 1990 + year % 120 } else { year })
  options = years.map(year => "--good-until {year.zero_pad(4)}-06-30")
    + flags.map(is_json => if is_json { "--json" } else { "--gs1 --totals" })
  scenarios.run(main.main, autostart: false, () => {
    result = run((options + ["--gs1"]).join(" "), listing, ["sealed,(00)050123450000000015,"])
    if years.size > 1 or years.any(year => year / 100 != 20) {
      expect result.exit_code == 2
        and result.stdout == ""
        and result.stderr.contains("--good-until")
    } else {
      expect result.exit_code == if years.any(year => year >= 2027) { 1 } else { 0 }
    }
  })
}
