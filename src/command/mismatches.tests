// Packs whose own barcodes give two lots or two dates. labels.tests has those that a label gives.
import server/scenarios { CommandResult }
import ./harness { run }
import ./listings { all_sealed, five_packs }

test "a mismatch holds the delivery" with scenarios {
  rows = [
    "sealed,]C100350123450000000016,",
    "pack,01050123456789001727073110L8\u{1d}21A1,00050123450000000015",
    "pack,010501234567890021A2,00050123450000000015",
    "pack,01050123456789001728013121A5,011501234567890721K1",
    "pack,01050123456789001727120021A5,011501234567890721K1",
  ]

  stdout = """
    Packs: 3 confirmed, 2 inferred, 0 missing, 0 unexpected

    Mismatches (2)
      (01)05012345678900(21)A1  lot L7, L8  expires 2027-07-31
      (01)05012345678900(21)A5  no lot      expires 2027-12-31, 2028-01-31

    Trusted cases (1)
      (00)050123450000000022  on (00)350123450000000016  0 missing  on a sealed pallet

    Confirmed packs (3)
      (01)05012345678900(21)A1  declared in (00)050123450000000015
      (01)05012345678900(21)A2  declared in (00)050123450000000015
      (01)05012345678900(21)A5  declared in (01)15012345678907(21)K1

    Inferred packs (2)
      (01)04006381333931(21)A1  declared in (00)050123450000000022
      (01)04006381333931(21)a1  declared in (00)050123450000000022

    """
  expect run("--gs1", five_packs, rows) == CommandResult { exit_code: 1, stdout }
}

test "an undeclared pack can be a mismatch, but a label can't" with scenarios {
  rows = all_sealed + [
    "pack,(01)05012345678900(21)B(10)l\\,(01)15012345678907(21)K9(10)L1(17)300101",
    "pack,(01)05012345678900(21)B(10)L\\,(01)15012345678907(21)K9(10)L2(17)300202",
    "sealed,(01)05012345678900(21)B(10)L3(17)300303,",
  ]

  expect run("--gs1", five_packs, rows).stdout
    .contains("\nMismatches (1)\n  (01)05012345678900(21)B  lot L\\u\{5c}, l\\u\{5c}  no date\n\n")
  expect run("--gs1 --json", five_packs, rows).stdout.contains(
    `"mismatches":[{"serial":"(01)05012345678900(21)B","lots":["L\\","l\\"],"dates":[]}],`
  )
}

test "mismatches and short-dated packs of every status, as JSON" with scenarios {
  rows = [
    "sealed,]C100350123450000000016,",
    "pack,01050123456789001727060010L7\u{1d}21A1,00050123450000000015",
    "pack,010501234567890021A9,00050123450000000015",
    "pack,010501234567890010L8\u{1d}21A8\u{1d}17290101,00050123450000000015",
    "pack,010501234567890010L10\u{1d}21A8,00050123450000000015",
  ]

  stdout = [
    `{"cases_to_open":[],"cases_to_find":["(01)15012345678907(21)K1"],"undeclared_labels":[],`,
    `"mismatches":[{"serial":"(01)05012345678900(21)A1","lots":["L7"],`,
    `"dates":["2027-06-30","2027-07-31"]},{"serial":"(01)05012345678900(21)A8",`,
    `"lots":["L10","L8"],"dates":["2029-01-01"]}],`,
    `"short_dated":[{"serial":"(01)04006381333931(21)a1","declared_in":"(00)050123450000000022",`,
    `"date":"2027-06-30"},{"serial":"(01)05012345678900(21)A1",`,
    `"declared_in":"(00)050123450000000015","date":"2027-06-30"},`,
    `{"serial":"(01)05012345678900(21)A2","declared_in":"(00)050123450000000015",`,
    `"date":"2027-05-31"},{"serial":"(01)05012345678900(21)A9"}],`,
    `"possible_copies":[],"surprises":[{"serial":"(01)05012345678900(21)A8",`,
    `"found_in":"(00)050123450000000015"},{"serial":"(01)05012345678900(21)A9",`,
    `"found_in":"(00)050123450000000015"}],`,
    `"cases":{"(00)050123450000000015":{"pallet":"(00)350123450000000016","standing":"opened",`,
    `"missing_packs":1},"(00)050123450000000022":{"pallet":"(00)350123450000000016",`,
    `"standing":"on_sealed_pallet","missing_packs":0},`,
    `"(01)15012345678907(21)K1":{"standing":"not_seen","missing_packs":1}},`,
    `"confirmed":["(01)05012345678900(21)A1"],"inferred":["(01)04006381333931(21)A1",`,
    `"(01)04006381333931(21)a1"],"missing":["(01)05012345678900(21)A2",`,
    `"(01)05012345678900(21)A5"],"unexpected":["(01)05012345678900(21)A8",`,
    `"(01)05012345678900(21)A9"]}`,
    "\n",
  ].join("")
  expect run("--gs1 --json --good-until 2027-07-01", five_packs, rows)
    == CommandResult { exit_code: 1, stdout }
}

test "the mismatches and the short-dated packs come just before the possible copies"
    with scenarios {
  rows = all_sealed + [
    "sealed,00050123450000000039,",
    "pack,010501234567890021A9\u{1d}10L1,",
    "pack,010501234567890021A9\u{1d}10L2,00050123450000000015",
  ]

  sections = """
    Undeclared labels (1)
      (00)050123450000000039

    Mismatches (1)
      (01)05012345678900(21)A9  lot L1, L2  no date

    Short-dated packs (2)
      (01)05012345678900(21)A2  declared in (00)050123450000000015  expires 2027-05-31
      (01)05012345678900(21)A9  not declared                        no date

    Possible copies (1)
    """
  expect run("--gs1 --good-until 2027-06-30", five_packs, rows).stdout.contains(sections)
}
