// The rows that --totals adds, in the text and in JSON.
import server/scenarios { CommandResult }
import ./harness { run }
import ./listings { all_sealed, five_packs }

test "the totals come between the surprises and the trusted cases" with scenarios {
  listing = `{"cases": [{"label": "(00)050123450000000015",`
    + ` "packs": ["(01)05012345678900(21)A1(10)L7", "(01)05012345678900(21)A2(10)L7",`
    + ` "(01)05012345678900(21)A3(10)L7", "(01)05012345678900(21)A4(10)L7",`
    + ` "(01)05012345678900(21)A5(10)L7", "(01)05012345678900(21)A6(10)L7",`
    + ` "(01)05012345678900(21)A7(10)L7", "(01)05012345678900(21)A8(10)L7",`
    + ` "(01)05012345678900(21)A9(10)L7", "(01)05012345678900(21)A10(10)L7",`
    + ` "(01)05012345678900(21)A11(10)L7"]}, {"label": "(00)050123450000000022",`
    + ` "packs": ["(01)05012345678900(21)A12(10)L7", "(01)05012345678900(21)A13(10)L7",`
    + ` "(01)04006381333931(21)B1(10)B2", "(01)04006381333931(21)B2(10)B2",`
    + ` "(01)04006381333931(21)B3(10)B2"]}]}`
  rows = [
    "pack,]d2010501234567890010L7\u{1d}21A1,(00)050123450000000015",
    "pack,]d2010501234567890010L7\u{1d}21A2,(00)050123450000000015",
    "pack,]d2010501234567890010L7\u{1d}21A3,(00)050123450000000015",
    "pack,]d2010501234567890010L7\u{1d}21A4,(00)050123450000000015",
    "pack,]d2010501234567890010L7\u{1d}21A5,(00)050123450000000015",
    "pack,]d2010501234567890010L7\u{1d}21A6,(00)050123450000000015",
    "pack,]d2010501234567890010L7\u{1d}21A7,(00)050123450000000015",
    "pack,]d2010501234567890010L7\u{1d}21A8,(00)050123450000000015",
    "pack,]d2010501234567890010L7\u{1d}21A9,(00)050123450000000015",
    "pack,]d2010501234567890010L7\u{1d}21A10,(00)050123450000000015",
    "sealed,(00)050123450000000022,",
    "pack,(01)05012345678900(21)Z9,",
  ]

  stdout = """
    Packs: 10 confirmed, 5 inferred, 1 missing, 1 unexpected

    Surprises (1)
      (01)05012345678900(21)Z9  not declared  found loose

    Totals by product and lot (3)
      04006381333931  lot B2  0 confirmed   3 inferred  0 missing  0 unexpected
      05012345678900  lot L7  10 confirmed  2 inferred  1 missing  0 unexpected
      05012345678900  no lot  0 confirmed   0 inferred  0 missing  1 unexpected

    Trusted cases (1)
      (00)050123450000000022  no pallet  0 missing  seen sealed

    Unexpected packs (1)
      (01)05012345678900(21)Z9

    Missing packs (1)
      (01)05012345678900(21)A11  declared in (00)050123450000000015  (case: opened)

    Confirmed packs (10)
      (01)05012345678900(21)A1   declared in (00)050123450000000015
      (01)05012345678900(21)A2   declared in (00)050123450000000015
      (01)05012345678900(21)A3   declared in (00)050123450000000015
      (01)05012345678900(21)A4   declared in (00)050123450000000015
      (01)05012345678900(21)A5   declared in (00)050123450000000015
      (01)05012345678900(21)A6   declared in (00)050123450000000015
      (01)05012345678900(21)A7   declared in (00)050123450000000015
      (01)05012345678900(21)A8   declared in (00)050123450000000015
      (01)05012345678900(21)A9   declared in (00)050123450000000015
      (01)05012345678900(21)A10  declared in (00)050123450000000015

    Inferred packs (5)
      (01)05012345678900(21)A12  declared in (00)050123450000000022
      (01)05012345678900(21)A13  declared in (00)050123450000000022
      (01)04006381333931(21)B1   declared in (00)050123450000000022
      (01)04006381333931(21)B2   declared in (00)050123450000000022
      (01)04006381333931(21)B3   declared in (00)050123450000000022

    """
  expect run("--gs1 --totals", listing, rows) == CommandResult { exit_code: 1, stdout }
}

const many_lots = `{"pallets": [{"label": "(00)050123450000000091",`
  + ` "cases": [{"label": "(00)050123450000000015", "packs": ["(01)05012345678900(21)A1",`
  + ` "(01)05012345678900(21)A2(10)z1", "(01)05012345678900(21)A3(10)L8",`
  + ` "(01)05012345678900(21)A4(10)L10"]}, {"label": "(00)050123450000000022",`
  + ` "packs": ["(01)05012345678900(21)A5(10)l8", "(01)04006381333931(21)A1(10)L8",`
  + ` "(01)05012345678900(21)A6(10)L8"]}]}]}`

test "totals go by product and then by lot, with no lot last" with scenarios {
  rows = ["sealed,(00)050123450000000091,"]

  stdout = """
    Packs: 0 confirmed, 7 inferred, 0 missing, 0 unexpected

    Totals by product and lot (6)
      04006381333931  lot L8   0 confirmed  1 inferred  0 missing  0 unexpected
      05012345678900  lot L10  0 confirmed  1 inferred  0 missing  0 unexpected
      05012345678900  lot L8   0 confirmed  2 inferred  0 missing  0 unexpected
      05012345678900  lot l8   0 confirmed  1 inferred  0 missing  0 unexpected
      05012345678900  lot z1   0 confirmed  1 inferred  0 missing  0 unexpected
      05012345678900  no lot   0 confirmed  1 inferred  0 missing  0 unexpected

    Trusted cases (2)
      (00)050123450000000015  on (00)050123450000000091  0 missing  on a sealed pallet
      (00)050123450000000022  on (00)050123450000000091  0 missing  on a sealed pallet

    Inferred packs (7)
      (01)05012345678900(21)A1  declared in (00)050123450000000015
      (01)05012345678900(21)A2  declared in (00)050123450000000015
      (01)05012345678900(21)A3  declared in (00)050123450000000015
      (01)05012345678900(21)A4  declared in (00)050123450000000015
      (01)05012345678900(21)A5  declared in (00)050123450000000022
      (01)04006381333931(21)A1  declared in (00)050123450000000022
      (01)05012345678900(21)A6  declared in (00)050123450000000022

    """
  expect run("--gs1 --totals", many_lots, rows) == CommandResult { exit_code: 0, stdout }
}

test "without --totals, JSON has no totals" with scenarios {
  rows = ["sealed,(00)050123450000000091,"]

  stdout = [
    `{"cases_to_open":[],"cases_to_find":[],"undeclared_labels":[],"mismatches":[],`,
    `"short_dated":[],"possible_copies":[],"surprises":[],`,
    `"cases":{"(00)050123450000000015":{"pallet":"(00)050123450000000091",`,
    `"standing":"on_sealed_pallet","missing_packs":0},`,
    `"(00)050123450000000022":{"pallet":"(00)050123450000000091","standing":"on_sealed_pallet",`,
    `"missing_packs":0}},"confirmed":[],"inferred":["(01)05012345678900(21)A1",`,
    `"(01)05012345678900(21)A2","(01)05012345678900(21)A3","(01)05012345678900(21)A4",`,
    `"(01)05012345678900(21)A5","(01)04006381333931(21)A1","(01)05012345678900(21)A6"],`,
    `"missing":[],"unexpected":[]}`,
    "\n",
  ].join("")
  expect run("--gs1 --json", many_lots, rows) == CommandResult { exit_code: 0, stdout }
}

test "in JSON, a total has all four numbers, and a lot if there is one" with scenarios {
  listing = `{"cases": [{"label": "(00)050123450000000015",`
    + ` "packs": ["(01)05012345678900(21)A1(10)L7", "(01)05012345678900(21)A2",`
    + ` "(01)05012345678900(21)A3", "(01)05012345678900(21)A4"]}]}`
  rows = [
    "pack,(01)05012345678900(21)A1,(00)050123450000000015",
    "pack,]d2010501234567890010L8\u{1d}21A2,(00)050123450000000015",
    "pack,(01)05012345678900(21)A3,(00)050123450000000015",
    "pack,(01)04006381333931(21)Z9(10)B2,(00)050123450000000015",
  ]

  stdout = [
    `{"cases_to_open":[],"cases_to_find":[],"undeclared_labels":[],"mismatches":[],`,
    `"short_dated":[],"possible_copies":[],"surprises":[{"serial":"(01)04006381333931(21)Z9",`,
    `"found_in":"(00)050123450000000015"}],"totals":[{"product":"04006381333931","lot":"B2",`,
    `"confirmed":0,"inferred":0,"missing":0,"unexpected":1},{"product":"05012345678900",`,
    `"lot":"L7","confirmed":1,"inferred":0,"missing":0,"unexpected":0},`,
    `{"product":"05012345678900","lot":"L8","confirmed":1,"inferred":0,"missing":0,`,
    `"unexpected":0},{"product":"05012345678900","confirmed":1,"inferred":0,"missing":1,`,
    `"unexpected":0}],"cases":{"(00)050123450000000015":{"standing":"opened",`,
    `"missing_packs":1}},"confirmed":["(01)05012345678900(21)A1","(01)05012345678900(21)A2",`,
    `"(01)05012345678900(21)A3"],"inferred":[],"missing":["(01)05012345678900(21)A4"],`,
    `"unexpected":["(01)04006381333931(21)Z9"]}`,
    "\n",
  ].join("")
  expect run("--gs1 --totals --json", listing, rows) == CommandResult { exit_code: 1, stdout }
}

test "a mismatch is totalled under the lot that we scanned" with scenarios {
  listing = `{"cases": [{"label": "(00)050123450000000015",`
    + ` "packs": ["(01)05012345678900(21)A1(10)L7", "(01)05012345678900(21)A2(10)L8"]}]}`
  rows = [
    "pack,(01)05012345678900(21)A1(10)L8,(00)050123450000000015",
    "pack,(01)05012345678900(21)A2(10)L8,(00)050123450000000015",
  ]

  stdout = """
    Packs: 2 confirmed, 0 inferred, 0 missing, 0 unexpected

    Mismatches (1)
      (01)05012345678900(21)A1  lot L7, L8  no date

    Totals by product and lot (1)
      05012345678900  lot L8  2 confirmed  0 inferred  0 missing  0 unexpected

    Confirmed packs (2)
      (01)05012345678900(21)A1  declared in (00)050123450000000015
      (01)05012345678900(21)A2  declared in (00)050123450000000015

    """
  expect run("--gs1 --totals", listing, rows) == CommandResult { exit_code: 1, stdout }
}

test "dates make no difference to the totals, and a label's lot stands in for a pack's"
    with scenarios {
  listing = `{"cases": [{"label": "(01)15012345678907(21)C1(10)L7",`
    + ` "packs": ["(01)05012345678900(21)A1(10)L7(17)270500",`
    + ` "(01)05012345678900(21)A2(10)L7(17)280100", "(01)05012345678900(21)A3(17)280100"]}]}`
  rows = ["sealed,(01)15012345678907(21)C1(10)L7,"]

  stdout = [
    `{"cases_to_open":[],"cases_to_find":[],"undeclared_labels":[],"mismatches":[],`,
    `"short_dated":[{"serial":"(01)05012345678900(21)A1",`,
    `"declared_in":"(01)15012345678907(21)C1","date":"2027-05-31"}],"possible_copies":[],`,
    `"surprises":[],"totals":[{"product":"05012345678900","lot":"L7","confirmed":0,"inferred":3,`,
    `"missing":0,"unexpected":0}],"cases":{"(01)15012345678907(21)C1":{"standing":"sealed",`,
    `"missing_packs":0}},"confirmed":[],"inferred":["(01)05012345678900(21)A1",`,
    `"(01)05012345678900(21)A2","(01)05012345678900(21)A3"],"missing":[],"unexpected":[]}`,
    "\n",
  ].join("")
  expect run("--gs1 --totals --good-until 2027-06-30 --json", listing, rows)
    == CommandResult { exit_code: 1, stdout }
}

test "a total's lot is spelled out in the text" with scenarios {
  rows = all_sealed + ["pack,(01)15012345678907(21)A(10)\\,", "pack,(01)15012345678907(21)B(10)],"]
  section = [
    `  15012345678907  lot \u{5c}  0 confirmed  0 inferred  0 missing  1 unexpected`,
    `  15012345678907  lot ]       0 confirmed  0 inferred  0 missing  1 unexpected`,
  ].join("\n")
  expect run("--gs1 --totals", five_packs, rows).stdout.contains(section)
}

test "a pack that was scanned with two lots goes under the one that sorts first" with scenarios {
  listing = `{"cases": [{"label": "(00)050123450000000015",`
    + ` "packs": ["(01)05012345678900(21)A1(10)A0", "(01)05012345678900(21)A2(10)L8"]}]}`
  rows = [
    "pack,(01)05012345678900(21)A1(10)L8,(00)050123450000000015",
    "pack,(01)05012345678900(21)A1(10)L10,(00)050123450000000015",
    "pack,(01)05012345678900(21)A2,(00)050123450000000015",
  ]

  stdout = """
    Packs: 2 confirmed, 0 inferred, 0 missing, 0 unexpected

    Mismatches (1)
      (01)05012345678900(21)A1  lot A0, L10, L8  no date

    Totals by product and lot (2)
      05012345678900  lot L10  1 confirmed  0 inferred  0 missing  0 unexpected
      05012345678900  lot L8   1 confirmed  0 inferred  0 missing  0 unexpected

    Confirmed packs (2)
      (01)05012345678900(21)A1  declared in (00)050123450000000015
      (01)05012345678900(21)A2  declared in (00)050123450000000015

    """
  expect run("--gs1 --totals", listing, rows) == CommandResult { exit_code: 1, stdout }
}
