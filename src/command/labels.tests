// The lot and the date on a case's or a pallet's label count for its declared packs.
import server/scenarios { CommandResult }
import ./harness { run }

test "a case whose label has another lot, which has expired, holds the delivery" with scenarios {
  listing = `{"cases": [{"label": "(00)050123450000000015",`
    + ` "packs": ["(01)05012345678900(21)A1(10)L7(17)280101"]}]}`
  rows = ["sealed,(00)050123450000000015(10)L9(17)200101,"]

  stdout = """
    Packs: 0 confirmed, 1 inferred, 0 missing, 0 unexpected

    Mismatches (1)
      (01)05012345678900(21)A1  lot L7, L9  expires 2020-01-01, 2028-01-01

    Short-dated packs (1)
      (01)05012345678900(21)A1  declared in (00)050123450000000015  expires 2020-01-01

    Totals by product and lot (1)
      05012345678900  lot L7  0 confirmed  1 inferred  0 missing  0 unexpected

    Trusted cases (1)
      (00)050123450000000015  no pallet  0 missing  seen sealed

    Inferred packs (1)
      (01)05012345678900(21)A1  declared in (00)050123450000000015

    """
  expect run("--gs1 --good-until 2027-06-30 --totals", listing, rows)
    == CommandResult { exit_code: 1, stdout }
}

test "a pack with no lot or date of its own takes its label's" with scenarios {
  listing = `{"pallets": [{"label": "(00)350123450000000016", "cases": [`
    + `{"label": "(00)050123450000000015(10)L9(17)280100",`
    + ` "packs": ["(01)05012345678900(21)A1", "(01)05012345678900(21)A2"]},`
    + `{"label": "(00)050123450000000022(10)L8(17)270600",`
    + ` "packs": ["(01)05012345678900(21)A3(10)L8(17)270630"]}]}]}`
  rows = ["sealed,(00)350123450000000016,"]

  stdout = [
    `{"cases_to_open":[],"cases_to_find":[],"undeclared_labels":[],"mismatches":[],`,
    `"short_dated":[],"possible_copies":[],"surprises":[],"totals":[{"product":"05012345678900",`,
    `"lot":"L8","confirmed":0,"inferred":1,"missing":0,"unexpected":0},`,
    `{"product":"05012345678900","lot":"L9","confirmed":0,"inferred":2,"missing":0,`,
    `"unexpected":0}],"cases":{"(00)050123450000000015":{"pallet":"(00)350123450000000016",`,
    `"standing":"on_sealed_pallet","missing_packs":0},`,
    `"(00)050123450000000022":{"pallet":"(00)350123450000000016","standing":"on_sealed_pallet",`,
    `"missing_packs":0}},"confirmed":[],"inferred":["(01)05012345678900(21)A1",`,
    `"(01)05012345678900(21)A2","(01)05012345678900(21)A3"],"missing":[],"unexpected":[]}`,
    "\n",
  ].join("")
  expect run("--gs1 --good-until 2027-06-30 --totals --json", listing, rows)
    == CommandResult { exit_code: 0, stdout }
}

test "a label counts in any scan, for the packs declared in it and not those found in it"
    with scenarios {
  listing = `{"pallets": [{"label": "(00)350123450000000016", "cases": [`
    + `{"label": "(00)050123450000000015",`
    + ` "packs": ["(01)05012345678900(21)A1(10)L7", "(01)05012345678900(21)A2"]}]}],`
    + ` "cases": [{"label": "(00)050123450000000022",`
    + ` "packs": ["(01)05012345678900(21)A3(10)L8(17)280100"]}]}`
  rows = [
    "sealed,(00)350123450000000016(17)270531,",
    "pack,(01)05012345678900(21)A3,(00)050123450000000015(10)L6",
    "opened,(00)050123450000000015(10)L5,",
    "pack,(01)05012345678900(21)A9(17)290101,(00)050123450000000015",
  ]

  stdout = """
    Packs: 1 confirmed, 0 inferred, 2 missing, 1 unexpected

    Cases to open next (1)
      (00)050123450000000022  no pallet  0 missing  a pack was found outside it

    Mismatches (2)
      (01)05012345678900(21)A1  lot L5, L6, L7  expires 2027-05-31
      (01)05012345678900(21)A2  lot L5, L6      expires 2027-05-31

    Short-dated packs (2)
      (01)05012345678900(21)A1  declared in (00)050123450000000015  expires 2027-05-31
      (01)05012345678900(21)A2  declared in (00)050123450000000015  expires 2027-05-31

    Surprises (2)
      (01)05012345678900(21)A3  declared in (00)050123450000000022  found in (00)050123450000000015
      (01)05012345678900(21)A9  not declared                        found in (00)050123450000000015

    Totals by product and lot (4)
      05012345678900  lot L5  0 confirmed  0 inferred  1 missing  0 unexpected
      05012345678900  lot L7  0 confirmed  0 inferred  1 missing  0 unexpected
      05012345678900  lot L8  1 confirmed  0 inferred  0 missing  0 unexpected
      05012345678900  no lot  0 confirmed  0 inferred  0 missing  1 unexpected

    Unexpected packs (1)
      (01)05012345678900(21)A9

    Missing packs (2)
      (01)05012345678900(21)A1  declared in (00)050123450000000015  (case: opened)
      (01)05012345678900(21)A2  declared in (00)050123450000000015  (case: opened)

    Confirmed packs (1)
      (01)05012345678900(21)A3  declared in (00)050123450000000022

    """
  expect run("--gs1 --good-until 2027-06-30 --totals", listing, rows)
    == CommandResult { exit_code: 1, stdout }
}

test "a pack takes every lot and date of a label that names a product" with scenarios {
  listing = `{"cases": [{"label": "(01)15012345678907(21)K1(10)L7(17)200100",`
    + ` "packs": ["(01)05012345678900(21)A5"]}]}`
  rows: List<Str> = ["sealed,]C1011501234567890710L9\u{1d}21K1,"]
  stdout = """
    Packs: 0 confirmed, 1 inferred, 0 missing, 0 unexpected

    Mismatches (1)
      (01)05012345678900(21)A5  lot L7, L9  expires 2020-01-31

    Short-dated packs (1)
      (01)05012345678900(21)A5  declared in (01)15012345678907(21)K1  expires 2020-01-31

    Trusted cases (1)
      (01)15012345678907(21)K1  no pallet  0 missing  seen sealed

    Inferred packs (1)
      (01)05012345678900(21)A5  declared in (01)15012345678907(21)K1

    """
  expect run("--gs1 --good-until 2027-06-30", listing, rows)
    == CommandResult { exit_code: 1, stdout }

  as_found_in: List<Str> = [
    "pack,(01)05012345678900(21)B,(01)15012345678907(21)K1(10)L1(17)300101",
    "pack,(01)05012345678900(21)B,(01)15012345678907(21)K1(10)L2(17)300202",
  ]

  expect run("--gs1 --json", listing, rows + as_found_in).stdout.contains(
    `"mismatches":[{"serial":"(01)05012345678900(21)A5","lots":["L1","L2","L7","L9"],`
      + `"dates":["2020-01-31","2030-01-01","2030-02-02"]}],`
  )
}

test "a label's lot or date makes a mismatch without --good-until too" with scenarios {
  listing = `{"cases": [{"label": "(00)050123450000000015",`
    + ` "packs": ["(01)05012345678900(21)A1(10)L7(17)280101"]}]}`
  (on_label, exit_code) = each(("(10)L7(17)280101", 0), ("(10)L9", 1), ("(17)280102", 1))
  expect run("--gs1", listing, ["sealed,(00)050123450000000015{on_label},"]).exit_code == exit_code
}

test "the label of a case with no declared packs holds nothing by its lot or date" with scenarios {
  listing = `{"cases": [{"label": "(00)050123450000000015",`
    + ` "packs": ["(01)05012345678900(21)A1(17)270600"]},`
    + ` {"label": "(00)050123450000000022(10)L1(17)200101", "packs": []}]}`
  rows = ["sealed,(00)050123450000000015,", "sealed,(00)050123450000000022(10)L2,"]
  stdout = """
    Packs: 0 confirmed, 1 inferred, 0 missing, 0 unexpected

    Trusted cases (2)
      (00)050123450000000015  no pallet  0 missing  seen sealed
      (00)050123450000000022  no pallet  0 missing  seen sealed

    Inferred packs (1)
      (01)05012345678900(21)A1  declared in (00)050123450000000015

    """
  expect run("--gs1 --good-until 2027-06-30", listing, rows)
    == CommandResult { exit_code: 0, stdout }
}

test "a pallet's label in one case's found_in counts for all of its cases" with scenarios {
  listing = `{"pallets": [{"label": "(00)350123450000000016", "cases": [`
    + `{"label": "(00)050123450000000015", "packs": ["(01)05012345678900(21)A1"]},`
    + `{"label": "(00)050123450000000022", "packs": ["(01)05012345678900(21)A2"]}]}]}`
  rows = [
    "sealed,(00)350123450000000016,",
    "sealed,(00)050123450000000015,(00)350123450000000016(10)L3(17)991200",
  ]

  stdout = [
    `{"cases_to_open":[],"cases_to_find":[],"undeclared_labels":[],"mismatches":[],`,
    `"short_dated":[],"possible_copies":[],"surprises":[],"totals":[{"product":"05012345678900",`,
    `"lot":"L3","confirmed":0,"inferred":2,"missing":0,"unexpected":0}],`,
    `"cases":{"(00)050123450000000015":{"pallet":"(00)350123450000000016","standing":"sealed",`,
    `"missing_packs":0},"(00)050123450000000022":{"pallet":"(00)350123450000000016",`,
    `"standing":"on_sealed_pallet","missing_packs":0}},"confirmed":[],`,
    `"inferred":["(01)05012345678900(21)A1","(01)05012345678900(21)A2"],"missing":[],`,
    `"unexpected":[]}`,
    "\n",
  ].join("")
  expect run("--gs1 --json --totals --json --good-until 2099-12-31", listing, rows)
    == CommandResult { exit_code: 0, stdout }
}
