// With --gs1, a code goes by its name in any spelling, and an invalid one is refused.
import server/scenarios { CommandResult }
import ./harness { refused, run }
import ./listings { all_sealed, five_packs }

test "a barcode goes by its name, however each side spells it" with scenarios {
  rows = [
    "sealed,]C100350123450000000016,",
    "sealed,]C1011501234567890721K1,",
    "pack,]d201050123456789001727073110L7\u{1d}21A1,00050123450000000015",
    "pack,(21)A1(01)05012345678900,(00)050123450000000015",
    "pack,\u{1d}21A2\u{1d}0105012345678900\u{1d}112601157101234567\u{1d}10L6\u{1d},]C100050123450000000015",
  ]

  stdout = """
    Packs: 2 confirmed, 3 inferred, 0 missing, 0 unexpected

    Trusted cases (2)
      (00)050123450000000022    on (00)350123450000000016  0 missing  on a sealed pallet
      (01)15012345678907(21)K1  no pallet                  0 missing  seen sealed

    Confirmed packs (2)
      (01)05012345678900(21)A1  declared in (00)050123450000000015
      (01)05012345678900(21)A2  declared in (00)050123450000000015

    Inferred packs (3)
      (01)04006381333931(21)A1  declared in (00)050123450000000022
      (01)04006381333931(21)a1  declared in (00)050123450000000022
      (01)05012345678900(21)A5  declared in (01)15012345678907(21)K1

    """
  expect run("--gs1", five_packs, rows) == CommandResult { exit_code: 0, stdout }
}

test "a stray pack costs its case its trust, however it's spelled" with scenarios {
  rows = all_sealed + [
    "pack,]d201040063813339311728022921A1,",
    "pack,(01)04006381333931(21)A1,00050123450000000015",
    "pack,010400638133393121A2,(00)050123450000000015",
  ]

  stdout = [
    `{"cases_to_open":["(00)050123450000000022"],"cases_to_find":[],"undeclared_labels":[],`,
    `"mismatches":[],"short_dated":[],"possible_copies":[{"serial":"(01)04006381333931(21)A1",`,
    `"loose":true,"found_in":["(00)050123450000000015"]}],`,
    `"surprises":[{"serial":"(01)04006381333931(21)A1","declared_in":"(00)050123450000000022"},`,
    `{"serial":"(01)04006381333931(21)A1","declared_in":"(00)050123450000000022",`,
    `"found_in":"(00)050123450000000015"},{"serial":"(01)04006381333931(21)A2",`,
    `"found_in":"(00)050123450000000015"}],`,
    `"cases":{"(00)050123450000000015":{"pallet":"(00)350123450000000016","standing":"opened",`,
    `"missing_packs":2},"(00)050123450000000022":{"pallet":"(00)350123450000000016",`,
    `"standing":"lost_a_pack","missing_packs":1},"(01)15012345678907(21)K1":{"standing":"sealed",`,
    `"missing_packs":0}},"confirmed":["(01)04006381333931(21)A1"],`,
    `"inferred":["(01)05012345678900(21)A5"],"missing":["(01)05012345678900(21)A1",`,
    `"(01)05012345678900(21)A2","(01)04006381333931(21)a1"],`,
    `"unexpected":["(01)04006381333931(21)A2"]}`,
    "\n",
  ].join("")
  expect run("--gs1 --json", five_packs, rows) == CommandResult { exit_code: 1, stdout }
}

test "a bad barcode in a scan is refused, with its line" with scenarios {
  (row, message) = each(
    (
      "pack,]d2010501234567890121A1,",
      "]d2010501234567890121A1 must have 14 digits that end in the right check digit in field 01",
    ),
    (
      "pack,00050123450000000015,",
      "00050123450000000015 must have fields 01 and 21, without 00, to be a pack's",
    ),
    ("pack,010501234567890021A1, C1 ", "C1 has an unknown field"),
    ("opened,21A\u{1d}21A,", `21A\u{1d}21A has field 21 twice`),
    ("sealed,(21)A,", "(21)A must have fields 01 and 21 without 00, or 00 without either"),
  )

  expected = refused("s.csv: line 4: the barcode {message}")
  expect run("--gs1", five_packs, all_sealed + [row]) == expected
}

test "a bad barcode in the manifest is refused, with its place" with scenarios {
  (good, place) = each(
    ("(00)350123450000000016", "among the pallets"),
    ("00050123450000000022", "on pallet (00)350123450000000016"),
    ("(01)05012345678900(21)A5(17)280131", "in case (01)15012345678907(21)K1"),
  )

  expected = refused("m.json: {place}, the barcode S11 has an unknown field")
  expect run("--gs1", five_packs.replace(good, "S11"), all_sealed) == expected
}

test "a pack that's declared in two spellings is declared twice" with scenarios {
  listing = `{"pallets": [{"label": "(00)350123450000000016", "cases": [`
    + `{"label": "(00)050123450000000015", "packs": ["(01)05012345678900(21)A1(10)L7"]},`
    + `{"label": "00050123450000000022", "packs": ["010501234567890010L8\u001d21A1"]}]}]}`
  message = "(01)05012345678900(21)A1 is declared a second time, in case (00)050123450000000022"
  expect run("--gs1", listing, []) == refused("m.json: {message}")
}

test "no spelling lets a declared label pass for a pack, or the reverse" with scenarios {
  (row, message) = each(
    ("pack,011501234567890721K1,", "(01)15012345678907(21)K1 as a case, not a pack"),
    ("sealed,010501234567890021A1,", "(01)05012345678900(21)A1 as a pack, not a case or a pallet"),
  )

  expected = refused("s.csv: line 2: the manifest declares {message}")
  expect run("--gs1", five_packs, [row]) == expected
}

test "without --gs1, a barcode is a code like any other" with scenarios {
  listing = `{"cases": [{"label": "A", "packs": ["(01)05012345678900(21)A1(10)L7"]}]}`
  stdout = [
    `{"cases_to_open":[],"cases_to_find":[],"undeclared_labels":[],"possible_copies":[],`,
    `"surprises":[{"serial":"(01)05012345678900(21)A1(10)L8"}],`,
    `"cases":{"A":{"standing":"sealed","missing_packs":0}},"confirmed":[],`,
    `"inferred":["(01)05012345678900(21)A1(10)L7"],"missing":[],`,
    `"unexpected":["(01)05012345678900(21)A1(10)L8"]}`,
    "\n",
  ].join("")
  rows = ["sealed,A,", "pack,(01)05012345678900(21)A1(10)L8,"]
  expect run("--json", listing, rows) == CommandResult { exit_code: 1, stdout }
}
