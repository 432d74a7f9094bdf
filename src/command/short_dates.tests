// Packs that --good-until holds back. options.tests has the days that it refuses.
import server/scenarios { CommandResult }
import ./harness { run }
import ./listings { all_sealed, five_packs }

test "a short-dated pack holds the delivery, although its case is sealed" with scenarios {
  expect run("--gs1", five_packs, all_sealed).exit_code == 0

  stdout = """
    Packs: 0 confirmed, 5 inferred, 0 missing, 0 unexpected

    Short-dated packs (1)
      (01)05012345678900(21)A2  declared in (00)050123450000000015  expires 2027-05-31

    Trusted cases (3)
      (00)050123450000000015    on (00)350123450000000016  0 missing  on a sealed pallet
      (00)050123450000000022    on (00)350123450000000016  0 missing  on a sealed pallet
      (01)15012345678907(21)K1  no pallet                  0 missing  seen sealed

    Inferred packs (5)
      (01)05012345678900(21)A1  declared in (00)050123450000000015
      (01)05012345678900(21)A2  declared in (00)050123450000000015
      (01)04006381333931(21)A1  declared in (00)050123450000000022
      (01)04006381333931(21)a1  declared in (00)050123450000000022
      (01)05012345678900(21)A5  declared in (01)15012345678907(21)K1

    """
  expect run("--gs1 --good-until 2027-06-30", five_packs, all_sealed)
    == CommandResult { exit_code: 1, stdout }
}

test "a pack is good on its last day" with scenarios {
  (day, exit_code) =
    each(("2000-01-01", 0), ("2027-05-31", 0), ("2027-06-01", 1), ("2099-12-31", 1))
  expect run("--gs1 --good-until {day}", five_packs, all_sealed).exit_code == exit_code
}

test "a pack with no date is short-dated, until a scan gives it one" with scenarios {
  listing =
    `{"cases": [{"label": "(01)15012345678907(21)K1",` + ` "packs": ["(01)05012345678900(21)A5"]}]}`
  options = "--gs1 --good-until {each("2000-01-01", "2099-12-31")}"
  expect run(options, listing, ["pack,010501234567890021A5,011501234567890721K1"]).exit_code == 1

  dated = "pack,01050123456789001799120021A5,011501234567890721K1"
  expect run(options, listing, [dated]).exit_code == 0
}
