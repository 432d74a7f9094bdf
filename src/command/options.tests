// Which command lines are refused.
import server/scenarios
import ./harness { refused, run, run_with_files }
import ./listings { one_pack }

// The pack expires on 2027-03-01, and the row settles it.
const dated_pack = `{"cases": [{"label": "(00)050123450000000015",`
  + ` "packs": ["(01)05012345678900(21)A1(17)270301"]}]}`

const its_case_sealed = "sealed,(00)050123450000000015,"

test "a manifest needs a scan file" with scenarios {
  expect run_with_files("m.json", [("m.json", one_pack)]).exit_code == 2
}

test "--totals and --good-until need --gs1" with scenarios {
  (option, value) = each(("--totals", ""), ("--good-until", "2027-06-30"))
  result = run("{option} {value}", one_pack, ["sealed,C1,"])
  expect result.exit_code == 2 and result.stdout == ""
  expect result.stderr.contains("{option} needs --gs1")
}

test "--good-until needs a real day from 2000 to 2099" with scenarios {
  day = each(
    "2027-02-29",
    "2027-06-00",
    "2027-13-01",
    "2027-6-30",
    "270630",
    "",
    "1999-12-31",
    "2100-01-01",
    "9999-12-31",
  )

  result = run("--gs1 --good-until={day}", dated_pack, [its_case_sealed])
  expect result.exit_code == 2 and result.stdout == "" and result.stderr.contains("--good-until")
}

test "a slip in --good-until is refused, and doesn't release a short-dated pack" with scenarios {
  (options, message) = each(
    ("--good-until 0027-06-30", "--good-until: the year must be from 2000 to 2099"),
    ("--good-until 2027-06-30 --good-until 2027-01-01", "--good-until was given twice"),
    ("--good-until 2027-01-01 --good-until=2027-01-01", "--good-until was given twice"),
  )

  expected = refused("{message} (see --help)")
  expect run("--gs1 {options}", dated_pack, [its_case_sealed]) == expected
}

type Year = Int where 0 <= it <= 9999
type Few<T> = List<T> where it.size <= 3

// Flags may be repeated, since that loses nothing.
test "packs are only judged by a day that was given once, in a year that a barcode can have" (
  drawn: Few<(Year, Bool)>,
  flags: Few<Bool>,
) with scenarios {
  years = drawn.map(((year, is_near)) => if is_near { 1990 + year % 120 } else { year })
  options = years.map(year => "--good-until {year.zero_pad(4)}-06-30")
    + flags.map(is_json => if is_json { "--json" } else { "--gs1 --totals" })
  result = run((options + ["--gs1"]).join(" "), dated_pack, [its_case_sealed])
  if years.size > 1 or years.any(year => year / 100 != 20) {
    expect result.exit_code == 2 and result.stdout == "" and result.stderr.contains("--good-until")
  } else {
    expect result.exit_code == if years.any(year => year >= 2027) { 1 } else { 0 }
  }
}
