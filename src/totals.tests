import json
import ./manifests
import ./reports
import ./sample { header }
import ./scans

const case = "(00)050123450000000015"
const one = "(01)04006381333931"
const other = "(01)05012345678900"

// Each row has its product's last digit, its lot and its four numbers.
fn totals_for(packs: List<Text>, rows: [Text]) -> List<Text> {
  listing = "\{\"cases\": [\{\"label\": \"{case}\", \"packs\": {json.encode(packs)}}]}"
  manifest = manifests.parse(listing, :gs1)
  scanned = scans.parse(header + rows.join("\n"), manifest)
  list = reports.build(manifest, scanned, with_totals: true).totals else panic("no totals")
  list.map(row => {
    lot = row.lot.map(lot => lot[..]) else "-"
    "{row.product[13..]} {lot} {row.confirmed} {row.inferred} {row.missing} {row.unexpected}"
  })
}

test "a scanned lot outranks the manifest's, which leaves no empty row" {
  expect totals_for(["{one}(21)A(10)L7"], ["pack,{one}(21)A(10)L8,{case}"]) == ["1 L8 1 0 0 0"]
}

test "a scan without a lot takes none away" {
  bare = "pack,{one}(21)A,"
  with_lot = "pack,{one}(21)A(10)L8,"
  expect totals_for(["{one}(21)A(10)L7"], [bare]) == ["1 L7 1 0 0 0"]
  expect totals_for(["{one}(21)A(10)L7"], [bare, with_lot, bare]) == ["1 L8 1 0 0 0"]
  expect totals_for(["{one}(21)A"], [bare]) == ["1 - 1 0 0 0"]
}

test "a pack that was scanned with several lots counts once, under the least of them" {
  lots = each(["L8", "L10", "l1"], ["L10", "l1", "L8"], ["l1", "L8", "L10"])
  declared = each("", "(10)L8", "(10)A1")
  rows = lots.flat_map(lot => ["pack,{one}(21)A(10){lot},", "pack,{one}(21)Z(10){lot},"])
  expect totals_for(["{one}(21)A{declared}"], rows) == ["1 L10 1 0 0 1"]
}

test "two products never share a row, with or without a lot" {
  packs = ["{other}(21)A", "{other}(21)B(10)~", "{one}(21)A", "{one}(21)B(10)~"]
  expect totals_for(packs, []) == ["1 ~ 0 0 1 0", "1 - 0 0 1 0", "0 ~ 0 0 1 0", "0 - 0 0 1 0"]
}

test "a label gives its lot to its declared packs, and not to one found in it or named like it" {
  rows = ["sealed,{case}(10)L1,", "sealed,{one}(21)Z(10)L2,", "pack,{one}(21)Z,{other}(21)K(10)L3"]
  expect totals_for(["{one}(21)A"], rows) == ["1 L1 0 1 0 0", "1 - 0 0 0 1"]
}

test "a pack's own lot outranks its label's, and the least of its label's comes next" {
  packs = ["{one}(21)A(10)L8", "{one}(21)B", "{one}(21)C"]
  rows = ["opened,{case}(10)L2,", "pack,{one}(21)B(10)L9,{case}(10)L10"]
  expect totals_for(packs, each(rows, rows.reversed()))
    == ["1 L10 0 0 1 0", "1 L8 0 0 1 0", "1 L9 1 0 0 0"]
}
