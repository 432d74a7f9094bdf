test "reads cases on pallets and on their own, in the supplier's order" {
  manifest = parse(
    `{"pallets": [{"label": "P", "cases": [{"label": " B ", "packs": ["2", "01 ", "1"]}]}],`
      + `"cases": [{"label": "A", "packs": ["a"]}, {"label": "empty", "packs": []}]}`
  )

  expect manifest.case_of.map((serial, label) => "{serial}:{label}")
    == ["2:B", "01:B", "1:B", "a:A"]
  expect manifest.cases.keys() == ["B", "A", "empty"]
  expect manifest.cases["B"].pallet == "P" and manifest.cases["A"].pallet is none
  expect manifest.kind_of("P") == :pallet and manifest.kind_of("A") == :case
  expect manifest.kind_of("a") == :pack and manifest.kind_of("p") is none
}

fn refusal(source: Str) -> Text {
  _ = parse(source) catch Problem(problem) { return problem.message() }
  "accepted"
}

test "refuses a code that's declared twice, as anything" {
  expect refusal(`{"cases": [{"label": "A", "packs": ["1"]}, {"label": "B", "packs": [" 1"]}]}`)
    == "1 is declared a second time, in case B"
  expect refusal(`{"cases": [{"label": "A", "packs": ["1", "1"]}]}`)
    == "1 is declared a second time, in case A"
  expect refusal(`{"cases": [{"label": "A", "packs": ["A"]}]}`)
    == "A is declared a second time, in case A"
  expect refusal(`{"cases": [{"label": "A", "packs": []}, {"label": "A", "packs": []}]}`)
    == "A is declared a second time, among the cases on no pallet"
  expect refusal(`{"pallets": [{"label": "P", "cases": [{"label": "P", "packs": []}]}]}`)
    == "P is declared a second time, on pallet P"
  expect refusal(`{"pallets": [{"label": "P", "cases": []}, {"label": "P", "cases": []}]}`)
    == "P is declared a second time, among the pallets"
}

test "refuses a blank code" {
  expect refusal(`{"cases": [{"label": "A", "packs": [" "]}]}`)
    == "a pack in case A has a blank code"
  expect refusal(`{"pallets": [{"label": "", "cases": []}]}`)
    == "a pallet among the pallets has a blank code"
}

test "refuses a file of another shape" {
  source = each(
    "",
    `{"palets": []}`,
    `{"cases": [{"label": "A"}]}`,
    `{"cases": [{"label": "A", "packs": [1]}]}`,
    `{"cases": [], "cases": []}`,
  )

  expect parse(source) fails json.Error { .. }
}
