// Lays a report out for people. What to do next comes first, and the long lists last.
import time { Date }
import unicode
import ./batches { Mismatch, ShortDated }
import ./codes { Code }
import ./copies { PossibleCopy }
import ./manifests { Manifest }
import ./reports { Report }
import ./surprises { Surprise }
import ./totals { Total }
import ./trust { Standing }

table describe(standing: Standing) -> Str {
  :sealed             => "seen sealed"
  :on_sealed_pallet   => "on a sealed pallet"
  :opened             => "opened"
  :lost_a_pack        => "a pack was found outside it"
  :on_doubtful_pallet => "its pallet is no longer trusted"
  :not_seen           => "not seen"
}

fn case_row(report: Report, label: Code) -> List<Text> {
  case = report.cases.get(label) else return [label, "not declared"]
  place = if case.pallet is some(pallet) { "on {pallet}" } else { "no pallet" }
  [label, place, "{case.missing_packs} missing", describe(case.standing)]
}

fn declared_cell(case: Code?) -> Text {
  if case is some(label) { "declared in {label}" } else { "not declared" }
}

fn expiry_cell(dates: [Date]) -> Text {
  if dates.is_empty() { "no date" } else { "expires {dates.map(date => "{date}").join(", ")}" }
}

fn mismatch_row(found: Mismatch) -> List<Text> {
  lots = if found.lots.is_empty() { "no lot" } else { "lot {found.lots.join(", ")}" }
  [found.serial, lots, expiry_cell(found.dates)]
}

fn short_dated_row(found: ShortDated) -> List<Text> {
  dates: List<Date> = if found.date is some(date) { [date] } else { [] }
  [found.serial, declared_cell(found.declared_in), expiry_cell(dates)]
}

fn copy_row(found: PossibleCopy) -> List<Text> {
  var places = found.found_in.map(label => "in {label}")
  if found.loose { places.insert(0, "loose") }
  [found.serial, "found {places.join(", ")}"]
}

fn surprise_row(surprise: Surprise) -> List<Text> {
  [
    surprise.serial,
    declared_cell(surprise.declared_in),
    if surprise.found_in is some(label) { "found in {label}" } else { "found loose" },
  ]
}

fn total_row(total: Total) -> List<Text> {
  [
    total.product,
    if total.lot is some(lot) { "lot {lot}" } else { "no lot" },
    "{total.confirmed} confirmed",
    "{total.inferred} inferred",
    "{total.missing} missing",
    "{total.unexpected} unexpected",
  ]
}

fn pack_row(manifest: Manifest, serial: Code) -> List<Text> {
  [serial, "declared in {manifest.case_of[serial]}"]
}

fn missing_row(report: Report, manifest: Manifest, serial: Code) -> List<Text> {
  standing = report.cases[manifest.case_of[serial]].standing
  pack_row(manifest, serial) + ["(case: {describe(standing)})"]
}

// A wider cell sticks out of its column, or one bad code would lengthen every row of a long list.
const max_column_width = 80

fn column_widths(rows: [List<Text>]) -> List<Int> {
  var widths = List<Int>()
  for cells in rows {
    widths.grow_to(cells.size, 0)
    for at, cell in cells {
      width = unicode.display_width(cell)
      if width <= max_column_width { widths[at] = max(widths[at], width) }
    }
  }

  widths
}

fn section<T>(title: Str, items: [T], row: fn(T) -> List<Text>) -> Text {
  if items.is_empty() { return "" }
  rows = items.map(item => row(item).map(cell => codes.escape(cell)))
  widths = column_widths(rows)
  var text = "\n{title} ({items.size})\n"
  for cells in rows {
    for at, cell in cells {
      text.add("  ")
      text.add(if at == cells.size - 1 { cell } else { unicode.pad_end(cell, widths[at]) })
    }

    text.add("\n")
  }

  text
}

pub fn render(report: Report, manifest: Manifest) -> Text {
  trusted = report.cases.keys().filter(label => report.cases[label].standing.is_trusted)
  [
    "Packs: {report.confirmed.size} confirmed, {report.inferred.size} inferred, ",
    "{report.missing.size} missing, {report.unexpected.size} unexpected\n",
    section("Cases to open next", report.cases_to_open, label => case_row(report, label)),
    section("Cases to find and scan", report.cases_to_find, label => case_row(report, label)),
    section("Undeclared labels", report.undeclared_labels, label => [label]),
    section("Mismatches", report.mismatches else [], mismatch_row),
    section("Short-dated packs", report.short_dated else [], short_dated_row),
    section("Possible copies", report.possible_copies, copy_row),
    section("Surprises", report.surprises, surprise_row),
    section("Totals by product and lot", report.totals else [], total_row),
    section("Trusted cases", trusted, label => case_row(report, label)),
    section("Unexpected packs", report.unexpected, serial => [serial]),
    section("Missing packs", report.missing, serial => missing_row(report, manifest, serial)),
    section("Confirmed packs", report.confirmed, serial => pack_row(manifest, serial)),
    section("Inferred packs", report.inferred, serial => pack_row(manifest, serial)),
  ].join("")
}
