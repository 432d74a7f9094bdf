import json
import ./manifests
import ./model { Delivery }
import ./sample { header, pack, sealed }
import ./scans { Scan }

// Reads a printed report back. Each row has its cells joined by `|`, under its section's heading.
fn read_sections(text: Str) -> List<(Text, List<Text>)> {
  var sections = List<(Text, List<Text>)>()
  for line in text.lines() {
    if line.starts_with("  ") {
      cells = line.split_text("  ").map(cell => cell.trim()).filter(cell => cell != "")
      sections[sections.size - 1].1.push(cells.join("|"))
    } else if line != "" {
      sections.push((line, []))
    }
  }

  sections
}

const wording: Map<Standing, Text> = Map.of_pairs([
  (Standing.sealed, "seen sealed"),
  (Standing.on_sealed_pallet, "on a sealed pallet"),
  (Standing.opened, "opened"),
  (Standing.lost_a_pack, "a pack was found outside it"),
  (Standing.on_doubtful_pallet, "its pallet is no longer trusted"),
  (Standing.not_seen, "not seen"),
])

fn or_else(prefix: Str, code: Code?, otherwise: Str) -> Text {
  if code is some(known) { "{prefix} {known}" } else { otherwise }
}

fn case_lines(report: Report, labels: [Code]) -> List<Text> {
  labels.map(label => {
    case = report.cases.get(label) else return "{label}|not declared"
    place = or_else("on", case.pallet, "no pallet")
    "{label}|{place}|{case.missing_packs} missing|{wording[case.standing]}"
  })
}

test "the text has each of the report's lists under its own heading" (delivery: Delivery) {
  manifest = manifests.parse(delivery.listing())
  report = delivery.report()
  trusted = report.cases.filter((_, case) => case.standing is :sealed | :on_sealed_pallet).keys()
  lists: List<(Text, List<Text>)> = [
    ("Cases to open next", case_lines(report, report.cases_to_open)),
    ("Cases to find and scan", case_lines(report, report.cases_to_find)),
    ("Undeclared labels", report.undeclared_labels.map(label => "{label}")),
    (
      "Possible copies",
      report.possible_copies.map(found => {
        loose = if found.loose { "loose, " } else { "" }
        "{found.serial}|found {loose}in {found.found_in.join(", in ")}"
      }),
    ),
    (
      "Surprises",
      report.surprises.map(found => {
        declared = or_else("declared in", found.declared_in, "not declared")
        "{found.serial}|{declared}|{or_else("found in", found.found_in, "found loose")}"
      }),
    ),
    ("Trusted cases", case_lines(report, trusted)),
    ("Unexpected packs", report.unexpected.map(serial => "{serial}")),
    (
      "Missing packs",
      report.missing.map(serial => {
        label = manifest.case_of[serial]
        "{serial}|declared in {label}|(case: {wording[report.cases[label].standing]})"
      }),
    ),
    (
      "Confirmed packs",
      report.confirmed.map(serial => "{serial}|declared in {manifest.case_of[serial]}"),
    ),
    (
      "Inferred packs",
      report.inferred.map(serial => "{serial}|declared in {manifest.case_of[serial]}"),
    ),
  ]

  totals = "Packs: {report.confirmed.size} confirmed, {report.inferred.size} inferred, "
    + "{report.missing.size} missing, {report.unexpected.size} unexpected"
  var expected: List<(Text, List<Text>)> = [(totals, [])]
  for (title, rows) in lists {
    if not rows.is_empty() { expected.push(("{title} ({rows.size})", rows)) }
  }

  expect read_sections(render(report, manifest)) == expected
}

type Odd = Text
  where it is "\u{1d}" | "\n" | "\u{a0}" | "\u{200b}" | "\u{200e}" | "\u{2028}" | "\u{202e}"
    | "\u{3164}" | "\u{fe0f}" | "\u{feff}" | "\\" | "\\u\{41}"

// These are drawn as nothing, although no Unicode property says so: the blank Braille pattern, the
// full and half blank hieroglyphs, the Khitan filler and the null notehead.
type Blank = Char where it is '\u{2800}' | '\u{13441}' | '\u{13442}' | '\u{16fe4}' | '\u{1d159}'

type Piece = odd(Odd) | blank(Blank) | char(Char)

// Each code has `middle` in it. Together they fill every section.
fn render_codes_with(middle: Str) -> Text {
  code = json.encode("{middle}>")[1..]
  manifest = manifests.parse("""
    \{"pallets": [\{"label": "<P{code}, "cases": [
      \{"label": "<A{code}, "packs": ["<a{code}, "<b{code}]},
      \{"label": "<B{code}, "packs": []},
      \{"label": "<C{code}, "packs": ["<c{code}]}
    ]}]}
    """)

  scanned: List<Scan> = [
    sealed("<C{middle}>"),
    pack("<a{middle}>", "<Z{middle}>"),
    pack("<z{middle}>", none),
    pack("<z{middle}>", "<Z{middle}>"),
  ]

  render(reports.build(manifest, scanned), manifest)
}

fn unescape(text: Str) -> Text {
  var plain = ""
  for at, part in text.split_text("\\u\{") {
    if at == 0 {
      plain.add(part)
    } else {
      (digits, rest) = part.cut('}')
      number = digits.parse_digits(16) else panic("an escape has a number")
      plain.push_char(Char.of(u32(number)) else panic("an escape stands for a character"))
      plain.add(rest else "")
    }
  }

  plain
}

test "every code can be seen in full, and read back from the page" (pieces: List<Piece>) {
  middle = pieces
    .map(piece => match piece {
      :odd(text) => "{text}"
      :blank(char) => "{char}"
      :char(char) => "{char}"
    })
    .join("")
  text = render_codes_with(middle)
  for char in text.chars {
    expect char == '\n' or (unicode.is_printable(char) and not unicode.is_default_ignorable(char))
    expect Blank.of(char) is none
  }

  plain = render_codes_with("")
  expect text.lines().size == plain.lines().size
  for letter in "PABCZabcz".chars {
    expect unescape(text).count("<{letter}{middle}>") == plain.count("<{letter}>")
  }
}

test "of the Braille patterns only the blank one is spelled out, and no look-alike letter is" {
  number = each(List.filled_by(256, dots => 0x2800 + dots) + [0x405, 0x41e, 0xff11])
  char = Char.of(u32(number)) else panic("it's a character")
  expect render_codes_with("{char}").contains("<a{char}>") == (number != 0x2800)
}

type Length = Int where 100 <= it <= 3000

test "a long code is printed in full, and lengthens no line but its own" (
  delivery: Delivery,
  length: Length,
) {
  name = each("p", "a", "z", "s1", "s6")
  long = name + "~".repeat(length)
  manifest = manifests.parse(delivery.listing().replace("\"{name}\"", "\"{long}\""))
  rows = delivery.rows().join("").replace(",{name},", ",{long},").replace(",{name}\n", ",{long}\n")
  report = reports.build(manifest, scans.parse(header + rows, manifest))
  text = render(report, manifest)
  for line in text.lines() { expect line.replace(long, name).size <= 80 }

  plain = render(delivery.report(), manifests.parse(delivery.listing()))
  expect read_sections(text.replace(long, name)) == read_sections(plain)
}
