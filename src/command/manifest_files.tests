// Which manifests are refused, and how the message points to the mistake.
import server/scenarios
import ../sample { header }
import ./harness { refused, run, run_with_files }

test "a bad manifest is named, and there's no report" with scenarios {
  expect run_with_files("none.json s.csv", [("s.csv", header)])
    == refused("none.json: no such file or folder")
  expect run("", `{"cases": [{"label": "A", "packs": [1]}]}`, [])
    == refused(`m.json: "cases[0].packs[0]": must be a string`)
  expect run("", `{"cases": [{"label": "A", "packs": ["1", "1"]}]}`, [])
    == refused("m.json: 1 is declared a second time, in case A")
}

test "a manifest that has lost its serial numbers settles nothing" with scenarios {
  listing = `{"pallets": [{"label": "P1", "cases": [{"label": "C1", "packs": []}]}]}`
  expect run("", listing, ["sealed,P1,"]) == refused("m.json: the manifest declares no packs")
}

test "a message about a JSON name with an escape in it shows the name as it's written"
    with scenarios {
  (members, reason) = each(
    (`"packs": ["1"], "p\u0061cks": ["2"]`, "appears twice"),
    (`"p\u0061cks": 1`, "must be a list"),
  )

  expect run("", `{"cases": [{"label": "A", ` + members + `}]}`, [])
    == refused(`m.json: "cases[0].p\u{5c}u0061cks": ` + reason)
}

type Name = pallets | cases | label | packs
type Mistake = repeated | wrong_type

// Bit n of `escaped` says whether the name's nth letter is written as an escape.
fn Name.written(self, escaped: u8) -> Text {
  var text = ""
  for at, byte in @name.bytes {
    text.add(if (escaped >> at) % 2 == 1 { "\\u{Int(byte).hex(4)}" } else { "{Char(byte)}" })
  }

  text
}

test "a message gives the whole path to a mistake, however its names are written" (
  escaped: [u8; 3],
  is_label: Bool,
  mistake: Mistake,
) with scenarios {
  (name, value) = if is_label { (Name.label, `"A"`) } else { (Name.packs, "[]") }
  pallets = Name.pallets.written(escaped[0])
  cases = Name.cases.written(escaped[1])
  last = name.written(escaped[2])
  (members, reason) = match mistake {
    :repeated => ("\"{name.name}\": {value}, \"{last}\": {value}", "appears twice")
    :wrong_type => ("\"{last}\": 1", "must be a {if is_label { "string" } else { "list" }}")
  }

  path = "{pallets}[0].{cases}[0].{last}".replace("\\", `\u{5c}`)
  expect run("", "\{\"{pallets}\": [\{\"{cases}\": [\{{members}}]}]}", [])
    == refused("m.json: \"{path}\": {reason}")
}

test "a misspelled JSON name is spelled out once" with scenarios {
  (written, shown) = each(
    (`\t`, `\u{5c}t`),
    (`\\`, `\u{5c}\u{5c}`),
    ("\u{7f}", `\u{7f}`),
    ("\u{2028}", `\u{2028}`),
    ("\u{2800}", `\u{2800}`),
    ("%", "%"),
    ("+", "+"),
  )

  expect run("", "\{\"pall{written}ets\": []}", [])
    == refused("m.json: line 1: \"pall{shown}ets\" isn't allowed here. Did you mean pallets?")
}
