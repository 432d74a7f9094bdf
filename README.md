# sealed-cases

Reconciles a supplier's list of serialized medicine packs with a pharmacy's receiving scans. It says
which packs are confirmed, inferred, missing or unexpected, which unopened cases can still be
trusted, and which to open next.

    stet build
    tmp/main example/manifest.json example/scans.csv

The report begins like this, and goes on to list the trusted cases and every pack:

    Packs: 3 confirmed, 3 inferred, 4 missing, 1 unexpected

    Cases to open next (1)
      C3  on P2  2 missing  a pack was found outside it

    Cases to find and scan (1)
      C4  on P2  1 missing  its pallet is no longer trusted

    Surprises (2)
      S31  declared in C3  found in C1
      S99  not declared    found loose

After more scanning, run it again with all the files. `--json` prints the report for other programs.

    tmp/main --json example/manifest.json example/scans.csv example/follow-up.csv

It exits with 0 if the delivery is settled: no pack is missing or unexpected, no case is left to open
or find, no label is undeclared, and there's no possible copy. Otherwise it exits with 1, or with 2
if a file is invalid or can't be read, or the report can't be written. A settled delivery can still
have surprises, such as a pack that was found only in the wrong case.

## The files

The **manifest** is JSON. Its own `cases` are those on no pallet, and either top list may be left out.
It's refused if it declares no packs at all.

    {"pallets": [{"label": "P1", "cases": [{"label": "C1", "packs": ["S11", "S12"]}]}],
     "cases": [{"label": "C5", "packs": ["S51"]}]}

The **scans** are UTF-8 CSV with the header `scan,code,found_in`. Other columns are ignored. A row
is one line, which ends in LF or CRLF. A quoted cell may hold commas and doubled quotes, but a line
break in any cell refuses the file. That includes a note of several lines, which can't be told from
rows that two stray quotes have swallowed. A row whose cells are all empty or spaces is skipped.

| Row | Meaning |
|-|-|
| `sealed,C1,` | This case or pallet was seen intact. |
| `opened,C1,` | It was opened, or its seal was broken. This outranks `sealed`. |
| `pack,S11,C1` | This pack was found in C1, so C1 was opened. |
| `pack,S11,` | This pack was found loose, outside its case. |

Codes have to match exactly, apart from spaces around them. Each stands for one pack, case or pallet,
so include the product code if two products can share a serial number. A code that's declared twice
is refused, and so is a declared label that's scanned as a pack, or a pack that's scanned as a label.
The text report and messages spell out a backslash or an invisible character, as in `S11\u{200b}`.

## What it decides

| Status | The pack was |
|-|-|
| confirmed | declared and scanned, wherever it was found |
| inferred | declared and not scanned, and its case is trusted |
| missing | declared and not scanned, and its case isn't trusted |
| unexpected | scanned but not declared |

A case or a pallet is *intact* if it wasn't opened and none of its packs was found outside that
pack's case. A case is *trusted* if it's intact and was seen sealed, by its own label or by that of an
intact pallet. The cases to open are the unopened ones that lost a pack, those with the most missing
packs first, and then any sealed container that wasn't declared. Other unopened cases that aren't
trusted only need their labels scanned. A *surprise* is a place where a pack was found although it
wasn't declared there.

A serial number, declared or not, is a *possible copy* if it was scanned in two or more places. Each
`found_in` label is a place, and loose is one place. The pack still counts once, but it may be
falsified, so it holds the delivery. If it was a slip, correct the row.

    Possible copies (1)
      S51  found loose, in C1, in C5

In JSON, a case's `standing` is `sealed` or `on_sealed_pallet` if it's trusted, and otherwise `opened`,
`lost_a_pack`, `on_doubtful_pallet` or `not_seen`. `pallet`, `declared_in` and `found_in` are left out
where there's none. `possible_copies` is always there, and each entry has all three fields, as in
`{"serial":"S51","loose":true,"found_in":["C1","C5"]}`.

## What's proved, and what's tested

Proved, for every run that gets as far as a report:

- **Nothing in the files is lost.** Each pack in the manifest is kept in its own case, and each case
  on its own pallet. Each line below a scan file's header is empty, or is a whole row that counts as
  the scan that it says. Nothing is added. No code is blank or declared twice, and no declared label
  is scanned as a pack, or the reverse. The manifest has at least one pack.
- **Each pack counts once.** Every pack that was declared or scanned is in exactly one of the four
  lists, as the table above says, and nothing else is in them. No pack is inferred once another pack
  from its case has been scanned, anywhere.
- **The possible copies are exactly the serial numbers that were scanned in more than one place,**
  each with all of its places and no others.
- **The rest of the report follows the rules above.** That covers the cases to open and to find, the
  undeclared labels, the surprises, and each case's pallet, standing and number of missing packs.
- **Each list is in order, with no repeats.** Declared packs and cases keep the supplier's order,
  except that those to open or find have the most missing packs first. Unexpected packs, undeclared
  labels, possible copies and surprises go by their codes.
- **Scanning something again in the same place, or in another order, changes nothing in the
  report,** not even the order of a list.
- **Exit code 0 means settled.** Once the report is written, the code is 0 if every declared pack was
  scanned or is in a trusted case, every declared case was opened or is trusted, nothing undeclared
  was scanned, and no serial number was scanned in two places. Otherwise it's 1. So after a 0, each
  pack that nobody scanned is in an unopened case that was seen sealed, by its own label or its
  pallet's, and no pack of that case was scanned anywhere. If reading a file or writing the report
  fails, the code is 2.

The proofs rely on Stet's libraries to read files and to parse JSON, CSV and spaces. They stop at the
report's contents, before it's printed, and say nothing of a run that panics or runs out of memory.
They can't tell whether the scans are true, whether staff recorded a pack's `found_in`, or whether a
scan file has lost its last lines. Two packs with one serial number that are found in the same
place, or both loose, look like one pack that was scanned twice.

Only tested:

- that valid files are accepted, including those with empty rows
- the names of the manifest's fields, and the message and line number for a bad file
- printing the report as text or JSON, including the text's totals and its list of trusted cases
- reading the command line, where `--help` also exits with 0

Generated deliveries are compared with a slow model, down to the order of each list, and are run
through the whole command. A script runs a million packs, which takes about a second and 300 MB.

Checked at run time: a few lookups and indexes, such as that of a declared pack's status. If one
failed, the command would panic and exit with 101.
