# sealed-cases

Reconciles a supplier's list of serialized medicine packs with a pharmacy's receiving scans. It says
which packs are confirmed, inferred, missing or unexpected, which unopened cases can still be
trusted, and which to open next.

    stet build
    tmp/main example/manifest.json example/scans.csv

The report begins like this, and goes on to list the trusted cases and every pack:

    Packs: 3 confirmed, 3 inferred, 4 missing, 1 unexpected

    Cases to open next (1)
      C3  on P2  2 missing  a pack was found outside it

    Cases to find and scan (1)
      C4  on P2  1 missing  its pallet is no longer trusted

    Surprises (2)
      S31  declared in C3  found in C1
      S99  not declared    found loose

After more scanning, run it again with all the files. `--json` prints the report for other programs.

    tmp/main --json example/manifest.json example/scans.csv example/follow-up.csv

It exits with 0 if the delivery is settled: no pack is missing or unexpected, no case is left to open
or find, and no label is undeclared. Otherwise it exits with 1, or with 2 if a file is invalid or
can't be read, or the report can't be written.

## The files

The **manifest** is JSON. Its own `cases` are those on no pallet, and either top list may be left out.

    {"pallets": [{"label": "P1", "cases": [{"label": "C1", "packs": ["S11", "S12"]}]}],
     "cases": [{"label": "C5", "packs": ["S51"]}]}

The **scans** are UTF-8 CSV with the header `scan,code,found_in`. Other columns are ignored.

| Row | Meaning |
|-|-|
| `sealed,C1,` | This case or pallet was seen intact. |
| `opened,C1,` | It was opened, or its seal was broken. This outranks `sealed`. |
| `pack,S11,C1` | This pack was found in C1, so C1 was opened. |
| `pack,S11,` | This pack was found loose, outside its case. |

Codes have to match exactly, apart from spaces around them. Each stands for one pack, case or pallet,
so include the product code if two products can share a serial number. A code that's declared twice
is refused, and so is a declared label that's scanned as a pack, or a pack that's scanned as a label.

## What it decides

| Status | The pack was |
|-|-|
| confirmed | declared and scanned, wherever it was found |
| inferred | declared and not scanned, and its case is trusted |
| missing | declared and not scanned, and its case isn't trusted |
| unexpected | scanned but not declared |

A case or a pallet is *intact* if it wasn't opened and none of its packs was found outside that
pack's case. A case is *trusted* if it's intact and was seen sealed, by its own label or by that of an
intact pallet. The cases to open are the unopened ones that lost a pack, those with the most missing
packs first, and then any sealed container that wasn't declared. Other unopened cases that aren't
trusted only need their labels scanned.

In JSON, a case's `standing` is `sealed` or `on_sealed_pallet` if it's trusted, and otherwise `opened`,
`lost_a_pack`, `on_doubtful_pallet` or `not_seen`. `pallet`, `declared_in` and `found_in` are left out
where there's none.

## What's proved, and what's tested

Proved, for any manifest and scans once they've been read:

- Each pack that was declared or scanned is in exactly one of the four lists, once, as the table
  above says. Nothing else is in them.
- No pack is inferred once another pack from its case has been scanned, anywhere.
- Repeating or reordering scans changes no pack's status.
- A declared case is on the list to open exactly when it's unopened and has lost a pack.

Only tested: reading the files, the report's other lists and counts, the order of each list, printing
it as text or JSON, and the exit codes. One test compares the report with a slow model on generated
deliveries, and another runs a million packs, which takes about a second and 320 MB.
