# sealed-cases

Reconciles a supplier's list of serialized medicine packs with a pharmacy's receiving scans. It says
which packs are confirmed, inferred, missing or unexpected, which unopened cases can still be
trusted, and which to open next.

    stet build
    tmp/main example/manifest.json example/scans.csv

The report begins like this, and goes on to list the trusted cases and every pack:

    Packs: 3 confirmed, 3 inferred, 4 missing, 1 unexpected

    Cases to open next (1)
      C3  on P2  2 missing  a pack was found outside it

    Cases to find and scan (1)
      C4  on P2  1 missing  its pallet is no longer trusted

    Surprises (2)
      S31  declared in C3  found in C1
      S99  not declared    found loose

After more scanning, run it again with all the files. `--json` prints the report for other programs.

    tmp/main --json example/manifest.json example/scans.csv example/follow-up.csv

It exits with 0 if the delivery is settled: no pack is missing or unexpected, no case is left to open
or find, no label is undeclared, and there's no possible copy, mismatch or short-dated pack.
Otherwise it exits with 1, or with 2 if an option or a file is invalid, a file can't be read, or the
report can't be written. A settled delivery can still have surprises, such as a pack that was found
only in the wrong case.

## The files

The **manifest** is JSON. Its own `cases` are those on no pallet, and either top list may be left out.
It's refused if it declares no packs at all.

    {"pallets": [{"label": "P1", "cases": [{"label": "C1", "packs": ["S11", "S12"]}]}],
     "cases": [{"label": "C5", "packs": ["S51"]}]}

The **scans** are UTF-8 CSV with the header `scan,code,found_in`. Other columns are ignored. A row
is one line, which ends in LF or CRLF. A quoted cell may hold commas and doubled quotes, but a line
break in any cell refuses the file. That includes a note of several lines, which can't be told from
rows that two stray quotes have swallowed. A row whose cells are all empty or spaces is skipped.

**Nothing ties a scan file to its delivery.** If a supplier reuses its labels, an old file can settle
a new manifest, so check that you name the right files.

| Row | Meaning |
|-|-|
| `sealed,C1,` | This case or pallet was seen intact. |
| `opened,C1,` | It was opened, or its seal was broken. This outranks `sealed`. |
| `sealed,C1,P2` | This case was seen intact, on P2. An `opened` row can name a pallet too. |
| `pack,S11,C1` | This pack was found in C1, so C1 was opened. |
| `pack,S11,` | This pack was found loose, outside its case. |

If a case is found on a pallet that it wasn't declared on, that pallet counts as opened, and so does
its own, if it has one. Finding it on its own pallet changes no standing. An undeclared code in such
a row is a case on no pallet. The row is refused if its code is a declared pallet, or its `found_in`
is a declared case or pack.

Without `--gs1`, codes have to match exactly, apart from spaces around them. Each stands for one pack,
case or pallet, so include the product code if two products can share a serial number.

A code that's declared twice is refused, and so is a declared label that's scanned as a pack, or a
pack that's scanned as a label.
The text report and messages spell out a backslash or an invisible character, as in `S11\u{200b}`.
That includes blank ones, such as the blank Braille pattern. Visible characters that look alike, such
as `O` and `0`, or a Latin and a Cyrillic `C`, aren't spelled out.

## Barcodes

With `--gs1`, every code in the manifest and the scans, `found_in` included, is a GS1 barcode. Its
fields come in any order.

| Field | Value |
|-|-|
| 00 | container: 18 digits, the last a check digit |
| 01 | product: 14 digits, the last a check digit |
| 21, 10 | serial, lot: 1 to 20 visible ASCII characters, without round brackets. Capitals matter. |
| 17 | expiry date: YYMMDD, a real day in 20YY. Day 00 means the month's last. |
| 11 | six digits, ignored |
| 710 to 715 | like a lot, ignored |

A barcode is *bracketed*, as in `(01)05012345678900(21)A1(10)L7`, or *raw*: an optional `]d2` or `]C1`,
and then each field's number and value. A raw value of varying length runs to the next separator
(character 29) or the end. Spare separators before or after a raw field are ignored.

**A dropped separator can't always be noticed.** Without it, serial `A1` and lot `L7` read as the
serial `A110L7`. That's another pack, so it's unexpected, while the real A1's case keeps its trust.
A lot can swallow a date in the same way, and then an expired pack can pass on the manifest's date,
with exit code 0. Check that your scanner and your spreadsheet keep character 29.

A pack has 01 and 21, without 00. A label is like that, or has 00 and neither of those. These fields
alone give its *name*, `(01)…(21)…` or `(00)…`, which every rule, order and report uses. So one serial
under two products is two packs, and a pack that's declared in two spellings is declared twice.
Anything else, such as an unknown or repeated field, refuses the file.

## What it decides

| Status | The pack was |
|-|-|
| confirmed | declared and scanned, wherever it was found |
| inferred | declared and not scanned, and its case is trusted |
| missing | declared and not scanned, and its case isn't trusted |
| unexpected | scanned but not declared |

A case or a pallet is *intact* if it wasn't opened and none of its packs was found outside that
pack's case. A case is *trusted* if it's intact and was seen sealed, by its own label or by that of an
intact pallet. The cases to open are the unopened ones that lost a pack, those with the most missing
packs first, and then any sealed container that wasn't declared. Other unopened cases that aren't
trusted only need their labels scanned. A *surprise* is a place where a pack was found although it
wasn't declared there.

A serial number, declared or not, is a *possible copy* if it was scanned in two or more places. Each
`found_in` label is a place, and loose is one place. The pack still counts once, but it may be
falsified, so it holds the delivery. If it was a slip, correct the row.

    Possible copies (1)
      S51  found loose, in C1, in C5

With `--gs1`, a pack's lots and dates are all those on its own barcode, and on the labels of the case
and the pallet that it's declared in. That goes for the manifest and for every scan, `found_in`
included. A pack takes nothing from a container that it was only found in.

A pack, declared or not, with two different lots or two different dates is a *mismatch*, and may be
falsified. With `--good-until 2027-06-30`, which needs `--gs1`, a pack of any status is *short-dated*
if its earliest date is before that day, or it has no date. Either holds the delivery, and changes
no status or standing. `--good-until` is refused if it's given twice, or if its year isn't from 2000
to 2099. **Without `--good-until`, an expired pack can pass,** with exit code 0.

    Mismatches (1)
      (01)05012345678900(21)A1  lot L7, L8  expires 2027-07-31

    Short-dated packs (2)
      (01)05012345678900(21)A2  declared in (00)050123450000000015  expires 2027-05-31
      (01)05012345678900(21)A9  not declared                        no date

In JSON, a case's `standing` is `sealed` or `on_sealed_pallet` if it's trusted, and otherwise `opened`,
`lost_a_pack`, `on_doubtful_pallet` or `not_seen`. `pallet`, `declared_in` and `found_in` are left out
where there's none. `possible_copies` is always there, and each entry has all three fields, as in
`{"serial":"S51","loose":true,"found_in":["C1","C5"]}`.

`mismatches` and `short_dated` are always there with `--gs1`, and never without it. A mismatch has all
three fields, as in `{"serial":"…","lots":["L7","L8"],"dates":["2027-07-31"]}`. A short-dated pack is
`{"serial":"…","declared_in":"…","date":"2027-05-31"}`, with its earliest date, less what it lacks.

## Totals

With `--totals`, which needs `--gs1`, the report also counts the packs of each product and lot. It
changes nothing else, nor the exit code.

    Totals by product and lot (3)
      04006381333931  lot B2  0 confirmed   3 inferred  0 missing  0 unexpected
      05012345678900  lot L7  10 confirmed  2 inferred  1 missing  0 unexpected
      05012345678900  no lot  0 confirmed   0 inferred  0 missing  1 unexpected

A pack's product is its field 01. It goes under the lot that was scanned on it, or else the one that
the manifest gives it, or else the lot on its declared case's or pallet's label, or else `no lot`. If
it was scanned with several lots, or its labels have several, it's a mismatch, and counts once. Of
those lots, the one that sorts first is used. Dates make no difference. Rows go by product and then
by lot, character by character, with a product's `no lot` last. No row is all zeros.

In JSON, `totals` is there only with `--totals`. `lot` is left out where there's none.

    {"product":"05012345678900","lot":"L7","confirmed":10,"inferred":2,"missing":1,"unexpected":0}

## What's proved, and what's tested

Proved:

- **Nothing in the files is lost.** Each pack in the manifest is kept in its own case, and each case
  on its own pallet. Each line below a scan file's header is empty, or is read as one scan, just as
  it's written. Nothing is added. With `--gs1`, each pack and label is kept by its name, with the
  lot and date that its barcode gives.
- **These mistakes always stop the report:** a blank code, a code that's declared twice, a manifest
  with no packs, a declared label that's scanned as a pack or the reverse, a declared pallet with a
  `found_in`, and a case that's found in a declared case or pack.
- **A barcode is accepted exactly when it's valid,** as described above, and gets the name, lot and
  date that its fields give. So the same fields read alike in every order and spelling, and the
  report is built from nothing else of a barcode. Packs that differ in product or serial never get
  the same name.
- **Each pack counts once.** Every pack that was declared or scanned is in exactly one of the four
  lists, as the table above says, and nothing else is in them. No pack is inferred once another pack
  from its case has been scanned, anywhere.
- **Once a case is found on a pallet other than its own, no pack is inferred from either pallet's
  label.** A pack on those pallets is inferred only if its own case was seen sealed.
- **The possible copies are exactly the serial numbers that were scanned in more than one place,**
  each with all of its places and no others.
- **The mismatches and short-dated packs are exactly those defined above,** scanned or not. A mismatch
  has all of its lots and dates, and a short-dated pack its declared case and earliest date. Without
  `--gs1`, no code is read as a barcode, and the report has neither list.
- **A delivery never exits with 0 if a pack's lot or date differs from that of its declared case's or
  pallet's label,** or if such a label's date is before `--good-until`.
- **The totals are exactly those defined above,** in that order, with one row for each product and
  lot that has a pack. A row counts only packs of its own product, and each column adds up to the
  number of packs with that status. There are totals only with `--totals`, which changes nothing
  else in the report's contents, nor whether the delivery is settled.
- **The rest of the report follows the rules above.** That covers the cases to open and to find, the
  undeclared labels, the surprises, and each case's pallet, standing and number of missing packs.
- **Each list is in order, with no repeats.** Declared packs and cases keep the supplier's order,
  with those on pallets first. The cases to open or find have the most missing packs first.
  Unexpected packs, undeclared labels, mismatches, short-dated packs, possible copies and surprises
  go by their codes. Lots and dates ascend.
- **Repeating a scan, or reordering the scans, changes nothing in the report,** not even the order of
  a list. A scan is a repeat only if it gives the same place, lots and dates.
- **Exit code 0 means settled.** Once the report is written, the code is 0 if every declared pack was
  scanned or is in a trusted case, every declared case was opened or is trusted, nothing undeclared
  was scanned, no serial number was scanned in two places, and no pack is a mismatch or short-dated.
  Otherwise it's 1. If reading a file or writing the report fails, it's 2.
- **After a 0, each pack that nobody scanned was declared in an unopened case that was seen sealed,**
  by its own label or its pallet's. No pack of that case was scanned anywhere. With `--good-until`,
  it also has a date no earlier than that day: its own in the manifest, or else one from the label of
  its case or pallet.

The proofs rely on Stet's libraries to read files, to parse JSON, CSV and dates, and to trim spaces.
They stop at the report's contents, before it's printed, and say nothing of a run that panics or
runs out of memory. They can't tell whether the files are true, whether a barcode has lost a
separator, whether staff recorded a pack's `found_in`, or whether a scan file has lost its end. Two
packs with one serial number that are found in the same place, or both loose, look like one pack
that was scanned twice.

Only tested:

- that valid files are accepted, including those with empty rows
- the names of the manifest's fields, each barcode field's number, and the message and line number
  for a bad file
- that respelling a whole delivery's barcodes leaves the report the same from end to end
- printing the report as text or JSON, including the text's first line and its list of trusted cases
- reading the command line, where `--help` also exits with 0, and refusing `--totals` or
  `--good-until` without `--gs1`, or a `--good-until` that's repeated or outside 2000 to 2099

Generated deliveries are compared with a slow model, down to the order of each list, and are run
through the whole command. They're also written as barcodes, in random spellings, and compared with
the model again. Scripts run a million packs. That takes one or two seconds and 360 MB in plain codes,
and about four seconds and 900 MB as barcodes, with every pack scanned. `--totals` adds under a
second to that, or up to two if each pack has a lot of its own. A mismatch lists all of its labels'
lots, so a label that's scanned with 1,000 different ones, over 10,000 packs, makes a 60 MB report.

Checked at run time: a few lookups and indexes, such as that of a declared pack's status, or of the
product in a pack's name. If one failed, the command would panic and exit with 101.
