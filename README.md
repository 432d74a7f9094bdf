# sealed-cases

A supplier declares which numbered medicine packs are in each case, and which cases are on each
pallet. A pharmacy's staff scan some outer labels, open a few cases and scan loose packs. This
command compares the two accounts. It accepts the packs in a sealed case without a scan, and
withdraws that trust if one of them turns up elsewhere. Then it says what became of each pack, and
which cases to open next.

## Checking a delivery

Build the program, and give it the supplier's list, which is called the *manifest*, and the scans.

    stet build
    tmp/main example/manifest.json example/scans.csv

The report begins like this, and goes on to list the trusted cases and every pack:

    Packs: 3 confirmed, 3 inferred, 4 missing, 1 unexpected

    Cases to open next (1)
      C3  on P2  2 missing  a pack was found outside it

    Cases to find and scan (1)
      C4  on P2  1 missing  its pallet is no longer trusted

    Surprises (2)
      S31  declared in C3  found in C1
      S99  not declared    found loose

Pack S31 was declared in case C3 but found in C1. So C3 has to be opened, although it looks sealed.
Its pallet's label no longer vouches for C4, so C4's own label has to be scanned. A *surprise* is a
place where a pack was found although it wasn't declared there.

After more scanning, run the command again with all the files. Add `--json` to print the report for
another program.

    tmp/main example/manifest.json example/scans.csv example/follow-up.csv

Now no pack is missing, but nobody has accounted for S99. The exit code says whether the delivery is
*settled*, which means that there's nothing left to do. Whatever prevents that *holds* the delivery.

| Exit code | Meaning |
|-|-|
| 0 | The delivery is settled. Before you rely on that, read [What can wrongly exit with 0](#what-can-wrongly-exit-with-0). |
| 1 | The delivery needs more work, and the report says what. |
| 2 | An option or a file is invalid, a file can't be read, or the report can't be written. |

## What it decides

Each pack has one status, however often it was scanned.

| Status | The pack was |
|-|-|
| confirmed | declared and scanned, wherever it was found |
| inferred | declared and not scanned, and its case is trusted |
| missing | declared and not scanned, and its case isn't trusted |
| unexpected | scanned but not declared |

A case or a pallet is *intact* if it wasn't opened and none of its packs was found outside that
pack's case. A case is *trusted* if it's intact and was seen sealed, by its own label or by that of an
intact pallet. The cases to open are the unopened ones that lost a pack, those with the most missing
packs first, and then any sealed container that wasn't declared. Other unopened cases that aren't
trusted only need to be found and have their labels scanned.

A serial number, declared or not, is a *possible copy* if it was scanned in two or more places. Each
case or pallet is a place, and loose is one place. The report lists it with all of its places. The
pack still counts once, but it may be falsified. If the scan was a slip, correct its row.

A delivery is settled when no pack is missing or unexpected, no case is left to open or find, no
scanned label is undeclared, and there's no possible copy. With barcodes, the packs' lots and dates
have to pass the checks under [Barcodes](#barcodes) too. A settled delivery can still have surprises,
such as a pack that was found only in the wrong case.

## The files

The **manifest** is JSON. Its own `cases` are those on no pallet, and either top list may be left out.
It's refused if it declares no packs at all.

    {"pallets": [{"label": "P1", "cases": [{"label": "C1", "packs": ["S11", "S12"]}]}],
     "cases": [{"label": "C5", "packs": ["S51"]}]}

The **scans** are UTF-8 CSV with the header `scan,code,found_in`. Other columns are ignored. A row
is one line, which ends in LF or CRLF. A quoted cell may hold commas and doubled quotes, but a line
break in any cell refuses the file. That includes a note of several lines, which can't be told from
rows that two stray quotes have swallowed. A row whose cells are all empty or spaces is skipped.

| Row | Meaning |
|-|-|
| `sealed,C1,` | This case or pallet was seen intact. |
| `opened,C1,` | It was opened, or its seal was broken. This outranks `sealed`. |
| `sealed,C1,P2` | This case was seen intact, on P2. An `opened` row can name a pallet too. |
| `pack,S11,C1` | This pack was found in C1, so C1 was opened. |
| `pack,S11,` | This pack was found loose, outside its case. |

If a case is found on a pallet that it wasn't declared on, that pallet counts as opened, and so does
its own, if it has one. Finding it on its own pallet neither opens that pallet nor vouches for it. An
undeclared code in such a row is a case on no pallet. The row is refused if its code is a declared
pallet, or its `found_in` is a declared case or pack.

Without `--gs1`, codes have to match exactly, apart from spaces around them. Each stands for one pack,
case or pallet, so include the product code if two products can share a serial number.

A code that's declared twice is refused, and so is a declared label that's scanned as a pack, or a
pack that's scanned as a label.

The text report and messages spell out a backslash or an invisible character, as in `S11\u{200b}`.
That includes blank ones, such as the blank Braille pattern. Visible characters that look alike, such
as `O` and `0`, or a Latin and a Cyrillic `C`, aren't spelled out.

## Barcodes

With `--gs1`, every code in the manifest and the scans, `found_in` included, is a GS1 barcode, which
can give a pack's product, lot and expiry date. Two more options need `--gs1`. `--good-until` holds
back the packs that expire too soon, and `--totals` counts the packs of each product and lot.

    tmp/main --gs1 --good-until 2027-06-30 --totals example/gs1-manifest.json example/gs1-scans.csv

    Packs: 2 confirmed, 1 inferred, 0 missing, 0 unexpected

    Mismatches (1)
      (01)05012345678900(21)A1  lot L7, L8  expires 2027-07-31

    Short-dated packs (1)
      (01)04006381333931(21)B1  declared in (00)050123450000000022  expires 2027-05-31

    Totals by product and lot (3)
      04006381333931  lot M2  0 confirmed  1 inferred  0 missing  0 unexpected
      05012345678900  lot L7  1 confirmed  0 inferred  0 missing  0 unexpected
      05012345678900  lot L8  1 confirmed  0 inferred  0 missing  0 unexpected

    Trusted cases (1)
      (00)050123450000000022  no pallet  0 missing  seen sealed

    Confirmed packs (2)
      (01)05012345678900(21)A1  declared in (00)050123450000000015
      (01)05012345678900(21)A2  declared in (00)050123450000000015

    Inferred packs (1)
      (01)04006381333931(21)B1  declared in (00)050123450000000022

A1 is a *mismatch*, since it was declared with one lot and scanned with another. B1 is *short-dated*,
since it expires before the given day. So the command exits with 1.

### Lots and dates

A pack's lots and dates are all those on its own barcode, and on the labels of the case and the
pallet that it's declared in. That goes for the manifest and for every scan, `found_in` included. A
pack takes nothing from a container that it was only found in.

A pack, declared or not, is a mismatch if it has two different lots or two different dates, and then
it may be falsified. With `--good-until`, a pack of any status is short-dated if its earliest date is
before that day, or it has no date. Either holds the delivery, but changes no pack's status and no
case's trust. `--good-until` is refused if it's given twice, or if its year isn't from 2000 to 2099.

### Totals

A pack's product is its field 01. It goes under the lot that was scanned on it, or else the one that
the manifest gives it, or else the lot on its declared case's or pallet's label, or else `no lot`. If
it was scanned with several lots, or its labels have several, it's a mismatch, and counts once. Of
those lots, the one that sorts first is used. Dates make no difference. Rows go by product and then
by lot, character by character, with a product's `no lot` last. No row is all zeros.

`--totals` changes nothing else in the report, nor the exit code.

### How a barcode is written

A barcode has some of these fields, in any order.

| Field | Value |
|-|-|
| 00 | container: 18 digits, the last a check digit |
| 01 | product: 14 digits, the last a check digit |
| 21, 10 | serial, lot: 1 to 20 visible ASCII characters, without round brackets. Capitals matter. |
| 17 | expiry date: YYMMDD, a real day in 20YY. Day 00 means the month's last. |
| 11 | six digits, ignored |
| 710 to 715 | like a lot, ignored |

A barcode is *bracketed*, as in `(01)05012345678900(21)A1(10)L7`, or *raw*: an optional `]d2` or `]C1`,
and then each field's number and value. A raw value of varying length runs to the next separator
(character 29) or the end. Spare separators before or after a raw field are ignored.

A pack has 01 and 21, without 00. A label is like that, or has 00 and neither of those. These fields
alone give its *name*, `(01)…(21)…` or `(00)…`, which every rule, order and report uses. So one serial
under two products is two packs, and a pack that's declared in two spellings is declared twice.
Anything else, such as an unknown or repeated field, refuses the file.

## What can wrongly exit with 0

The program can only judge what its files say. In each of these ways, it can settle a delivery that
should have been held, or trust a case that shouldn't be.

- **A scan file belongs to another delivery.** Nothing ties the two together. If a supplier reuses
  its labels, an old file can settle a new manifest, so check that you name the right files.
- **A scan file has lost its end.** The lost rows may be the ones that would have withdrawn a case's
  trust, and a code that's cut short may read as another.
- **Staff didn't record where they found a pack.** A blank `found_in` means loose, so the case that
  they opened to find it can stay trusted.
- **Two packs with one serial number were found in the same place,** or were both loose. They look
  like one pack that was scanned twice.
- **A pallet was tampered with, but no pack from it has strayed.** It keeps its trust even if an
  opened case on it is short or holds a foreign pack, so its other cases can pass unseen. Staff can
  record the pallet as `opened` to withdraw that trust.
- **`--good-until` was left out.** Then an expired pack can pass.
- **A barcode has lost a separator.** A lot can then swallow the date after it, so that an expired
  pack passes on the manifest's date. In the same way, serial `A1` and lot `L7` read as the serial
  `A110L7`. That's another pack, so it's unexpected and holds the delivery, but the real A1's case
  keeps its trust. Check that your scanner and your spreadsheet keep character 29.

## The report as JSON

A case's `standing` is `sealed` or `on_sealed_pallet` if it's trusted, and otherwise `opened`,
`lost_a_pack`, `on_doubtful_pallet` or `not_seen`. `pallet`, `declared_in` and `found_in` are left out
where there's none. `possible_copies` is always there, and each entry has all three fields, as in
`{"serial":"S51","loose":true,"found_in":["C1","C5"]}`.

`mismatches` and `short_dated` are always there with `--gs1`, and never without it. A mismatch has all
three fields, as in `{"serial":"…","lots":["L7","L8"],"dates":["2027-07-31"]}`. A short-dated pack is
`{"serial":"…","declared_in":"…","date":"2027-05-31"}`, with its earliest date. `date` is left out if
it has none.

`totals` is there only with `--totals`. `lot` is left out where there's none.

    {"product":"05012345678900","lot":"L7","confirmed":10,"inferred":2,"missing":1,"unexpected":0}

## What's proved, and what's tested

These are proved for every input:

- **Nothing in the files is lost.** Each pack in the manifest is kept in its own case, and each case
  on its own pallet. Each line below a scan file's header is empty, or is read as one scan, just as
  it's written. Nothing is added. With `--gs1`, each pack and label is kept by its name, with the
  lot and date that its barcode gives.
- **These mistakes always stop the report:** a blank code, a code that's declared twice, a manifest
  with no packs, a declared label that's scanned as a pack or the reverse, a declared pallet with a
  `found_in`, and a case that's found in a declared case or pack.
- **A barcode is accepted exactly when it's valid,** as described above, and gets the name, lot and
  date that its fields give. So the same fields read alike in every order and spelling, and the
  report is built from nothing else of a barcode. Packs that differ in product or serial never get
  the same name.
- **Each pack counts once.** Every pack that was declared or scanned is in exactly one of the four
  lists, as the table above says, and nothing else is in them. No pack is inferred once another pack
  from its case has been scanned, anywhere.
- **Once a case is found on a pallet other than its own, no pack is inferred from either pallet's
  label.** A pack on those pallets is inferred only if its own case was seen sealed.
- **The possible copies are exactly the serial numbers that were scanned in more than one place,**
  each with all of its places and no others.
- **The mismatches and short-dated packs are exactly those defined above,** scanned or not. A mismatch
  has all of its lots and dates, and a short-dated pack its declared case and earliest date. Without
  `--gs1`, no code is read as a barcode, and the report has neither list.
- **A delivery never exits with 0 if a pack's lot or date differs from that of its declared case's or
  pallet's label,** or if such a label's date is before `--good-until`.
- **The totals are exactly those defined above,** in that order, with one row for each product and
  lot that has a pack. A row counts only packs of its own product, and each column adds up to the
  number of packs with that status. There are totals only with `--totals`, which changes nothing
  else in the report's contents, nor whether the delivery is settled.
- **The rest of the report follows the rules above.** That covers the cases to open and to find, the
  undeclared labels, the surprises, and each case's pallet, standing and number of missing packs.
- **Each list is in order, with no repeats.** Declared packs and cases keep the supplier's order,
  with those on pallets first. The cases to open or find have the most missing packs first.
  Unexpected packs, undeclared labels, mismatches, short-dated packs, possible copies and surprises
  go by their codes. Lots and dates ascend.
- **Repeating a scan, or reordering the scans, changes nothing in the report,** not even the order of
  a list. A scan is a repeat only if it gives the same place, lots and dates.
- **Exit code 0 means settled.** Once the report is written, the code is 0 if every declared pack was
  scanned or is in a trusted case, every declared case was opened or is trusted, nothing undeclared
  was scanned, no serial number was scanned in two places, and no pack is a mismatch or short-dated.
  Otherwise it's 1. If reading a file or writing the report fails, it's 2.
- **After a 0, each pack that nobody scanned was declared in an unopened case that was seen sealed,**
  by its own label or its pallet's. No pack of that case was scanned anywhere. With `--good-until`,
  it also has a date no earlier than that day: its own in the manifest, or else one from the label of
  its case or pallet.

The proofs rely on Stet's libraries to read files, to parse JSON, CSV and dates, and to trim spaces.
They stop at the report's contents, before it's printed, and say nothing of a run that panics or
runs out of memory. They can't tell whether the files are true and complete, so they rule out none of
the ways to [wrongly exit with 0](#what-can-wrongly-exit-with-0).

These are only tested:

- that valid files are accepted, including those with empty rows
- the names of the manifest's fields, each barcode field's number, and the message and line number
  for a bad file
- that respelling a whole delivery's barcodes leaves the report the same from end to end
- printing the report as text or JSON, including the text's first line and its list of trusted cases
- reading the command line, where `--help` also exits with 0, and refusing `--totals` or
  `--good-until` without `--gs1`, or a `--good-until` that's repeated or outside 2000 to 2099

To run the proofs and the tests, use `stet prove --thorough` and `stet test --thorough --scripts`.
Generated deliveries are compared with a slow model, down to the order of each list, and are run
through the whole command. They're also written as barcodes, in random spellings, and compared with
the model again. Scripts run a million packs. That takes one or two seconds and 360 MB in plain codes,
and about four seconds and 900 MB as barcodes, with every pack scanned. `--totals` adds under a
second to that, or up to two if each pack has a lot of its own. A mismatch lists all of its labels'
lots, so a label that's scanned with 1,000 different ones, over 10,000 packs, makes a 60 MB report.

A few lookups and indexes are checked at run time, such as that of a declared pack's status, or of
the product in a pack's name. If one failed, the command would panic and exit with 101.
