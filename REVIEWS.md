# Reviews

## 2027-01-09, at 4d4ed89

**No bug found.**

### What was tried

- About 4,700 random barcode deliveries, against a model written for this review. They mixed
  spellings, odd serials and lots, leap days, repeated rows, column orders and two scan files. The
  JSON, the text's totals and the exit code agreed each time, and `--totals` changed nothing else.
- Odd scan files: byte-order marks, UTF-16, bare CRs, stray quotes, notes that look like rows, two
  files joined, and a row cut short. Odd manifests: repeated keys, a case in a case, deep nesting,
  and a file cut short. Bad barcodes, and the edges of `--good-until`.
- Links, pipes, a file named twice or replaced while in use, the report as input, and a full disk.
- A million each of cases, products, lots, columns and places for one pack, and 20,000 scan files.
  The worst, with a million products and every pack astray and mismatched, took 8 s and 2.2 GB.

### For the owner to decide

README.md or NOTES.md names each of these gaps, so none is a bug. The worst is first. In the
barcodes, P is `05012345678900`, C is `(00)050123450000000015`, and `|` is character 29.

1. **A dropped separator can release an expired pack.** C is declared with `(01)P(21)A1(17)280101`,
   and the run has `--gs1 --good-until 2027-06-30`. The row `pack,01P21A1|10L7|17270101,C` is a
   mismatch and short-dated, and exits with 1. Without its second separator it exits with 0, and
   `--totals` books it under lot `L717270101`. A lot in the manifest catches that, but not a field
   710 that swallows both lot and date, as in `01P21A1|710123456710L917270101`. Should a scan that
   lacks a lot or date that the manifest gives hold the delivery?
2. **A scan file that has lost its end can settle a delivery.** With S11 declared in C1 on P1, the
   rows `sealed,P1,` and `pack,S11,` exit with 1. If the last is lost, S11 is inferred and the code is
   0. With `code` as the last column, `C12` cut to `C1` also makes C1 trusted, though nobody saw it.
   Should a file have to end with a closing row?
3. **A label's lot and date are ignored, even if they contradict the packs'.** C's packs are declared
   with lot L7 and a date in 2028. Its label is scanned as `sealed,C(10)L9(17)200101,`, which expired
   in 2020. With `--good-until 2027-06-30` that exits with 0, and the packs are booked under L7.
   Should it hold the delivery? Also, if only the label has a lot, unscanned packs go under `no lot`.
4. **A copied serial number in one place isn't noticed.** `pack,S51,C5` twice is one confirmed pack,
   and can exit with 0, even if those were two boxes. Should staff count the boxes in an opened case?
5. **A pack scanned with two lots may be booked under the wrong one.** Declared with L7 and scanned
   with both L7 and L6, it goes under L6. The delivery is held. This is NOTES.md's open question.

Two more were tried, which the owner has already accepted. A pallet keeps its trust when an opened
case on it is short or holds a foreign pack. A misread serial is unexpected, while the real pack's
case keeps its trust.

## 2027-01-09, second review, at e7bb1bb

**No bug found.** The code hasn't changed since the first review, so this one looked elsewhere.

### What was tried

- About 8,400 random deliveries in plain codes, against a new model. Their codes had quotes, commas,
  control characters, wide and combining characters, padding, and words such as `pack` and `null`.
  The whole text report, with its escapes and column widths, the JSON and the exit code all agreed.
- 20,000 damaged copies of a barcode delivery, to look for a panic. Each gave a report, or exit code
  2 with one line of error and no output.
- The command line: options that are repeated, shortened or among the files, `-`, `--`, and file
  names that have a dash, a line break or bytes that aren't UTF-8.
- What spreadsheets do: semicolons, Windows-1252, lost leading zeros and `5.01235E+16`. Manifests with
  numbers, nulls or half a surrogate pair, and two manifests joined. Each was refused.
- Signals while reading and writing, a stalled reader, a closed output, a limit on the file's size,
  and too little memory. No run that was cut short exited with 0 or 1. Out of memory is 102.
- A million each of pallets, undeclared labels, dates for one pack and codes that need escapes, and
  cells of 20 MB. The slowest took 4 s.

### For the owner to decide

None of these is a bug, but each can give exit code 0 on doubtful stock. They follow the first
review's five, with the worst first. P and C are as above.

6. **Nothing ties a scan file to its delivery.** A file with just `sealed,P1,` settles any manifest
   whose cases are all on P1, with every pack inferred. So if a supplier reuses its labels, last
   week's file releases this week's stock unseen. Should the files name their delivery?
7. **A blank `found_in` can leave an opened case trusted.** C1 holds S11 and S12, C2 holds S21, and
   neither is on a pallet. Staff scan `sealed,C1,` and `opened,C2,`, and later open C1 and find S21.
   The row `pack,S21,C1` makes S11 and S12 missing, and exits with 1. The row `pack,S21,` leaves
   them inferred, and exits with 0. README.md names this gap. Should staff have to write `loose`?
8. **A case that's found off its pallet can't be recorded as such.** C1 and C2 are declared on P1,
   which was scanned as sealed, and C1 turns up on P2. The row `sealed,C1,P2` is refused. With
   `sealed,C1,` instead, C2 is still trusted by P1's label, and the code is 0. Staff have to think of
   adding `opened,P1,`. Should a stray case cost its pallet its trust, as a stray pack does?
9. **Expired stock passes unless `--good-until` is right.** C is declared with `(01)P(21)A1(17)200101`
   and scanned as sealed. With `--gs1` alone that exits with 0, and the report shows no date. With
   an expiry of `270301`, `--good-until 0027-06-30` exits with 0 too. So does `--good-until 2027-06-30
   --good-until 2027-01-01`, since the last one wins. The report doesn't say which day it used.
   Should it, and should a repeated option or a year outside 20YY be refused?

Two small things change no status or exit code. U+2800, the blank Braille pattern, isn't spelled
out, so an unexpected `S11` that ends in it looks like the real one. And the message for a JSON name
that appears twice garbles an escape in it: `p\u0061cks` is shown as `p\u{5c}x5cu0061cks`.
