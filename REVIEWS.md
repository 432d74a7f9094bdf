# Reviews

## 2027-01-09, at 4d4ed89

**No bug found.**

### What was tried

- About 4,700 random barcode deliveries, against a model written for this review. They mixed
  spellings, odd serials and lots, leap days, repeated rows, column orders and two scan files. The
  JSON, the text's totals and the exit code agreed each time, and `--totals` changed nothing else.
- Odd scan files: byte-order marks, UTF-16, bare CRs, stray quotes, notes that look like rows, two
  files joined, and a row cut short. Odd manifests: repeated keys, a case in a case, deep nesting,
  and a file cut short. Bad barcodes, and the edges of `--good-until`.
- Links, pipes, a file named twice or replaced while in use, the report as input, and a full disk.
- A million each of cases, products, lots, columns and places for one pack, and 20,000 scan files.
  The worst, with a million products and every pack astray and mismatched, took 8 s and 2.2 GB.

### For the owner to decide

README.md or NOTES.md names each of these gaps, so none is a bug. The worst is first. In the
barcodes, P is `05012345678900`, C is `(00)050123450000000015`, and `|` is character 29.

1. **A dropped separator can release an expired pack.** C is declared with `(01)P(21)A1(17)280101`,
   and the run has `--gs1 --good-until 2027-06-30`. The row `pack,01P21A1|10L7|17270101,C` is a
   mismatch and short-dated, and exits with 1. Without its second separator it exits with 0, and
   `--totals` books it under lot `L717270101`. A lot in the manifest catches that, but not a field
   710 that swallows both lot and date, as in `01P21A1|710123456710L917270101`. Should a scan that
   lacks a lot or date that the manifest gives hold the delivery?
2. **A scan file that has lost its end can settle a delivery.** With S11 declared in C1 on P1, the
   rows `sealed,P1,` and `pack,S11,` exit with 1. If the last is lost, S11 is inferred and the code is
   0. With `code` as the last column, `C12` cut to `C1` also makes C1 trusted, though nobody saw it.
   Should a file have to end with a closing row?
3. **A label's lot and date are ignored, even if they contradict the packs'.** C's packs are declared
   with lot L7 and a date in 2028. Its label is scanned as `sealed,C(10)L9(17)200101,`, which expired
   in 2020. With `--good-until 2027-06-30` that exits with 0, and the packs are booked under L7.
   Should it hold the delivery? Also, if only the label has a lot, unscanned packs go under `no lot`.
4. **A copied serial number in one place isn't noticed.** `pack,S51,C5` twice is one confirmed pack,
   and can exit with 0, even if those were two boxes. Should staff count the boxes in an opened case?
5. **A pack scanned with two lots may be booked under the wrong one.** Declared with L7 and scanned
   with both L7 and L6, it goes under L6. The delivery is held. This is NOTES.md's open question.

Two more were tried, which the owner has already accepted. A pallet keeps its trust when an opened
case on it is short or holds a foreign pack. A misread serial is unexpected, while the real pack's
case keeps its trust.
