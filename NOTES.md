# Notes

## Open questions about the spec

- **Should an expired label on an empty case hold the delivery?** The ticket gives a label's lot and
  date to its declared packs, and has no list for labels. So a case or a pallet with no declared
  packs holds nothing, whatever its label says.

## Rules that must always hold

1. Every pack that was declared or scanned is counted exactly once, and no other pack is.
2. A pack that we scanned is confirmed if it was declared and unexpected if it wasn't, whatever
   happened to its case. No other pack is either.
3. A pack that we didn't scan is inferred exactly when its case is unopened, has lost no pack, and
   was seen sealed, by its own label or that of a pallet that's still trusted.
4. Once a pack turns up outside its case, nothing in that case is inferred, whatever else is scanned.
5. Every unopened case that has lost a pack is on the list to open next.
6. Scanning something again in the same place, or in another order, changes nothing.
7. A delivery is settled exactly when every declared pack is confirmed or inferred, every declared
   case is opened or trusted, nothing undeclared was scanned, and there's no possible copy, mismatch
   or short-dated pack. Only then does a report exit with 0.
8. The report is made from every pack in the manifest and every scan file. A file that can't be read
   in full stops it, and so does a manifest that declares no pack.
9. Every line of a scan file below its header is read as one scan, or is empty, or stops the report.
10. The possible copies are exactly the serial numbers, declared or not, that were scanned in more
    than one place. Each `found_in` label is a place, and loose is one place.
11. With `--gs1`, how a barcode is spelled never changes the report, and packs that differ in product
    or serial are never taken for one. A code that isn't a valid barcode stops the report.
12. With `--gs1`, the mismatches are exactly the packs, declared or scanned, to which the manifest
    and the scans together give two different lots or two different dates. A label gives its own
    to every pack that's declared in or on it, and to no other.
13. With `--good-until`, the short-dated packs are exactly those, declared or scanned, whose earliest
    date is before that day, or that have no date.
14. Without `--gs1`, no code is read as a barcode, and the report says nothing of lots or dates.
15. With `--totals`, each pack counts in exactly one row, under its own status. That's the row of its
    product and of a lot that we scanned on it, or else the manifest's lot, or else one of its
    labels', or else no lot. Of several, it's the one that sorts first. So packs of different
    products never share a row, and no row is all zeros.
16. `--totals` changes nothing else in the report, nor the exit code. Without it, there are no totals.
17. Once a case is found on a pallet other than its own, no pack is inferred from either pallet's
    label.
18. A delivery never exits with 0 if a pack's lot or date differs from that of its declared case's or
    pallet's label, or if such a label's date is before `--good-until`.
19. A `--good-until` that's given twice, or whose year isn't from 2000 to 2099, stops the report.

## Other rules

- A scan file can't have two columns named `scan`, `code` or `found_in`, in any capitals.
- A CR outside quotes that isn't part of a CRLF, and a quote that's never closed, are refused with
  the same message as a line break in a cell.
- The spaces in an empty row are those that are dropped around a code, so tabs and no-break spaces
  count. Only blank lines may come before the header.
- Opening a case doesn't cost its pallet its trust, even if the case is short or holds a foreign
  pack. Staff can record the pallet as `opened` to withdraw it.
- A loose pack is a stray even if its case was opened, since scans have no order. So staff who open
  a case and leave `found_in` blank cost its pallet its trust.
- A case that's found on its own pallet doesn't make that pallet seen. One that's found both there
  and on another still opens both. An undeclared pallet that it's found on is an undeclared label.
- Without `--gs1`, a misread code, such as `S11` with an invisible character or a scanner's prefix,
  is another pack. It's unexpected, but the real S11 and its case keep their trust.
- With `--gs1`, spaces around a code are still dropped, and a blank code gets the same message as
  without it. A cell with only a separator or a scanner's prefix isn't blank, and is refused.
- A bracketed barcode can't have a scanner's prefix or a separator, and nothing may come before a
  raw one's prefix.
- A field is repeated even if both values are the same. 710 to 715 are six different fields.
- A `(00)` code that's given as a pack is refused as a bad barcode, declared or not.
- A label's lot or date makes a mismatch of each of its packs that has another, even if the label
  names a different product.
- `--json`, `--gs1` and `--totals` may be repeated.
- Day 00 and the month's last day are one date. Lots ascend character by character, so `L10` comes
  before `L8`.
- A pack that was scanned both in its own case and elsewhere still counts as having strayed, since
  a second scan can't be told from a second pack with a copied serial number.
- A declared case with no packs still has to be seen before the delivery is settled. A pallet
  needn't be, if each of its cases was.
- The blank characters that are spelled out are U+2800, U+13441, U+13442, U+16FE4 and U+1D159.
- In the text report, a cell of over 80 characters is printed in full, but doesn't widen its column.
