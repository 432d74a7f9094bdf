# Notes

## Rules that must always hold

README.md explains the words that these use.

1. **Each pack counts once.** Every pack that was declared or scanned has exactly one status, and no
   other pack has any. A scanned pack is confirmed if it was declared and unexpected if it wasn't,
   whatever happened to its case. No other pack is either.
2. **Only an intact seal vouches for a pack.** A pack that wasn't scanned is inferred exactly when
   its case is unopened, has lost no pack, and was seen sealed, by its own label or that of an
   intact pallet. No other scan restores a case that has lost a pack, and if it's unopened, it's on
   the list to open next. Once a case is found on a pallet other than its own, neither is intact.
3. **Only a settled delivery exits with 0.** It's settled exactly when every declared pack is
   confirmed or inferred, every declared case is opened or trusted, nothing undeclared was scanned,
   and no pack, declared or scanned, is any of these:
   - a possible copy, which was scanned in more than one place. Each `found_in` label is a place,
     and loose is one place.
   - with `--gs1`, a mismatch, to which the manifest and the scans together give two different lots
     or two different dates.
   - with `--good-until`, short-dated, because its earliest date is before that day or it has none.

   The report lists exactly those packs. A label gives its lot and date to every pack that's
   declared in or on it, and to no other. So the label of a case or a pallet with no declared packs
   holds nothing by its lot or date.
4. **The order of the scans doesn't matter,** and nor does scanning something again in the same
   place.
5. **A report is made from all of its input, or not at all.** It uses every pack in the manifest,
   and every line below a scan file's header is one scan or is empty. Any other line stops the
   report. So does a file that can't be read in full, a manifest that declares no pack, an invalid
   barcode, and a `--good-until` that's given twice or whose year isn't from 2000 to 2099.
6. **Codes are barcodes only with `--gs1`.** Then their spelling never changes the report, and packs
   that differ in product or serial are never taken for one. Without it, the report says nothing of
   lots or dates.
7. **Each pack counts in exactly one row of the totals,** under its own status. That's the row of
   its product and of a lot that was scanned on it, or else the manifest's lot, or else one of its
   labels', or else no lot. Of several, it's the one that sorts first. No row is all zeros. There
   are totals only with `--totals`, which changes nothing else in the report, nor the exit code.

## Other rules

Scan files:

- The header's names and the words `sealed`, `opened` and `pack` may be in any capitals, with spaces
  around them. No two columns may both be named `scan`, `code` or `found_in`.
- A CR that isn't part of a CRLF, and a quote that's never closed, are refused with the same message
  as a line break in a cell.
- Tabs and no-break spaces count as spaces, around a code and in an empty row. Only lines with
  nothing on them may come before the header.

Trust:

- A pack has strayed if any scan found it outside its case, even if another found it inside. That
  goes for a loose pack whose case was opened too, since scans have no order. So staff who open a
  case and leave `found_in` blank cost its pallet its trust.
- A case that's found both on its own pallet and on another opens both. An undeclared pallet that
  it's found on is an undeclared label.
- A declared case with no packs has to be seen before the delivery is settled. A pallet needn't be,
  if each of its cases was.
- Without `--gs1`, a misread code, such as `S11` with an invisible character or a scanner's prefix,
  is another pack. It's unexpected, but the real S11 and its case keep their trust.

Barcodes:

- A cell with only a separator or a scanner's prefix isn't blank, and is refused.
- A bracketed barcode can't have a scanner's prefix or a separator, and nothing may come before a
  raw one's prefix.
- A field is repeated even if both values are the same. 710 to 715 are six different fields.
- A `(00)` code that's given as a pack is refused as a bad barcode, declared or not.
- Lots ascend character by character, so `L10` comes before `L8`.
- A label's lot and date count for its packs even if the label names a different product.

The command line and the text report:

- `--json`, `--gs1` and `--totals` may be repeated.
- The blank characters that are spelled out are U+2800, U+13441, U+13442, U+16FE4 and U+1D159.
- A cell of over 80 characters is printed in full, but doesn't widen its column.
