# Notes

## Open questions about the spec

1. **Does a stray pack cost its pallet's trust too?** The spec withdraws trust from "containers",
   but spells that out only for the case. Here the pallet loses it as well, which is the safer
   reading. Its other cases stay trusted only if their own labels were scanned as sealed.
2. **Does opening a case spoil its pallet?** Here it doesn't, since sampling a few cases is the
   routine that the spec describes. That holds even if the case is short or holds a foreign pack:
   the spec's only trigger is a container's own pack appearing elsewhere. Staff can record the
   pallet as `opened` to withdraw its trust.
3. **What is a pack whose inference was withdrawn?** The spec has four statuses, so it's missing.
   The report gives the reason, which tells it from a pack that wasn't in an opened case.
4. **Is a declared pack in the wrong case unexpected?** Here it's confirmed, since a direct scan
   outranks all else, and the report says where it was found. Only undeclared packs are unexpected.
5. **Should a surprise hold the delivery?** Here it doesn't, once every pack is accounted for. So
   `pack,S51,C5` and `pack,S51,` together can exit with 0, though they may be two packs with one
   serial number. The spec counts a number once however often it's scanned. The alternative is to
   exit with 1, which would need a way for staff to clear a surprise.
6. **Is a loose pack a stray if its case was opened?** Here it is, since scans have no order to say
   which came first. So staff who open a case and leave `found_in` blank cost its pallet its trust.
   The alternative takes the pack to be from the opened case, and would miss an earlier stray.
7. **Should a misread code cost the case its trust?** Here `S11` with an invisible character or a
   scanner's prefix is another pack. It's unexpected, so the exit code is 1, but the real S11 and its
   case stay inferred. The alternative is to clean codes up, which needs the scanners' format.
8. **Should a row of empty cells (`,,`) be skipped?** Spreadsheets export them. Here it refuses the
   file and names the line, since it may be a scan that was wiped. A blank line is skipped.
9. **Is an empty delivery settled?** Here the manifest `{}` with no scans exits with 0. The
   alternative is to refuse a manifest that declares nothing.

## Rules that must always hold

1. Every pack that was declared or scanned is counted exactly once, and no other pack is.
2. A pack that we scanned is confirmed if it was declared and unexpected if it wasn't, whatever
   happened to its case. No other pack is either.
3. A pack that we didn't scan is inferred exactly when its case is unopened, has lost no pack, and
   was seen sealed, by its own label or that of a pallet that's still trusted.
4. Once a pack turns up outside its case, nothing in that case is inferred, whatever else is scanned.
5. Every unopened case that has lost a pack is on the list to open next.
6. Scanning something again, or in another order, changes nothing.
7. A delivery is settled exactly when every declared pack is confirmed or inferred, every declared
   case is opened or trusted, and nothing undeclared was scanned. Only then does a report exit with 0.
8. The report is made from every pack in the manifest and every row of every scan file. A file that
   can't be read in full stops it.

## Other rules

- A scan file can't have two columns named `scan`, `code` or `found_in`, in any capitals.
- A pack that was scanned both in its own case and elsewhere still counts as having strayed, since
  a second scan can't be told from a second pack with a copied serial number.
- A declared case with no packs still has to be seen before the delivery is settled. A pallet
  needn't be, if each of its cases was.
- In the text report, a cell of over 80 characters is printed in full, but doesn't widen its column.
