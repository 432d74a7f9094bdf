// Adds up a report's packs by product and lot, which is how stock is booked in.
import ./barcodes
import ./codes { Code }
import ./manifests { Manifest }
import ./reports { Report }
import ./scans { Scan }

pub data Total {
  product: Text,
  lot: Text?,
  confirmed: Int,
  inferred: Int,
  missing: Int,
  unexpected: Int,
}

// The packs that share a row.
data Group { product: Text, lot: Text? }

// If a pack was scanned with several lots, this has the least, so the scans' order doesn't matter.
fn scanned_lots(scans: [Scan]) -> Map<Code, Text> {
  var lots = Map<Code, Text>()
  for scan in scans {
    :pack(serial, _, batch) = scan else continue
    lot = batch.lot else continue
    if lots.get(serial) is some(least) and least <= lot { continue }
    lots[serial] = lot
  }

  lots
}

fn group_of(serial: Code, manifest: Manifest, scanned: Map<Code, Text>) -> Group {
  Group {
    product: barcodes.product_of(serial),
    lot: scanned.get(serial) else manifest.batch_of.get(serial)?.lot,
  }
}

fn count_by_group(
  serials: [Code],
  manifest: Manifest,
  scanned: Map<Code, Text>,
) -> Map<Group, Int> {
  var counts = Map<Group, Int>()
  for serial in serials {
    counts.get_or_insert(group_of(serial, manifest, scanned), 0) += 1
  }

  counts
}

// By product and then by lot, with a product's `no lot` last. No group is repeated.
fn in_order(take groups: List<Group>) -> List<Group> {
  groups.sort_by(
    group => (group.product[..], group.lot is none, group.lot.map(lot => lot[..]) else "")
  )
  groups.dedup()
  groups
}

pub fn add_up(report: Report, manifest: Manifest, scans: [Scan]) -> List<Total> {
  scanned = scanned_lots(scans)
  confirmed = count_by_group(report.confirmed, manifest, scanned)
  inferred = count_by_group(report.inferred, manifest, scanned)
  missing = count_by_group(report.missing, manifest, scanned)
  unexpected = count_by_group(report.unexpected, manifest, scanned)
  groups = in_order(confirmed.keys() + inferred.keys() + missing.keys() + unexpected.keys())
  groups.map(group => Total {
    product: group.product,
    lot: group.lot,
    confirmed: confirmed.get(group) else 0,
    inferred: inferred.get(group) else 0,
    missing: missing.get(group) else 0,
    unexpected: unexpected.get(group) else 0,
  })
}
