// Adds up a delivery's packs by product and lot, which is how stock is booked in.
part totals_proofs

import ./barcodes
import ./codes { Code }
import ./manifests { Manifest }
import ./marks { Ledger }
import ./pack_lists { PackLists }
import ./rules
import ./scans { Scan }

pub data Total {
  product: Text,
  lot: Text?,
  confirmed: Int,
  inferred: Int,
  missing: Int,
  unexpected: Int,
}

// The packs that share a row.
data Group { product: Text, lot: Text? }

spec fn Group.holds(self, serial: Code, manifest: Manifest, scans: [Scan]) -> Bool {
  barcodes.is_of_product(serial, @product) and rules.goes_under(manifest, scans, serial, @lot)
}

spec fn Group.count_in(self, serials: [Code], manifest: Manifest, scans: [Scan]) -> Int {
  serials.count(serial => @holds(serial, manifest, scans))
}

// Of several lots from one source, the least is used, so that the scans' order doesn't matter.
fn group_of(serial: Code, manifest: Manifest, ledger: Ledger) -> Group {
  claim every scans: List<Scan> {
    if ledger.sums_up(manifest, scans) {
      every group: Group { group.holds(serial, manifest, scans) == (group == result) }
    }
  }

  Group {
    product: barcodes.product_of(serial),
    lot: ledger.scanned_packs.get(serial)?.lots.min()
      else manifest.pack_batches.get(serial)?.lot
      else ledger.from_labels(manifest, manifest.case_of.get(serial)).lots.min(),
  }
}

spec fn have_groups(serials: [Code], manifest: Manifest, scans: [Scan]) -> Bool {
  every serial in serials {
    any group: Group { group.holds(serial, manifest, scans) }
  }
}

spec fn are_the_counts(
  counts: Map<Group, Int>,
  serials: [Code],
  manifest: Manifest,
  scans: [Scan],
) -> Bool {
  (every group: Group {
    (counts.get(group) else 0) == group.count_in(serials, manifest, scans)
  })
    and (every _, count in counts { count > 0 })
    and have_groups(serials, manifest, scans)
}

fn count_by_group(serials: [Code], manifest: Manifest, ledger: Ledger) -> Map<Group, Int> {
  claim every scans: List<Scan> {
    if ledger.sums_up(manifest, scans) { are_the_counts(result, serials, manifest, scans) }
  }

  var counts = Map<Group, Int>()
  for at, serial in serials {
    invariant every scans: List<Scan> {
      if ledger.sums_up(manifest, scans) { are_the_counts(counts, serials[..at], manifest, scans) }
    }

    counts.get_or_insert(group_of(serial, manifest, ledger), 0) += 1
  }

  counts
}

// By product and then by lot, with a product's `no lot` last.
spec fn Group.goes_before(self, other: Group) -> Bool {
  if @product != other.product { return @product < other.product }
  earlier = @lot else return false
  later = other.lot else return true
  earlier < later
}

fn in_order(take groups: List<Group>) -> List<Group> {
  claim every group: Group { result.has(group) == (old groups).has(group) }
  claim result.strictly_sorted((one, other) => one.goes_before(other))

  groups.sort_by(
    group => (group.product[..], group.lot is none, group.lot.map(lot => lot[..]) else "")
  )
  groups.dedup()
  prove groups.sorted((one, other) => one.goes_before(other))
  groups
}

spec fn Total.group(self) -> Group { Group { product: @product, lot: @lot } }

spec fn Total.is_right(self, packs: PackLists, manifest: Manifest, scans: [Scan]) -> Bool {
  @confirmed == @group().count_in(packs.confirmed, manifest, scans)
    and @inferred == @group().count_in(packs.inferred, manifest, scans)
    and @missing == @group().count_in(packs.missing, manifest, scans)
    and @unexpected == @group().count_in(packs.unexpected, manifest, scans)
}

spec fn Group.has_a_pack(self, packs: PackLists, manifest: Manifest, scans: [Scan]) -> Bool {
  @count_in(packs.confirmed, manifest, scans) > 0
    or @count_in(packs.inferred, manifest, scans) > 0
    or @count_in(packs.missing, manifest, scans) > 0
    or @count_in(packs.unexpected, manifest, scans) > 0
}

pub spec fn are_the_totals(
  list: [Total],
  packs: PackLists,
  manifest: Manifest,
  scans: [Scan],
) -> Bool {
  (every group: Group {
    list.any(total => total.group() == group) == group.has_a_pack(packs, manifest, scans)
  })
    and (every total in list { total.is_right(packs, manifest, scans) })
    and list.strictly_sorted((one, other) => one.group().goes_before(other.group()))
}

// Each column adds up to the number of packs with its status.
pub spec fn count_each_pack_once(list: [Total], packs: PackLists) -> Bool {
  list.sum(total => total.confirmed) == packs.confirmed.size
    and list.sum(total => total.inferred) == packs.inferred.size
    and list.sum(total => total.missing) == packs.missing.size
    and list.sum(total => total.unexpected) == packs.unexpected.size
}

// Only the claims read `scans`.
pub fn add_up(packs: PackLists, manifest: Manifest, scans: [Scan], ledger: Ledger) -> List<Total> {
  proved require ledger.sums_up(manifest, scans)
  claim are_the_totals(result, packs, manifest, scans)
  claim count_each_pack_once(result, packs) by { columns_add_up(result, packs, manifest, scans) }

  confirmed = count_by_group(packs.confirmed, manifest, ledger)
  inferred = count_by_group(packs.inferred, manifest, ledger)
  missing = count_by_group(packs.missing, manifest, ledger)
  unexpected = count_by_group(packs.unexpected, manifest, ledger)
  groups = in_order(confirmed.keys() + inferred.keys() + missing.keys() + unexpected.keys())
  groups.map(group => Total {
    product: group.product,
    lot: group.lot,
    confirmed: confirmed.get(group) else 0,
    inferred: inferred.get(group) else 0,
    missing: missing.get(group) else 0,
    unexpected: unexpected.get(group) else 0,
  })
}
