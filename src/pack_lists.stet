// Lists the packs of each status.
import ./codes { Code, ascending, is_ascending }
import ./manifests { Manifest }
import ./rules
import ./scans { Scan }
import ./trust { Status, Verdict }

// Declared packs keep the supplier's order, and unexpected ones go by their codes.
pub data PackLists {
  confirmed: List<Code>,
  inferred: List<Code>,
  missing: List<Code>,
  unexpected: List<Code>,
}

pub spec fn times_in(list: [Code], code: Code) -> Int { list.count(item => item == code) }

fn packs_with(verdict: Verdict, status: Status, serials: [Code]) -> List<Code> {
  proved require serials.all_distinct(serial => serial)
  claim result == serials.filter(serial => verdict.packs.get(serial) == status)
  claim result.all_distinct(serial => serial)
  claim every serial: Code {
    times_in(result, serial)
      == if serials.has(serial) and verdict.packs.get(serial) == status { 1 } else { 0 }
  }

  serials.filter(serial => verdict.packs[serial] == status)
}

// The list has each pack that's due this status once, and nothing else.
pub spec fn lists_exactly(list: [Code], status: Status, manifest: Manifest, scans: [Scan]) -> Bool {
  every serial: Code {
    times_in(list, serial)
      == if (manifest.case_of.has(serial) or rules.was_scanned(scans, serial))
          and trust.due_status(manifest, scans, serial) == status {
            1
          } else {
            0
          }
  }
}

pub spec fn declared_packs_due(status: Status, manifest: Manifest, scans: [Scan]) -> [Code] {
  manifest.case_of.keys().filter(serial => trust.due_status(manifest, scans, serial) == status)
}

// Only the claims read `scans`.
pub fn by_status(manifest: Manifest, scans: [Scan], verdict: Verdict) -> PackLists {
  proved require every serial: Code {
    verdict.packs.has(serial) == (manifest.case_of.has(serial) or rules.was_scanned(scans, serial))
  }

  proved require every serial, status in verdict.packs {
    status == trust.due_status(manifest, scans, serial)
  }

  claim lists_exactly(result.confirmed, :confirmed, manifest, scans)
  claim lists_exactly(result.inferred, :inferred, manifest, scans)
  claim lists_exactly(result.missing, :missing, manifest, scans)
  claim lists_exactly(result.unexpected, :unexpected, manifest, scans)
  claim result.confirmed == declared_packs_due(:confirmed, manifest, scans)
  claim result.inferred == declared_packs_due(:inferred, manifest, scans)
  claim result.missing == declared_packs_due(:missing, manifest, scans)
  claim is_ascending(result.unexpected)

  declared = manifest.case_of.keys()

  // Without this, the order of the packs needs a long search.
  prove every status: Status {
    declared.filter(serial => verdict.packs.get(serial) == status)
      == declared_packs_due(status, manifest, scans)
  } by {
    filter_same(
      declared,
      serial => verdict.packs.get(serial) == status,
      serial => trust.due_status(manifest, scans, serial) == status,
    )
  }

  PackLists {
    confirmed: packs_with(verdict, :confirmed, declared),
    inferred: packs_with(verdict, :inferred, declared),
    missing: packs_with(verdict, :missing, declared),
    unexpected: ascending(packs_with(verdict, :unexpected, verdict.packs.keys())),
  }
}
