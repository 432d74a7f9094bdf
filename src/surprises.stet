// Finds the packs that turned up where the manifest doesn't have them.
part surprises_proofs

import ./codes { Code }
import ./manifests { Manifest }
import ./rules
import ./scans { Scan }
import ./trust

// A place where a pack was found although it wasn't declared there.
pub data Surprise { serial: Code, declared_in: Code?, found_in: Code? }

// A scan found the pack there, and the manifest has it somewhere else or nowhere.
spec fn Surprise.is_due(self, manifest: Manifest, scans: [Scan]) -> Bool {
  rules.was_found(scans, @serial, @found_in)
    and @declared_in == manifest.case_of.get(@serial)
    and (@declared_in is none or @declared_in != @found_in)
}

// By serial number and then by place, with a loose pack first.
spec fn Surprise.goes_before(self, other: Surprise) -> Bool {
  if @serial != other.serial { return @serial < other.serial }
  later = other.found_in else return false
  earlier = @found_in else return true
  earlier < later
}

pub spec fn are_the_surprises(list: [Surprise], manifest: Manifest, scans: [Scan]) -> Bool {
  (every surprise: Surprise { list.has(surprise) == surprise.is_due(manifest, scans) })
    and list.strictly_sorted((one, other) => one.goes_before(other))
}

pub fn find(manifest: Manifest, scans: [Scan]) -> List<Surprise> {
  claim are_the_surprises(result, manifest, scans)

  var surprises = List<Surprise>()
  for at, scan in scans {
    invariant every surprise: Surprise {
      surprises.has(surprise) == surprise.is_due(manifest, scans[..at])
    }

    :pack(pack, found_in) = scan else continue
    declared_in = manifest.case_of.get(pack.name)
    if declared_in is none or trust.strayed_from(manifest, pack.name, found_in) is not none {
      surprises.push(Surprise { serial: pack.name, declared_in, found_in: found_in?.name })
    }
  }

  surprises.sort_by(
    surprise => (surprise.serial[..], surprise.found_in.map(label => label[..]) else "")
  )
  prove surprises.sorted((one, other) => one.goes_before(other))
  surprises.dedup()
  prove every one in surprises { one.declared_in == manifest.case_of.get(one.serial) }
  prove every at in 1..surprises.size { surprises[at - 1].goes_before(surprises[at]) }
  surprises
}
