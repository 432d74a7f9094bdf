// Finds the serial numbers that were scanned in more than one place.
part copies_proofs

import ./codes { Code, ascending, is_ascending }
import ./manifests { Manifest }
import ./rules
import ./scans { Scan }
import ./surprises { Surprise, are_the_surprises }

// A serial number that was scanned in more than one place, so it may be on a falsified pack.
pub data PossibleCopy { serial: Code, loose: Bool, found_in: List<Code> }

// Each surprise was really scanned, and each possible copy has one.
spec fn show_each_copy(surprises: [Surprise], scans: [Scan]) -> Bool {
  (every surprise in surprises { rules.was_found(scans, surprise.serial, surprise.found_in) })
    and every serial: Code {
      if rules.is_possible_copy(scans, serial) {
        surprises.any(surprise => surprise.serial == serial)
      }
    }
}

// Of two places, one must be a surprise. So the usual pack, which has none, needn't be tracked.
fn serials_in_two_places(scans: [Scan], surprises: [Surprise]) -> Set<Code> {
  proved require show_each_copy(surprises, scans)
  claim every serial: Code { result.has(serial) == rules.is_possible_copy(scans, serial) }

  one_place = Map.of(surprises, surprise => (surprise.serial[..], surprise.found_in))
  prove every surprise in surprises { one_place.has(surprise.serial) }
  prove every serial: Code {
    if one_place.get(serial) is some(place) { rules.was_found(scans, serial, place) }
  }

  var serials = Set<Code>()
  for at, scan in scans {
    invariant every serial in serials { rules.is_possible_copy(scans, serial) }
    invariant every done in scans[..at] {
      if done is :pack(pack, found_in) and one_place.get(pack.name) is some(place) {
        place == found_in?.name or serials.has(pack.name)
      }
    }

    :pack(pack, found_in) = scan else continue
    if one_place.get(pack.name) is some(place) and place != found_in?.name {
      serials.add(pack.name)
    }
  }

  serials
}

data Places { loose: Bool = false, labels: Set<Code> = Set() }

fn Places.to_copy(self, serial: Code) -> PossibleCopy {
  claim result.serial == serial and result.loose == @loose and is_ascending(result.found_in)
  claim every label: Code { result.found_in.has(label) == @labels.has(label) }

  PossibleCopy { serial, loose: @loose, found_in: ascending(@labels.keys()) }
}

// It has each place where its serial number was scanned, and no other.
spec fn PossibleCopy.has_its_places(self, scans: [Scan]) -> Bool {
  @loose == rules.was_found(scans, @serial, none)
    and (every label: Code {
      @found_in.has(label) == rules.was_found(scans, @serial, label)
    })
    and is_ascending(@found_in)
}

pub spec fn are_the_copies(list: [PossibleCopy], scans: [Scan]) -> Bool {
  (every serial: Code {
    list.any(found => found.serial == serial) == rules.is_possible_copy(scans, serial)
  })
    and (every found in list { found.has_its_places(scans) })
    and list.strictly_sorted((one, other) => one.serial < other.serial)
}

// Only the proof reads `manifest`.
pub fn find(manifest: Manifest, scans: [Scan], surprises: [Surprise]) -> List<PossibleCopy> {
  proved require are_the_surprises(surprises, manifest, scans)
  claim are_the_copies(result, scans)

  proof each_copy_is_a_surprise(surprises, manifest, scans)
  serials = serials_in_two_places(scans, surprises)
  var places = Map<Code, Places>()
  for at, scan in scans {
    invariant every serial: Code {
      places.has(serial) == (serials.has(serial) and rules.was_scanned(scans[..at], serial))
    }

    invariant every serial, found in places {
      found.loose == rules.was_found(scans[..at], serial, none) and every label: Code {
        found.labels.has(label) == rules.was_found(scans[..at], serial, label)
      }
    }

    :pack(pack, found_in) = scan else continue
    if not serials.has(pack.name) { continue }
    edit found = places.get_or_insert(pack.name, Places {})
    if found_in is some(label) { found.labels.add(label.name) } else { found.loose = true }
  }

  ascending(places.keys()).map(serial => places[serial].to_copy(serial))
}
