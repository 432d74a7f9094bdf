// Checks each pack's lots and expiry dates, whether or not the pack was scanned.
import time { Date }
import ./barcodes { Batch }
import ./codes { Code }
import ./manifests { Manifest }
import ./scans { Scan }

// A pack with two different lots or dates, which may be falsified.
pub data Mismatch { serial: Code, lots: List<Text>, dates: List<Date> }

// `date` is the pack's earliest.
pub data ShortDated { serial: Code, declared_in: Code?, date: Date? }

// All that the manifest and the scans give for one pack. Repeats are kept, since searching for them
// would be slow for a pack with many lots.
pub type Given { lots: List<Text> = [], dates: List<Date> = [] }

fn Given.add(edit self, batch: Batch) {
  if batch.lot is some(lot) { @lots.push(lot) }
  if batch.expiry is some(date) { @dates.push(date) }
}

// Has an entry for each pack that was declared or scanned.
pub fn gather(manifest: Manifest, scans: [Scan]) -> Map<Code, Given> {
  var packs = Map<Code, Given>()
  for serial, _ in manifest.case_of {
    var given = Given {}
    if manifest.batch_of.get(serial) is some(batch) { given.add(batch) }
    packs[serial] = given
  }

  for scan in scans {
    :pack(serial, _, batch) = scan else continue
    packs.get_or_insert(serial, Given {}).add(batch)
  }

  packs
}

fn Given.disagrees(self) -> Bool {
  @lots.any(lot => lot != @lots[0]) or @dates.any(date => date != @dates[0])
}

fn Given.to_mismatch(self, serial: Code) -> Mismatch {
  var lots = @lots.sorted(), dates = @dates.sorted()
  lots.dedup()
  dates.dedup()
  Mismatch { serial, lots, dates }
}

fn serials_where(packs: Map<Code, Given>, wanted: fn(Given) -> Bool) -> List<Code> {
  var serials = List<Code>()
  for serial, given in packs {
    if wanted(given) { serials.push(serial) }
  }

  serials.sort()
  serials
}

pub fn find_mismatches(packs: Map<Code, Given>) -> List<Mismatch> {
  serials_where(packs, given => given.disagrees()).map(serial => packs[serial].to_mismatch(serial))
}

fn Given.is_short_dated(self, good_until: Date) -> Bool {
  @dates.is_empty() or @dates.any(date => date < good_until)
}

// Without a day to reach, no pack is short-dated.
pub fn find_short_dated(
  packs: Map<Code, Given>,
  manifest: Manifest,
  good_until: Date?,
) -> List<ShortDated> {
  day = good_until else return []
  serials_where(packs, given => given.is_short_dated(day)).map(serial => ShortDated {
    serial,
    declared_in: manifest.case_of.get(serial),
    date: packs[serial].dates.min(),
  })
}
