// Decides which cases can still be trusted, and from that what became of each pack.
import ./codes { Code }
import ./manifests { Manifest }
import ./scans { Scan }

// Where a declared case stands. The packs in a trusted case are inferred.
pub table Standing   | is_trusted: Bool {
  sealed             | true
  on_sealed_pallet   | true
  opened             | false
  lost_a_pack        | false
  on_doubtful_pallet | false
  not_seen           | false
}

pub type Status = confirmed | inferred | missing | unexpected

// What the scans show. These are sets, so a repeated or reordered scan can't change them.
data Evidence {
  scanned_packs: Set<Code> = Set(),
  sealed: Set<Code> = Set(),
  opened: Set<Code> = Set(),
  lost_a_pack: Set<Code> = Set(),  // cases and pallets
}

// Returns the case that the pack should have been in, if it was found anywhere else.
pub fn strayed_from(manifest: Manifest, serial: Code, found_in: Code?) -> Code? {
  home = try manifest.case_of.get(serial)
  if found_in == home { none } else { home }
}

fn Evidence.add(edit self, manifest: Manifest, scan: Scan) {
  match scan {
    :sealed(label) => @sealed.add(label)
    :opened(label) => @opened.add(label)
    :pack(serial, found_in) => {
      @scanned_packs.add(serial)
      if found_in is some(label) { @opened.add(label) }
      if strayed_from(manifest, serial, found_in) is some(home) {
        @lost_a_pack.add(home)
        if manifest.cases[home].pallet is some(pallet) { @lost_a_pack.add(pallet) }
      }
    }
  }
}

fn gather(manifest: Manifest, scans: [Scan]) -> Evidence {
  var evidence = Evidence {}
  for scan in scans { evidence.add(manifest, scan) }
  evidence
}

// What speaks against a container comes first, so that scanning its label can't restore trust.
fn Evidence.standing(self, label: Code, on_pallet: Code?) -> Standing {
  if @opened.has(label) { return :opened }
  if @lost_a_pack.has(label) { return :lost_a_pack }
  if @sealed.has(label) { return :sealed }
  pallet = on_pallet else return :not_seen
  if @opened.has(pallet) or @lost_a_pack.has(pallet) { return :on_doubtful_pallet }
  if @sealed.has(pallet) { :on_sealed_pallet } else { :not_seen }
}

table declared_status(was_scanned: Bool, is_case_trusted: Bool) -> Status {
  true  | _     => :confirmed
  false | true  => :inferred
  false | false => :missing
}

pub data Verdict { cases: Map<Code, Standing>, packs: Map<Code, Status> }

pub fn reconcile(manifest: Manifest, scans: [Scan]) -> Verdict {
  evidence = gather(manifest, scans)

  var cases = Map<Code, Standing>()
  for label, case in manifest.cases { cases[label] = evidence.standing(label, case.pallet) }

  var packs = Map<Code, Status>()
  for serial, label in manifest.case_of {
    packs[serial] = declared_status(evidence.scanned_packs.has(serial), cases[label].is_trusted)
  }

  for serial in evidence.scanned_packs {
    if not manifest.case_of.has(serial) { packs[serial] = :unexpected }
  }

  Verdict { cases, packs }
}
