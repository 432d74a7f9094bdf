// Decides which cases can still be trusted, and from that what became of each pack.
import ./codes { Code, Label }
import ./manifests { Manifest }
import ./rules
import ./scans { Scan, Seal }

// Where a declared case stands. The packs in a trusted case are inferred.
pub table Standing   | is_trusted: Bool {
  sealed             | true
  on_sealed_pallet   | true
  opened             | false
  lost_a_pack        | false
  on_doubtful_pallet | false
  not_seen           | false
}

pub type Status = confirmed | inferred | missing | unexpected

// What the scans show. These are sets, so a repeated or reordered scan can't change them.
data Evidence {
  scanned_packs: Set<Code> = Set(),
  sealed: Set<Code> = Set(),
  opened: Set<Code> = Set(),
  lost_a_pack: Set<Code> = Set(),  // cases and pallets
}

// Returns the case that the pack should have been in, if it was found anywhere else.
pub fn strayed_from(manifest: Manifest, serial: Code, found_in: Label?) -> Code? {
  home = try manifest.case_of.get(serial)
  if found_in?.name == home { none } else { home }
}

// A case can't have left one pallet for another unless both were opened.
fn Evidence.open_pallets_if_strayed(edit self, manifest: Manifest, case: Label, found_in: Label?) {
  pallet = found_in else return
  home = manifest.cases.get(case.name)?.pallet
  if home == pallet.name { return }
  @opened.add(pallet.name)
  if home is some(declared) { @opened.add(declared) }
}

fn Evidence.add(edit self, manifest: Manifest, scan: Scan) {
  match scan {
    :container(label, seal, found_in) => {
      match seal {
        :sealed => @sealed.add(label.name)
        :opened => @opened.add(label.name)
      }

      @open_pallets_if_strayed(manifest, label, found_in)
    }
    :pack(pack, found_in) => {
      @scanned_packs.add(pack.name)
      if found_in is some(label) { @opened.add(label.name) }
      if strayed_from(manifest, pack.name, found_in) is some(home) {
        @lost_a_pack.add(home)
        if manifest.cases[home].pallet is some(pallet) { @lost_a_pack.add(pallet) }
      }
    }
  }
}

spec fn Evidence.sums_up(self, manifest: Manifest, scans: [Scan]) -> Bool {
  every code: Code {
    @scanned_packs.has(code) == rules.was_scanned(scans, code)
      and @sealed.has(code) == rules.was_seen_sealed(scans, code)
      and @opened.has(code) == rules.was_opened(manifest, scans, code)
      and @lost_a_pack.has(code) == rules.has_lost_a_pack(manifest, scans, code)
  }
}

fn gather(manifest: Manifest, scans: [Scan]) -> Evidence {
  claim result.sums_up(manifest, scans)

  var evidence = Evidence {}
  for at, scan in scans {
    invariant evidence.sums_up(manifest, scans[..at])

    evidence.add(manifest, scan)
  }

  evidence
}

// What speaks against a container comes first, so that scanning its label can't restore trust.
fn Evidence.standing(self, label: Code, on_pallet: Code?) -> Standing {
  if @opened.has(label) { return :opened }
  if @lost_a_pack.has(label) { return :lost_a_pack }
  if @sealed.has(label) { return :sealed }
  pallet = on_pallet else return :not_seen
  if @opened.has(pallet) or @lost_a_pack.has(pallet) { return :on_doubtful_pallet }
  if @sealed.has(pallet) { :on_sealed_pallet } else { :not_seen }
}

fn Evidence.status(self, manifest: Manifest, serial: Code) -> Status {
  label = manifest.case_of.get(serial) else return :unexpected
  if @scanned_packs.has(serial) { return :confirmed }
  if @standing(label, manifest.cases[label].pallet).is_trusted { :inferred } else { :missing }
}

// The status that the rules give a pack that was declared or scanned.
pub spec fn due_status(manifest: Manifest, scans: [Scan], serial: Code) -> Status {
  label = manifest.case_of.get(serial) else return :unexpected
  if rules.was_scanned(scans, serial) { return :confirmed }
  if rules.is_trusted(manifest, scans, label) { :inferred } else { :missing }
}

pub spec fn due_standing(manifest: Manifest, scans: [Scan], label: Code) -> Standing {
  if rules.is_trusted(manifest, scans, label) {
    return if rules.was_seen_sealed(scans, label) { :sealed } else { :on_sealed_pallet }
  }

  if rules.was_opened(manifest, scans, label) { return :opened }
  if rules.has_lost_a_pack(manifest, scans, label) { return :lost_a_pack }
  if rules.is_on_doubtful_pallet(manifest, scans, label) { :on_doubtful_pallet } else { :not_seen }
}

pub data Verdict {
  cases: Map<Code, Standing>,
  packs: Map<Code, Status>,
  undeclared_unopened: List<Code>,  // labels that were scanned, but aren't in the manifest
  undeclared_opened: List<Code>,
}

pub fn reconcile(manifest: Manifest, scans: [Scan]) -> Verdict {
  // Every pack that was declared or scanned has one status, and nothing else has any.
  claim every serial: Code {
    result.packs.has(serial) == (manifest.case_of.has(serial) or rules.was_scanned(scans, serial))
  }

  claim every serial, status in result.packs { status == due_status(manifest, scans, serial) }

  claim every label: Code { result.cases.has(label) == manifest.cases.has(label) }
  claim every label, standing in result.cases { standing == due_standing(manifest, scans, label) }

  claim every label: Code {
    result.undeclared_unopened.has(label)
      == (rules.is_undeclared_label(manifest, scans, label)
        and not rules.was_opened(manifest, scans, label))
  }

  claim every label: Code {
    result.undeclared_opened.has(label)
      == (rules.is_undeclared_label(manifest, scans, label)
        and rules.was_opened(manifest, scans, label))
  }

  claim result.undeclared_unopened.all_distinct(label => label)
  claim result.undeclared_opened.all_distinct(label => label)

  evidence = gather(manifest, scans)

  var cases = Map<Code, Standing>()
  for label, case in manifest.cases { cases[label] = evidence.standing(label, case.pallet) }

  serials = manifest.case_of.keys() + evidence.scanned_packs.keys()

  // A pack that was both declared and scanned is here twice, and gets the same status both times.
  prove every code: Code {
    serials.has(code) == (manifest.case_of.has(code) or evidence.scanned_packs.has(code))
  }

  var packs = Map<Code, Status>()
  for at, serial in serials {
    // Without this, the proof needs a long search.
    invariant every code: Code { packs.has(code) == serials[..at].has(code) }

    packs[serial] = evidence.status(manifest, serial)
  }

  Verdict {
    cases,
    packs,
    undeclared_unopened: evidence.sealed.keys()
      .filter(label => manifest.kind_of(label) is none and not evidence.opened.has(label)),
    undeclared_opened: evidence.opened.keys().filter(label => manifest.kind_of(label) is none),
  }
}

// The harm: a pack is accepted unseen, although another from its case was in somebody's hand.
pub proof fn no_inference_beside_a_scanned_pack(
  manifest: Manifest,
  scans: [Scan],
  seen: Code,
  unseen: Code,
) {
  require manifest.case_of.has(seen), manifest.case_of.get(seen) == manifest.case_of.get(unseen)
  require rules.was_scanned(scans, seen)
  claim reconcile(manifest, scans).packs.get(unseen) != :inferred
}

// The harm: a pack is accepted on the label of a pallet that has lost a case, or gained one.
pub proof fn no_inference_from_a_stray_cases_pallets(
  manifest: Manifest,
  scans: [Scan],
  stray: Label,
  seal: Seal,
  found_on: Label,
  unseen: Code,
  case: Code,
  pallet: Code,
) {
  require scans.has(:container(stray, seal, found_on))
  require manifest.cases.get(stray.name)?.pallet != found_on.name
  require pallet == found_on.name or manifest.cases.get(stray.name)?.pallet == pallet
  require manifest.case_of.get(unseen) == case, manifest.cases.get(case)?.pallet == pallet
  claim if reconcile(manifest, scans).packs.get(unseen) == :inferred {
    scans.any(scan => scan is :container(seen, :sealed, _) and seen.name == case)
  }
}
