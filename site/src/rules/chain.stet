// Follows a use of an instrument up to a reference standard, as things stood that day.
import ./records { Certificate, Extension, InstrumentId, Use }

part proofs/chain

pub data Hop { use: Use, certificate: Certificate }

// Returns the certificate's extension, unless the use is within the certificate's own days.
pub fn Hop.needed_extension(self) -> Extension? {
  claim if @certificate.covers(@use) { (result is none) == @certificate.unextended().covers(@use) }

  claim if result is not none { result == @certificate.extension }

  if @use.day > @certificate.expires_on { @certificate.extension } else { none }
}

pub type Reason =
  | expired(Certificate)  // This is the one that ran out last.
  | missing               // The instrument hadn't been checked yet.
  | circular              // Instruments were checked against each other on the same day.

// The use at which a chain breaks.
pub data Gap { use: Use, reason: Reason }

// `hops` go upward. The last is a reference standard, unless there's a `gap` above it.
pub data Chain { hops: List<Hop>, gap: Gap? }

// Returns the latest certificate that was in force for this use. Of two from the same day, that's
// the one that was entered last.
pub fn in_force(certificates: [Certificate], use: Use) -> Certificate? {
  claim (result is none) == not certificates.any(it => it.covers(use))
  claim if result is some(found) {
    certificates.has(found) and found.covers(use) and is_latest(found, use, certificates)
  }

  claim result == certificates.last_where(it => it.covers(use) and is_latest(it, use, certificates))

  var latest: Certificate? = none
  for certificate in certificates {
    if not certificate.covers(use) { continue }
    if latest is some(best) and best.checked_on > certificate.checked_on { continue }
    latest = certificate
  }

  latest
}

spec fn is_latest(found: Certificate, use: Use, certificates: [Certificate]) -> Bool {
  every other in certificates {
    if other.covers(use) { other.checked_on <= found.checked_on }
  }
}

// This defines a chain, and searches all the certificates at every hop. Call it in claims, and in
// rules that only have a list of certificates, as `is_good` does. With an Audit at hand, call
// `Audit.chain`, which gives the same chain faster, through `Index.trace`.
pub fn trace_up(certificates: [Certificate], start: Use) -> Chain {
  claim terminates

  // Each hop uses the latest certificate that was in force, and never a later or an expired one.
  claim every hop in result.hops {
    certificates.has(hop.certificate)
      and hop.certificate.instrument == hop.use.instrument
      and hop.certificate.checked_on <= hop.use.day <= hop.certificate.last_day_as_of(hop.use.day)
      and is_latest(hop.certificate, hop.use, certificates)
  }

  // A tie goes to the one that was entered last, and no certificate is counted twice.
  claim every hop in result.hops { hop.certificate == in_force(certificates, hop.use) }
  claim result.hops.all_distinct(hop => hop.certificate)

  // No hop is skipped, and a chain that has no gap goes all the way to a standard.
  claim every i, hop in result.hops { use_after(start, result.hops, i) == hop.use }
  claim result.gap?.use == use_after(start, result.hops, result.hops.size)

  // It breaks only where nothing was in force, or where it has come back to one of its own hops.
  claim if result.gap is some(gap) {
    if gap.reason is :circular {
      result.hops.any(hop => in_force(certificates, gap.use) == hop.certificate)
    } else {
      not certificates.any(it => it.covers(gap.use))
    }
  }

  claim if result.gap is some(gap) { is_explained(gap, certificates) }
  claim if result.gap is some(gap) and gap.reason is not :circular {
    gap.reason == why_uncovered(certificates, gap.use)
  }

  // However long the chain is, nothing that was checked after the start can vouch for it.
  claim every hop in result.hops { hop.certificate.checked_on <= start.day }

  // Nor can an extension that was only granted afterwards, or one that had itself run out.
  claim every hop in result.hops {
    if hop.use.day > hop.certificate.expires_on {
      hop.certificate.extension is some(given)
        and given.granted_on <= hop.use.day <= given.through
        and given.granted_on <= start.day
    }
  }

  var hops = List<Hop>(), use = start
  loop {
    decreases certificates.count(it => not hops.any(hop => hop.certificate == it))

    // The date only ever shifts back, so a circle lies within one day.
    invariant every hop in hops { use.day <= hop.certificate.checked_on }
    invariant use_after(start, hops, hops.size) == use
    invariant every i, hop in hops { use_after(start, hops, i) == hop.use }

    certificate = in_force(certificates, use)
      else return Chain { hops, gap: Gap { use, reason: why_uncovered(certificates, use) } }

    if hops.any(hop => hop.certificate == certificate) {
      return Chain { hops, gap: Gap { use, reason: :circular } }
    }

    hops.push(Hop { use, certificate })
    use = certificate.use_above() else return Chain { hops, gap: none }
  }
}

// Entering, correcting or deleting later checks never changes the hops of an earlier use.
pub proof fn later_checks_change_nothing(was: [Certificate], now: [Certificate], start: Use) {
  require was.filter(it => it.checked_on <= start.day)
    == now.filter(it => it.checked_on <= start.day)

  claim trace_up(was, start).hops == trace_up(now, start).hops

  prove every use: Use {
    if use.day <= start.day { in_force(was, use) == in_force(now, use) }
  } by {
    later_checks_cover_nothing(was, start, use)
    later_checks_cover_nothing(now, start, use)
    same_in_force(was, now, use)
  }

  if trace_up(was, start) returns _ and trace_up(now, start) returns _ {
    same_hops(was, now, start)
  }
}

// Whether the two are the same certificate, apart from the box for being out of tolerance.
pub spec fn is_alike(one: Certificate, other: Certificate) -> Bool {
  Certificate { ..one, was_out_of_tolerance: other.was_out_of_tolerance } == other
}

pub spec fn are_alike(was: [Certificate], now: [Certificate]) -> Bool {
  was.size == now.size and every i, certificate in was { is_alike(certificate, now[i]) }
}

// Whether the chains have the same uses and certificates, apart from those boxes.
pub spec fn run_alike(one: Chain, other: Chain) -> Bool {
  one.gap?.use == other.gap?.use and one.hops.size == other.hops.size and every i, hop in one.hops {
    hop.use == other.hops[i].use and is_alike(hop.certificate, other.hops[i].certificate)
  }
}

// The use that needs a certificate once `count` hops have been made, or none at a standard.
spec fn use_after(start: Use, hops: [Hop], count: Int) -> Use? {
  below = hops.get(count - 1) else return start
  Use { instrument: try below.certificate.against, day: below.certificate.checked_on }
}

// A certificate is only called missing if the instrument had never been checked. Otherwise the one
// that's named is the instrument's own, and the last to have run out. A circle is made by checks of
// that very day.
spec fn is_explained(gap: Gap, certificates: [Certificate]) -> Bool {
  earlier =
    certificates.filter(it => it.instrument == gap.use.instrument and it.checked_on <= gap.use.day)
  match gap.reason {
    :missing => earlier.is_empty()
    :expired(named) => earlier.has(named) and every other in earlier {
      other.last_day_as_of(gap.use.day) <= named.last_day_as_of(gap.use.day) < gap.use.day
    }
    :circular => earlier.any(it => it.checked_on == gap.use.day)
  }
}

pub fn why_uncovered(certificates: [Certificate], use: Use) -> Reason {
  lapsed = certificates.filter(
    it => it.instrument == use.instrument and it.last_day_as_of(use.day) < use.day
  )
  :expired(lapsed.max_by(it => it.last_day_as_of(use.day)) else return :missing)
}

// Every use that the chain is known to rest on, going upward, including the one where it breaks.
pub fn Chain.uses(self) -> List<Use> {
  claim every use: Use {
    result.has(use) == (@hops.any(hop => hop.use == use) or @gap?.use == use)
  }

  claim result.size == @hops.size + Int(@gap is not none)
  claim every i, hop in @hops { result[i] == hop.use }

  var found = @hops.map(hop => hop.use)
  if @gap is some(gap) { found.push(gap.use) }
  found
}

pub fn Chain.passes_through(self, instrument: InstrumentId) -> Bool {
  @hops.any(hop => hop.use.instrument == instrument)
}
