// Traces many uses through the same certificates, without searching them all at every hop.
import ./chain { Chain, Gap, Hop, in_force, same_in_force, trace_up, why_uncovered }
import ./records { Certificate, InstrumentId, Use }

part proofs/index

// `above` has what was in force for each use that a check made of a better instrument.
pub type Index { pub readonly certificates: List<Certificate>, above: Map<Use, Certificate> }
  claim every check in @certificates {
    if check.use_above() is some(use) { @above.get(use) == in_force(@certificates, use) }
  }

pub fn Index.new(take certificates: List<Certificate>) -> Index {
  claim result.certificates == certificates

  groups = by_instrument(certificates)
  var above = Map<Use, Certificate>()
  for at, check in certificates {
    invariant every use, found in above { found == in_force(certificates, use) }
    invariant every done in certificates[..at] {
      if done.use_above() is some(use) { above.get(use) == in_force(certificates, use) }
    }

    use = check.use_above() else continue
    own = groups.get(use.instrument) else []
    proof only_own_count(certificates, use)
    proof same_in_force(own, certificates, use)
    if in_force(own, use) is some(found) { above[use] = found }
  }

  Index { certificates, above }
}

fn by_instrument(certificates: [Certificate]) -> Map<InstrumentId, List<Certificate>> {
  claim every id: InstrumentId {
    (result.get(id) else []) == certificates.filter(it => it.instrument == id)
  }

  var groups = Map<InstrumentId, List<Certificate>>()
  for at, check in certificates {
    invariant every id: InstrumentId {
      (groups.get(id) else []) == certificates[..at].filter(it => it.instrument == id)
    }

    groups.get_or_insert(check.instrument, []).push(check)
  }

  groups
}

// The fast form of `trace_up`. Building an Index only pays off over many chains, so each Audit has
// one, and other code reaches this through `Audit.chain`. The two share no loop, so that a slip in
// this one breaks its claim.
pub fn Index.trace(self, start: Use) -> Chain {
  claim terminates
  claim result == trace_up(@certificates, start)

  // However long the chain is, only its first hop takes a search.
  claim in_force.calls.size <= 1

  var hops = List<Hop>(), use = start, found = in_force(@certificates, start)
  loop {
    decreases @certificates.count(it => not hops.any(hop => hop.certificate == it))
    invariant if trace_up(@certificates, start) returns whole { goes_on_to(whole, hops, use) }
    invariant found == in_force(@certificates, use)
    invariant every hop in hops { use.day <= hop.certificate.checked_on }

    certificate = found
      else return Chain { hops, gap: Gap { use, reason: why_uncovered(@certificates, use) } }

    // The date only ever shifts back, so a circle lies within one day.
    if certificate.checked_on == use.day and hops.any(hop => hop.certificate == certificate) {
      return Chain { hops, gap: Gap { use, reason: :circular } }
    }

    hops.push(Hop { use, certificate })
    use = certificate.use_above() else return Chain { hops, gap: none }
    found = @above.get(use)
  }
}

// Whether the chain begins with these hops, and `next` is the use that follows them.
spec fn goes_on_to(chain: Chain, hops: [Hop], next: Use) -> Bool {
  hops.size <= chain.hops.size
    and hops == chain.hops[..hops.size]
    and if hops.size < chain.hops.size {
      chain.hops[hops.size].use == next
    } else {
      chain.gap?.use == next
    }
}
