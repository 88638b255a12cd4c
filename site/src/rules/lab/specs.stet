// The words that a Lab's claims are written in. The page never runs any of these.
part of lab

spec fn Lab.holds(self, record: Record) -> Bool {
  match record {
    :instrument(it) => @instruments.has(it)
    :certificate(it) => @certificates.has(it)
    :reading(it) => @readings.has(it)
    :drift(it) => @drifts.has(it)
  }
}

spec fn is_same_entry(one: Record, other: Record) -> Bool {
  match (one, other) {
    (:instrument(a), :instrument(b)) => a.id == b.id
    (:certificate(a), :certificate(b)) => a.id == b.id
    (:reading(a), :reading(b)) => a.id == b.id
    (:drift(a), :drift(b)) => a.id == b.id
    else => false
  }
}

spec fn Lab.accepts(self, record: Record) -> Bool {
  match record {
    :instrument(it) => (@tagged(it.tag)?.id else it.id) == it.id
      and (@has_unchanged_tag(it) or every other in @instruments {
        other.id == it.id or likeness(other.tag) != likeness(it.tag)
      })
    :certificate(it) =>
      lists(@instruments, it.instrument) and lists(@instruments, it.against else it.instrument)
    :reading(it) => lists(@instruments, it.instrument)
    :drift(it) => lists(@instruments, it.instrument)
  }
}

// A correction takes the place of the entry that it corrects, and a new entry goes at the end.
spec fn with_entry<T: Exact>(entries: [T], new: T, is_corrected: fn(T) -> Bool) -> [T] {
  if not entries.any(is_corrected) { return entries + [new] }
  entries.map(it => if is_corrected(it) { new } else { it })
}

// Whether this has the records of `before`, unaltered and in their order, and then just the
// batch's.
pub spec fn Lab.extends(self, before: Lab, batch: Batch) -> Bool {
  @instruments == before.instruments + batch.instruments
    and @certificates == before.certificates + batch.certificates
    and @readings == before.readings + batch.readings
    and @drifts == before.drifts
}

// Whether two instruments' tags look alike only if both had those tags `before`. A Lab can't claim
// to have no twins at all, since older records may.
spec fn Lab.has_no_new_twin(self, before: Lab) -> Bool {
  every one in @instruments {
    every other in @instruments {
      if one.id != other.id and likeness(one.tag) == likeness(other.tag) {
        before.has_unchanged_tag(one) and before.has_unchanged_tag(other)
      }
    }
  }
}

spec fn spares_other_chains(was: [Certificate], now: [Certificate], changed: Certificate) -> Bool {
  every start: Use {
    if trace_up(was, start) returns before and trace_up(now, start) returns after {
      if has_no_part(changed, was, before) { before.hops == after.hops }
    }
  }
}

spec fn has_no_part(changed: Certificate, was: [Certificate], chain: Chain) -> Bool {
  not chain.hops.any(hop => touches(changed, was, hop.use))
    and not (chain.gap is some(gap) and touches(changed, was, gap.use))
}

// Whether the certificate covers the use, either as it is now or as it was.
spec fn touches(changed: Certificate, was: [Certificate], use: Use) -> Bool {
  changed.covers(use) or was.any(it => it.id == changed.id and it.covers(use))
}

// Saves an extension and then removes it, by the same two calls that the page makes.
fn extended_and_back(take lab: Lab, check: Certificate, extended: Certificate) -> Lab {
  lab.save(:certificate(extended), replacing: :certificate(check))
  lab.save(:certificate(extended.unextended()), replacing: :certificate(extended))
  lab
}
