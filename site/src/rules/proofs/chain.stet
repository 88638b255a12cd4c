// Lemmas that compare a use's chain under two lists of certificates.
part of chain

// Only the certificates that cover a use, and their order, decide which one is in force.
pub proof fn same_in_force(was: [Certificate], now: [Certificate], use: Use) {
  require was.filter(it => it.covers(use)) == now.filter(it => it.covers(use))

  claim in_force(was, use) == in_force(now, use)

  picks_among_covering(was, use)
  picks_among_covering(now, use)  // Both pick from the same list.
}

proof fn picks_among_covering(certificates: [Certificate], use: Use) {
  claim in_force(certificates, use) == newest(certificates.filter(it => it.covers(use)))

  if not certificates.is_empty() {
    picks_among_covering(certificates[..certificates.size - 1], use)
  }
}

spec fn newest(certificates: [Certificate]) -> Certificate? {
  last = try certificates.last()
  best = newest(certificates[..certificates.size - 1]) else return last
  if best.checked_on > last.checked_on { best } else { last }
}

// A chain keeps its hops if each of its uses keeps its certificate.
pub proof fn same_hops(was: [Certificate], now: [Certificate], start: Use) {
  require trace_up(was, start) returns _, trace_up(now, start) returns _
  require every hop in trace_up(was, start).hops {
    in_force(was, hop.use) == in_force(now, hop.use)
  }

  require if trace_up(was, start).gap is some(gap) {
    in_force(was, gap.use) == in_force(now, gap.use)
  }

  claim trace_up(was, start).hops == trace_up(now, start).hops

  (one, other) = (trace_up(was, start).hops, trace_up(now, start).hops)
  prove every i in 0..min(one.size, other.size) { one[i] == other[i] }
  prove one.size <= other.size
  prove other.size <= one.size
}

proof fn later_checks_cover_nothing(certificates: [Certificate], start: Use, use: Use) {
  require use.day <= start.day

  claim certificates.filter(it => it.covers(use))
    == certificates.filter(it => it.checked_on <= start.day).filter(it => it.covers(use))

  if not certificates.is_empty() {
    later_checks_cover_nothing(certificates[..certificates.size - 1], start, use)
  }
}
