// Lemmas that compare a use's chain under two lists of certificates.
part of chain

// Only the certificates that cover a use, and their order, decide which one is in force.
pub proof fn same_in_force(was: [Certificate], now: [Certificate], use: Use) {
  require was.filter(it => it.covers(use)) == now.filter(it => it.covers(use))

  claim in_force(was, use) == in_force(now, use)

  picks_among_covering(was, use)
  picks_among_covering(now, use)  // Both pick from the same list.
}

proof fn picks_among_covering(certificates: [Certificate], use: Use) {
  claim in_force(certificates, use) == newest(certificates.filter(it => it.covers(use)))

  if not certificates.is_empty() {
    picks_among_covering(certificates[..certificates.size - 1], use)
  }
}

spec fn newest(certificates: [Certificate]) -> Certificate? {
  last = try certificates.last()
  best = newest(certificates[..certificates.size - 1]) else return last
  if best.checked_on > last.checked_on { best } else { last }
}

// A chain keeps its hops if each of its uses keeps its certificate.
pub proof fn same_hops(was: [Certificate], now: [Certificate], start: Use) {
  require trace_up(was, start) returns _, trace_up(now, start) returns _
  require every hop in trace_up(was, start).hops {
    in_force(was, hop.use) == in_force(now, hop.use)
  }

  require if trace_up(was, start).gap is some(gap) {
    in_force(was, gap.use) == in_force(now, gap.use)
  }

  claim trace_up(was, start).hops == trace_up(now, start).hops

  (one, other) = (trace_up(was, start).hops, trace_up(now, start).hops)
  prove every i in 0..min(one.size, other.size) { one[i] == other[i] }
  prove one.size <= other.size
  prove other.size <= one.size
}

proof fn later_checks_cover_nothing(certificates: [Certificate], start: Use, use: Use) {
  require use.day <= start.day

  claim certificates.filter(it => it.covers(use))
    == certificates.filter(it => it.checked_on <= start.day).filter(it => it.covers(use))

  if not certificates.is_empty() {
    later_checks_cover_nothing(certificates[..certificates.size - 1], start, use)
  }
}

// Tracing never looks at the box for being out of tolerance.
pub proof fn alike_chains(was: [Certificate], now: [Certificate], start: Use) {
  require are_alike(was, now), was.all_distinct(it => it.id), now.all_distinct(it => it.id)
  require trace_up(was, start) returns _, trace_up(now, start) returns _

  claim run_alike(trace_up(was, start), trace_up(now, start))

  (one, other) = (trace_up(was, start).hops, trace_up(now, start).hops)
  count = min(one.size, other.size)
  hops_alike(was, now, start, one, other, count)

  // If one chain comes back on itself here, so does the other.
  prove every a in was {
    every b in was {
      if is_alike(a, b) { a == b }
    }
  }

  prove every i in 0..count {
    every use: Use {
      (in_force(was, use) == one[i].certificate) == (in_force(now, use) == other[i].certificate)
    }
  }

  // So neither chain goes on past the other's end.
  prove one.size <= other.size
  prove other.size <= one.size
}

proof fn hops_alike(
  was: [Certificate],
  now: [Certificate],
  start: Use,
  one: [Hop],
  other: [Hop],
  count: Int,
) {
  require 0 <= count <= min(one.size, other.size)
  require every use: Use { both_alike(in_force(was, use), in_force(now, use)) }
  require every i, hop in one {
    use_after(start, one, i) == hop.use and in_force(was, hop.use) == hop.certificate
  }

  require every i, hop in other {
    use_after(start, other, i) == hop.use and in_force(now, hop.use) == hop.certificate
  }

  claim every i in 0..count {
    one[i].use == other[i].use and is_alike(one[i].certificate, other[i].certificate)
  }

  claim use_after(start, one, count) == use_after(start, other, count)

  if count > 0 { hops_alike(was, now, start, one, other, count - 1) }
}

spec fn both_alike(one: Certificate?, other: Certificate?) -> Bool {
  if one is some(a) and other is some(b) { is_alike(a, b) } else { one == other }
}
