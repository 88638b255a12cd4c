// Lemmas for the loop in `spells_of`, and for comparing its answers on two lists of certificates.
part of doubt

// With fewer good checks, no chain comes out of doubt. So a check that's dropped stays dropped.
proof fn doubt_only_grows(
  good: [Certificate],
  spells: [Spell],
  fewer: [Certificate],
  wider: [Spell],
) {
  require every check in fewer { good.has(check) }
  require spells.size == wider.size
  require every i, spell in spells {
    spell.finding == wider[i].finding
      and is_bounded_by(spell, good)
      and is_bounded_by(wider[i], fewer)
  }

  claim every chain: Chain {
    if spells.any(spell => spell.taints(chain)) { wider.any(spell => spell.taints(chain)) }
  }

  // Each spell still covers every use that it did.
  prove every i, spell in spells {
    every use: Use {
      if spell.covers(use) { wider[i].covers(use) }
    }
  }
}

// While all the checks that stand together are kept, none of them can be the first to be dropped.
proof fn none_falls_first(
  believed: [Certificate],
  certificates: [Certificate],
  findings: [Finding],
  good: [Certificate],
  spells: [Spell],
) {
  require stand_together(believed, certificates, findings)
  require every spell in spells { findings.has(spell.finding) and is_bounded_by(spell, good) }
  require every check in believed {
    if findings.any(finding => finding.instrument == check.instrument) { good.has(check) }
  }

  claim every check in believed {
    is_good(check, certificates, spells) returns _ and is_good(check, certificates, spells)
  }

  prove every chain: Chain {
    if is_clear(chain, believed, findings) {
      every spell in spells {
        every hop in chain.hops { not spell.doubts(hop) }
      }
    }
  }
}

// Ticking a box changes a certificate as well as adding a finding, so this compares two lists.
pub proof fn alike_checks_keep_doubt(
  was: [Certificate],
  now: [Certificate],
  findings: [Finding],
  more: [Finding],
) {
  require are_alike(was, now), was.all_distinct(it => it.id), now.all_distinct(it => it.id)
  require every finding in findings { more.has(finding) }
  require every use: Use { trace_up(was, use) returns _ }
  require spells_of(was, findings) returns _, spells_of(now, more) returns _

  claim every spell in spells_of(was, findings) {
    any wider in spells_of(now, more) {
      wider.finding == spell.finding and every use: Use {
        if spell.covers(use) { wider.covers(use) }
      }
    }
  }

  prove every believed: List<Certificate> {
    if stand_together(believed, now, more) {
      stand_together(counterparts(believed, was), was, findings)
    }
  } by {
    counterparts_stand_together(believed, was, now, findings, more)
  }

  prove every finding in findings {
    every use: Use {
      if is_doubted(use, finding, was, findings) { is_doubted(use, finding, now, more) }
    }
  }
}

spec fn counterparts(believed: [Certificate], was: [Certificate]) -> [Certificate] {
  was.filter(it => believed.any(check => is_alike(it, check)))
}

proof fn counterparts_stand_together(
  believed: [Certificate],
  was: [Certificate],
  now: [Certificate],
  findings: [Finding],
  more: [Finding],
) {
  require are_alike(was, now), was.all_distinct(it => it.id), now.all_distinct(it => it.id)
  require every finding in findings { more.has(finding) }
  require every use: Use { trace_up(was, use) returns _ }
  require stand_together(believed, now, more)

  claim stand_together(counterparts(believed, was), was, findings)
  claim every check in believed { counterparts(believed, was).any(it => is_alike(it, check)) }

  prove every check in believed { counterparts(believed, was).any(it => is_alike(it, check)) }
  prove every use: Use {
    if trace_up(now, use) returns _ { run_alike(trace_up(was, use), trace_up(now, use)) }
  } by {
    alike_chains(was, now, use)
  }

  prove every use: Use {
    if trace_up(now, use) returns _ and is_clear(trace_up(now, use), believed, more) {
      is_clear(trace_up(was, use), counterparts(believed, was), findings)
    }
  } by {
    alike_is_clear(
      trace_up(was, use),
      trace_up(now, use),
      counterparts(believed, was),
      believed,
      findings,
      more,
    )
  }

  prove every use: Use {
    if trace_up(now, use) returns _ {
      every hop in trace_up(was, use).hops { trace_up(now, use).hops.any(it => it.use == hop.use) }
    }
  }
}

proof fn alike_is_clear(
  one: Chain,
  other: Chain,
  kept: [Certificate],
  believed: [Certificate],
  findings: [Finding],
  more: [Finding],
) {
  require run_alike(one, other), is_clear(other, believed, more)
  require every finding in findings { more.has(finding) }
  require every check in believed { kept.any(it => is_alike(it, check)) }

  claim is_clear(one, kept, findings)
}
