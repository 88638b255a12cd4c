// Lemmas for the loop in `spells_of`.
part of doubt

// With fewer good checks, no chain comes out of doubt. So a check that's dropped stays dropped.
proof fn doubt_only_grows(
  good: [Certificate],
  spells: [Spell],
  fewer: [Certificate],
  wider: [Spell],
) {
  require every check in fewer { good.has(check) }
  require spells.size == wider.size
  require every i, spell in spells {
    spell.finding == wider[i].finding
      and is_bounded_by(spell, good)
      and is_bounded_by(wider[i], fewer)
  }

  claim every chain: Chain {
    if spells.any(spell => spell.taints(chain)) { wider.any(spell => spell.taints(chain)) }
  }

  // Each spell still covers every use that it did.
  prove every i, spell in spells {
    every use: Use {
      if spell.covers(use) { wider[i].covers(use) }
    }
  }
}

// While all the checks that stand together are kept, none of them can be the first to be dropped.
proof fn none_falls_first(
  believed: [Certificate],
  certificates: [Certificate],
  findings: [Finding],
  good: [Certificate],
  spells: [Spell],
) {
  require stand_together(believed, certificates, findings)
  require every spell in spells { findings.has(spell.finding) and is_bounded_by(spell, good) }
  require every check in believed {
    if findings.any(finding => finding.instrument == check.instrument) { good.has(check) }
  }

  claim every check in believed {
    is_good(check, certificates, spells) returns _ and is_good(check, certificates, spells)
  }

  prove every chain: Chain {
    if is_clear(chain, believed, findings) {
      every spell in spells {
        every hop in chain.hops { not spell.doubts(hop) }
      }
    }
  }
}
