// Works out what a finding of drift puts in doubt.
import ./chain { Chain, Hop, alike_chains, are_alike, is_alike, run_alike, trace_up }
import ./records { Certificate, Finding, Use }

part proofs/doubt

// The days on which a drifted instrument can't be trusted. With no `last_good` check they go back
// for ever, and with no check to be `cleared_by` they haven't ended.
pub data Spell { finding: Finding, last_good: Certificate?, cleared_by: Certificate? }

// Dates have no time of day, so the days of the last good check and of the finding both count.
pub fn Spell.covers(self, use: Use) -> Bool {
  if use.instrument != @finding.instrument { return false }
  if @last_good is some(check) and use.day < check.checked_on { return false }
  use.day <= @finding.found_on or not (@cleared_by is some(check) and check.checked_on <= use.day)
}

// After a finding, a certificate from before its day vouches for nothing, even once the spell's own
// days are over.
pub fn Spell.outdates(self, hop: Hop) -> Bool {
  hop.use.instrument == @finding.instrument
    and hop.certificate.checked_on < @finding.found_on <= hop.use.day
}

pub fn Spell.doubts(self, hop: Hop) -> Bool {
  claim result == (@covers(hop.use) or straddles(hop, @finding))

  @covers(hop.use) or @outdates(hop)
}

// A chain is in doubt if any use along it is, including the one at which it breaks.
pub fn Spell.taints(self, chain: Chain) -> Bool {
  chain.hops.any(hop => @doubts(hop)) or (chain.gap is some(gap) and @covers(gap.use))
}

// Returns the position, among the chain's uses, of the lowest one that this puts in doubt.
pub fn Spell.lowest_doubt(self, chain: Chain) -> Size? {
  claim (result is not none) == @taints(chain)

  if not @taints(chain) { return none }
  chain.hops.find_where(hop => @doubts(hop)) else chain.hops.size
}

// Returns a spell for each finding, which runs from one good check to the next.
//
// A spell can spoil the check that another begins at. That one then reaches further back, and may
// spoil more, so this goes round until no more checks are lost.
pub fn spells_of(certificates: [Certificate], findings: [Finding]) -> List<Spell> {
  claim terminates
  claim result.map(spell => spell.finding) == findings

  // No use of a drifted instrument is outside the spell's days, unless a good check lies between it
  // and the finding.
  claim every spell in result {
    every use: Use {
      if use.instrument == spell.finding.instrument and not spell.covers(use) {
        any check in certificates {
          separates(check, use, spell.finding) and is_good(check, certificates, result)
        }
      }
    }
  }

  // A use that does have such a check is outside the spell's days.
  claim every spell in result {
    every check in certificates {
      if is_good(check, certificates, result) returns true {
        every use: Use {
          not (separates(check, use, spell.finding) and spell.covers(use))
        }
      }
    }
  }

  // Whatever the checks say, an instrument isn't trusted on the day that it's found to have
  // drifted.
  claim every spell in result {
    spell.covers(Use { instrument: spell.finding.instrument, day: spell.finding.found_on })
  }

  // The two checks that the page names are good ones of that instrument, and the nearest to the
  // finding on each side.
  claim every spell in result {
    if spell.last_good is some(check) {
      certificates.has(check)
        and is_before(check, spell.finding)
        and is_good(check, certificates, result)
    }
  }

  claim every spell in result {
    if spell.cleared_by is some(check) {
      certificates.has(check)
        and is_after(check, spell.finding)
        and is_good(check, certificates, result)
    }
  }

  claim every spell in result {
    every check in certificates {
      if is_good(check, certificates, result) returns true { stops_at(spell, check) }
    }
  }

  // Two instruments' checks may each lean on a use of the other, which is clear of doubt only if
  // the other's check is good. The claims above hold whichever way that's settled, so this one
  // settles it: checks that would all be good if they were believed are good.
  claim every believed: List<Certificate> {
    if stand_together(believed, certificates, findings) {
      every check in believed { is_good(check, certificates, result) }
    }
  }

  // So there's just one answer, since the right side here depends on the records alone.
  claim every spell in result {
    every use: Use {
      spell.covers(use) == is_doubted(use, spell.finding, certificates, findings)
    }
  }

  candidates =
    certificates.filter(it => findings.any(finding => finding.instrument == it.instrument))
  var good = copy candidates
  var spells = findings.map(finding => spell_between(good, finding))
  loop {
    decreases good.size
    invariant spells.map(spell => spell.finding) == findings
    invariant every spell in spells { is_bounded_by(spell, good) }
    invariant every spell in spells { names_nearest(spell, good) }
    invariant every check in good { certificates.has(check) }
    invariant every check in candidates {
      if is_good(check, certificates, spells) returns true { good.has(check) }
    }

    invariant every believed: List<Certificate> {
      if stand_together(believed, certificates, findings) {
        every check in believed {
          if candidates.has(check) { good.has(check) }
        }
      }
    }

    prove every believed: List<Certificate> {
      if stand_together(believed, certificates, findings) {
        every check in believed {
          is_good(check, certificates, spells) returns _ and is_good(check, certificates, spells)
        }
      }
    } by {
      none_falls_first(believed, certificates, findings, good, spells)
    }

    still_good = good.filter(check => is_good(check, certificates, spells))
    if still_good.size == good.size {
      prove stand_together(good, certificates, findings)
      return spells
    }

    wider = findings.map(finding => spell_between(still_good, finding))
    proof doubt_only_grows(good, spells, still_good, wider)
    good = still_good
    spells = wider
  }
}

// Reporting a drift never takes anything out of doubt, and the order of the findings doesn't
// matter. `alike_checks_keep_doubt` doesn't cover this, since it assumes that the ids differ and
// that no use's tracing panics.
pub proof fn findings_only_add_doubt(
  certificates: [Certificate],
  findings: [Finding],
  more: [Finding],
  use: Use,
) {
  require every finding in findings { more.has(finding) }

  claim if spells_of(certificates, findings).any(spell => spell.covers(use)) {
    spells_of(certificates, more).any(spell => spell.covers(use))
  }

  prove every believed: List<Certificate> {
    if stand_together(believed, certificates, more) {
      stand_together(believed, certificates, findings)
    }
  }
}

spec fn is_bounded_by(spell: Spell, good: [Certificate]) -> Bool {
  every use: Use {
    spell.covers(use)
      == (use.instrument == spell.finding.instrument
        and not good.any(check => separates(check, use, spell.finding)))
  }
}

// A check is good if what it was made against traces to a standard, with nothing in doubt. That
// chain mustn't pass through the instrument being checked, whose drift it could have inherited.
pub fn is_good(check: Certificate, certificates: [Certificate], spells: [Spell]) -> Bool {
  claim if check.against is none { result }
  claim if check.against is some(better) {
    spec chain = trace_up(certificates, Use { instrument: better, day: check.checked_on })
    result
      == (chain.gap is none and every hop in chain.hops {
        hop.use.instrument != check.instrument and not spells.any(spell => spell.doubts(hop))
      })
  }

  above = trace_up(certificates, check.use_above() else return true)
  above.gap is none
    and not above.passes_through(check.instrument)
    and not spells.any(spell => spell.taints(above))
}

// A check on the day of the finding is taken to be the recalibration that followed it.
fn spell_between(good: [Certificate], finding: Finding) -> Spell {
  claim result.finding == finding and is_bounded_by(result, good) and names_nearest(result, good)

  own = good.filter(it => it.instrument == finding.instrument)
  Spell {
    finding,
    last_good: own.filter(it => it.checked_on < finding.found_on).max_by(it => it.checked_on),
    cleared_by: own.filter(it => it.checked_on >= finding.found_on).min_by(it => it.checked_on),
  }
}

// Whether the check lies between the use and the finding, on either side of it.
spec fn separates(check: Certificate, use: Use, finding: Finding) -> Bool {
  passed_later = use.day < check.checked_on < finding.found_on
  was_mended = finding.found_on <= check.checked_on <= use.day and finding.found_on < use.day
  check.instrument == finding.instrument and (passed_later or was_mended)
}

// Whether the finding came after the day of the hop's certificate, and by the day of its use.
spec fn straddles(hop: Hop, finding: Finding) -> Bool {
  finding.instrument == hop.use.instrument
    and finding.found_on > hop.certificate.checked_on
    and finding.found_on <= hop.use.day
}

spec fn is_before(check: Certificate, finding: Finding) -> Bool {
  check.instrument == finding.instrument and check.checked_on < finding.found_on
}

spec fn is_after(check: Certificate, finding: Finding) -> Bool {
  check.instrument == finding.instrument and check.checked_on >= finding.found_on
}

// Whether the spell names this check, or one that's at least as near to the finding.
spec fn stops_at(spell: Spell, check: Certificate) -> Bool {
  if is_before(check, spell.finding) {
    spell.last_good is some(named) and check.checked_on <= named.checked_on
  } else if is_after(check, spell.finding) {
    spell.cleared_by is some(named) and named.checked_on <= check.checked_on
  }
}

spec fn names_nearest(spell: Spell, good: [Certificate]) -> Bool {
  (if spell.last_good is some(check) { good.has(check) and is_before(check, spell.finding) })
    and (if spell.cleared_by is some(check) { good.has(check) and is_after(check, spell.finding) })
    and every check in good { stops_at(spell, check) }
}

// A use of the drifted instrument is within the spell's days, unless some checks stand together,
// and one of them lies between it and the finding.
spec fn is_doubted(
  use: Use,
  finding: Finding,
  certificates: [Certificate],
  findings: [Finding],
) -> Bool {
  use.instrument == finding.instrument and every believed: List<Certificate> {
    if stand_together(believed, certificates, findings) {
      not believed.any(check => separates(check, use, finding))
    }
  }
}

// Whether each of these checks would be good, if they were the only ones that could limit a drift.
spec fn stand_together(
  believed: [Certificate],
  certificates: [Certificate],
  findings: [Finding],
) -> Bool {
  every check in believed {
    certificates.has(check)
      and if check.against is some(better) {
        use = Use { instrument: better, day: check.checked_on }
        trace_up(certificates, use) returns _
          and is_clear(trace_up(certificates, use), believed, findings)
          and every hop in trace_up(certificates, use).hops {
            hop.use.instrument != check.instrument
          }
      }
  }
}

spec fn is_clear(chain: Chain, believed: [Certificate], findings: [Finding]) -> Bool {
  chain.gap is none and every hop in chain.hops {
    every finding in findings {
      if hop.use.instrument == finding.instrument {
        believed.any(check => separates(check, hop.use, finding)) and not straddles(hop, finding)
      }
    }
  }
}
