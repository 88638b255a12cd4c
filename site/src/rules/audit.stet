// Puts the chain, the doubt and the uncertainty together, to say how far each reading can be
// trusted.
import time { Date, DayNumber }
import ./chain { Chain, Hop, alike_chains, in_force, run_alike, trace_up }
import ./doubt { Spell, alike_checks_keep_doubt, is_good, spells_of }
import ./index { Index }
import ./lab { Lab }
import ./records { Certificate, Reading, Use }
import ./uncertainty { Uncertainty, is_root, running_totals, square }

part proofs/audit

pub table Standing | label: Str {
  traceable        | "Traceable"
  in_doubt         | "In doubt"
  broken           | "Broken"
}

// A laboratory's records, with the spells of doubt that follow from them.
pub type Audit { pub readonly lab: Lab, pub readonly spells: List<Spell>, index: Index }
  claim @index.certificates == @lab.certificates
  // The spells are never out of date.
  claim @lab.findings() returns _
    and spells_of(@lab.certificates, @lab.findings()) returns _
    and @spells == spells_of(@lab.certificates, @lab.findings())

pub fn Audit.new(take lab: Lab) -> Audit {
  claim result.lab == lab and result.spells == spells_of(lab.certificates, lab.findings())

  Audit { spells: spells_of(lab.certificates, lab.findings()), index: Index(lab.certificates), lab }
}

pub fn Audit.chain(self, use: Use) -> Chain {
  // The views get their chains here, and the index changes none of them.
  claim result == trace_up(@lab.certificates, use)

  @index.trace(use)
}

// A chain that's both broken and in doubt counts as broken, which is worse.
pub fn Audit.standing(self, chain: Chain) -> Standing {
  claim (result == :broken) == (chain.gap is not none)
  claim (result == :traceable)
    == (chain.gap is none
      and every hop in chain.hops { not @spells.any(spell => spell.doubts(hop)) })

  // An engineer who sees Traceable looks no further, so this is what it must never hide.
  claim if result == :traceable {
    every hop in chain.hops { not fails_next_check(hop.use, @lab) }
  }

  claim if result == :traceable {
    every hop in chain.hops { not drifted_since_certified(hop, @lab) }
  }

  claim if result == :traceable {
    every hop in chain.hops { is_cleared_independently(hop.use, @lab) }
  }

  if chain.gap is not none { return :broken }
  if @spells.any(spell => spell.taints(chain)) { return :in_doubt }
  prove every hop in chain.hops {
    not fails_next_check(hop.use, @lab)
      and not drifted_since_certified(hop, @lab)
      and is_cleared_independently(hop.use, @lab)
  } by {
    clear_of_every_finding(self, hop)
  }

  :traceable
}

// Whether the instrument's next check found it out of tolerance. One on the day of the use may have
// come before it or after, so both that and the one that follows count.
spec fn fails_next_check(use: Use, lab: Lab) -> Bool {
  any check in lab.certificates {
    check.was_out_of_tolerance
      and check.instrument == use.instrument
      and use.day <= check.checked_on
      and not lab.certificates.any(
        it => it.instrument == use.instrument and use.day < it.checked_on < check.checked_on
      )
  }
}

// Whether the instrument was found to have drifted after its certificate's day, and by its use.
spec fn drifted_since_certified(hop: Hop, lab: Lab) -> Bool {
  (instrument, since, until) = (hop.use.instrument, hop.certificate.checked_on, hop.use.day)
  lab.drifts.any(it => it.instrument == instrument and since < it.found_on <= until)
    or lab.certificates.any(
      it => it.was_out_of_tolerance
        and it.instrument == instrument
        and since < it.checked_on <= until
    )
}

// Whether, between the use and each finding on its instrument, there's a check that owes nothing to
// that instrument.
spec fn is_cleared_independently(use: Use, lab: Lab) -> Bool {
  every finding in lab.findings() {
    if finding.instrument == use.instrument {
      any check in lab.certificates {
        check.instrument == use.instrument
          and (use.day < check.checked_on < finding.found_on
            or finding.found_on <= check.checked_on <= use.day)
          and if check.use_above() is some(above) {
            every hop in trace_up(lab.certificates, above).hops {
              hop.use.instrument != use.instrument
            }
          }
      }
    }
  }
}

pub fn Audit.standing_at(self, use: Use) -> Standing {
  claim result == @standing(trace_up(@lab.certificates, use))

  @standing(@chain(use))
}

// The standing of what a check was made against, on the day of the check.
pub fn Audit.standing_above(self, check: Certificate) -> Standing {
  claim is_good(check, @lab.certificates, @spells)
    == (result == :traceable and not @leans_on_itself(check))
  claim if check.use_above() is some(above) {
    result == @standing_at(above)
  } else {
    result == :traceable
  }

  claim (result == :broken)
    == (check.against is some(better)
      and trace_up(@lab.certificates, Use { instrument: better, day: check.checked_on }).gap
        is not none)

  @standing_at(check.use_above() else return :traceable)
}

// Such a check is never a good one, but it's still a certificate.
pub fn Audit.leans_on_itself(self, check: Certificate) -> Bool {
  claim result
    == (check.against is some(better)
      and trace_up(@lab.certificates, Use { instrument: better, day: check.checked_on }).hops
        .any(hop => hop.use.instrument == check.instrument))

  @chain(check.use_above() else return false).passes_through(check.instrument)
}

// Whether the instrument itself may have been off that day.
pub fn Audit.doubts(self, use: Use) -> Bool {
  claim result != every spell in @spells {
    match in_force(@lab.certificates, use) {
      some(certificate) => not spell.doubts(Hop { use, certificate })
      none => not spell.covers(use)
    }
  }

  own = @spells.filter(spell => spell.finding.instrument == use.instrument)
  if own.is_empty() { return false }
  certificate = in_force(@lab.certificates, use) else return own.any(spell => spell.covers(use))
  own.any(spell => spell.doubts(Hop { use, certificate }))
}

// Returns the certificates from before the finding that come back into force after its spell. That
// can only happen on the day after another has run out, or when an extension is granted.
pub fn Audit.revived(self, spell: Spell) -> List<Certificate> {
  var found = List<Certificate>()
  instrument = spell.finding.instrument
  checks = @lab.certificates.filter(it => it.instrument == instrument)
  for number in checks.flat_map(it => it.turning_days()) {
    use = Use { instrument, day: Date.from_day_number(DayNumber.of(number) else continue) }
    certificate = in_force(@lab.certificates, use) else continue
    if spell.covers(use) or found.has(certificate) { continue }
    if spell.outdates(Hop { use, certificate }) { found.push(certificate) }
  }

  found
}

// Returns every reading that rests on the drifted instrument, however far up its chain that is.
pub fn Audit.readings_in_doubt(self, spell: Spell) -> List<Reading> {
  claim every reading in @lab.readings {
    spec chain =
      trace_up(@lab.certificates, Use { instrument: reading.instrument, day: reading.taken_on })
    result.has(reading)
      == (chain.hops.any(hop => spell.doubts(hop))
        or (chain.gap is some(gap) and spell.covers(gap.use)))
  }

  // Nothing else is listed, and nothing twice, so the list's size is the number of readings in
  // doubt.
  claim result == @lab.readings.filter(reading => result.has(reading))
  claim result.all_distinct(reading => reading.id)

  @lab.readings.filter(reading => spell.taints(@chain(reading.use())))
}

// A spell, and how many readings it puts in doubt.
pub data Tally { spell: Spell, count: Size }

pub fn Audit.tallies(self) -> List<Tally> {
  claim result.map(it => it.spell) == @spells
  claim every tally in result { tally.count == @readings_in_doubt(tally.spell).size }

  // Tracing is the slow part, so more findings mustn't mean more of it.
  claim Index.trace.calls.size + trace_up.calls.size <= @lab.readings.size

  chains = @lab.readings.map(reading => @chain(reading.use()))

  // Counting the chains is the same as counting their readings.
  prove every spell in @spells {
    chains.count(chain => spell.taints(chain))
      == @lab.readings.filter(reading => spell.taints(@chain(reading.use()))).size
  }

  @spells.map(spell => Tally { spell, count: chains.count(chain => spell.taints(chain)) })
}

// The combined uncertainty at each of a chain's hops, in their order, and at the reading below
// them.
pub data Budget { at_hops: List<Int>, at_reading: Int }

// `own` is what the reading itself adds. A broken chain has no budget, since nobody knows what lies
// above its gap.
pub fn budget_of(chain: Chain, own: Uncertainty) -> Budget? {
  claim (result is none) == (chain.gap is not none)

  // The total never shrinks on the way down.
  claim if result is some(budget) {
    budget.at_hops.size == chain.hops.size
      and own <= budget.at_reading
      and every i, hop in chain.hops {
        spec below = budget.at_hops.get(i - 1) else budget.at_reading
        hop.certificate.uncertainty <= budget.at_hops[i] <= below
      }
  }

  // The total at a hop counts that hop and each one above it.
  claim if result is some(budget) {
    every i in 0..chain.hops.size {
      is_root(
        budget.at_hops[i],
        chain.hops[i..].sum(hop => hop.certificate.uncertainty * hop.certificate.uncertainty),
      )
    }
  }

  // Every hop counts towards the reading's total, and counts once.
  claim if result is some(budget) {
    is_root(
      budget.at_reading,
      chain.hops.map(hop => hop.certificate.uncertainty).sum(square) + own * own,
    )
  }

  if chain.gap is not none { return none }
  count = chain.hops.size
  downward = running_totals(chain.hops.map(hop => hop.certificate.uncertainty).reversed() + [own])

  spec parts = chain.hops.map(hop => hop.certificate.uncertainty)
  prove every i in 0..count {
    (parts.reversed() + [own])[..count - i].sum(square)
      == chain.hops[i..].sum(hop => hop.certificate.uncertainty * hop.certificate.uncertainty)
  } by {
    prove (parts.reversed() + [own])[..count - i] == parts[i..].reversed()
    prove parts[i..].reversed().sum(square) == parts[i..].sum(square)
    prove parts[i..] == chain.hops[i..].map(hop => hop.certificate.uncertainty)
  }

  Budget { at_hops: downward[..count].reversed(), at_reading: downward[count] }
}

// All that follows from one use of an instrument.
pub data Assessment { chain: Chain, standing: Standing, budget: Budget? }

// `own` is what the use itself adds, if it's a reading.
pub fn Audit.assess(self, use: Use, own: Uncertainty) -> Assessment {
  claim result.chain == trace_up(@lab.certificates, use)
  claim result.standing == @standing(result.chain)
  claim result.budget == budget_of(result.chain, own)

  chain = @chain(use)
  Assessment { standing: @standing(chain), budget: budget_of(chain, own), chain }
}

// Entering a finding or ticking a check's box never changes a chain or its uncertainty, and never
// takes a reading out of doubt.
pub proof fn reporting_drift_only_adds_doubt(was: Audit, now: Audit, start: Use, own: Uncertainty) {
  require every drift in was.lab.drifts { now.lab.drifts.has(drift) }
  require was.lab.certificates.size == now.lab.certificates.size
  require every i, check in was.lab.certificates {
    now.lab.certificates[i] == check
      or now.lab.certificates[i] == Certificate { ..check, was_out_of_tolerance: true }
  }

  require every use: Use { trace_up(was.lab.certificates, use) returns _ }
  require trace_up(now.lab.certificates, start) returns _

  spec before = trace_up(was.lab.certificates, start)
  spec after = trace_up(now.lab.certificates, start)
  claim run_alike(before, after) and budget_of(before, own) == budget_of(after, own)
  claim now.standing(after) == was.standing(before)
    or (was.standing(before) == :traceable and now.standing(after) == :in_doubt)

  // It stays in each list that it was in.
  claim every spell in was.spells {
    if spell.taints(before) {
      now.spells.any(it => it.finding == spell.finding and it.taints(after))
    }
  }

  alike_chains(was.lab.certificates, now.lab.certificates, start)
  prove every finding in was.lab.findings() { now.lab.findings().has(finding) }
  alike_checks_keep_doubt(
    was.lab.certificates,
    now.lab.certificates,
    was.lab.findings(),
    now.lab.findings(),
  )
  prove before.hops.map(hop => hop.certificate.uncertainty)
    == after.hops.map(hop => hop.certificate.uncertainty)
}
