// A reading's result, as its sheet and an import's preview both show it.
import ./figures
import ./rules/audit { Audit, Standing, budget_of }
import ./rules/records { Reading }

// The combined uncertainty, as a share of the value and in the reading's own unit.
pub data Figures { relative: Text, absolute: Text }

// A broken chain has no figures.
pub data Outcome { standing: Standing, figures: Figures? }

pub fn outcome_of(audit: Audit, reading: Reading) -> Outcome {
  claim result == shown(audit, reading)

  found = audit.assess(reading.use(), reading.uncertainty)
  Outcome {
    standing: found.standing,
    figures: found.budget.map(it => Figures {
      relative: figures.rounded(it.at_reading),
      absolute: figures.absolute(reading, it.at_reading),
    }),
  }
}

// Both figures count the reading's own uncertainty, as well as its chain's.
pub spec fn shown(audit: Audit, reading: Reading) -> Outcome {
  standing = audit.standing_at(reading.use())
  total = budget_of(audit.chain(reading.use()), reading.uncertainty)?.at_reading
    else return Outcome { standing, figures: none }

  (relative, absolute) = (figures.rounded(total), figures.absolute(reading, total))
  Outcome { standing, figures: Figures { relative, absolute } }
}
