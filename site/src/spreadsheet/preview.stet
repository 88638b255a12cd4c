// Says what an import would do, and is the only way to do it.
import ../outcome { Outcome, outcome_of, shown }
import ../rules/audit { Audit, Standing }
import ../rules/lab { Batch, Lab, Refusal }
import ../rules/records { Reading }

pub data Change { reading: Reading, before: Outcome, after: Outcome }

// `standings` are those of the batch's readings, and `changes` are to the readings already there.
pub type Preview {
  before: Audit,
  after: Audit,
  pub readonly batch: Batch,
  pub readonly standings: List<Standing>,
  pub readonly changes: List<Change>,
}
  claim @after.lab.extends(@before.lab, @batch)

pub fn Preview.new(take before: Audit, take batch: Batch) -> Preview {
  claim result.before == before and result.batch == batch
  claim result.standings == batch.readings.map(it => result.after.standing_at(it.use()))

  // A reading is listed exactly if its sheet would show something else, with what it shows now and
  // what it would show then.
  claim every change: Change {
    result.changes.has(change)
      == (before.lab.readings.has(change.reading)
        and change.before == shown(before, change.reading)
        and change.after == shown(result.after, change.reading)
        and change.before != change.after)
  }

  // No reading stops being traceable without a word.
  claim every reading in before.lab.readings {
    if before.standing_at(reading.use()) == :traceable
        and result.after.standing_at(reading.use()) != :traceable {
      result.changes.any(it => it.reading == reading and it.after.standing != :traceable)
    }
  }

  after = Audit(before.lab.plus(batch) else panic("a batch fits the records that it was made for"))
  standings = batch.readings.map(it => after.standing_at(it.use()))
  changes = before.lab.readings.filter_map(it => change_in(it, before, after))
  Preview { before, after, batch, standings, changes }
}

pub fn Preview.new_findings(self) -> Int {
  claim result == @after.lab.findings().size - @before.lab.findings().size

  @batch.certificates.count(it => it.was_out_of_tolerance)
}

// Does just what the preview says, unless the records are no longer those that it was made from.
pub fn Preview.apply(self, edit lab: Lab) {
  claim succeeds == (old lab == @before.lab)
  claim if fails { identical(lab, old lab) } else { lab == @after.lab }
  claim if succeeds { lab.extends(old lab, @batch) }

  if lab != @before.lab { fail Refusal.overtaken }
  lab = copy @after.lab
}

fn change_in(reading: Reading, was: Audit, now: Audit) -> Change? {
  (before, after) = (outcome_of(was, reading), outcome_of(now, reading))
  if before == after { none } else { Change { reading, before, after } }
}
