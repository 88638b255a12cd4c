// All of a laboratory's records, and the only ways to change them, apart from an import's batch.
import json { Json }
import ./chain { Chain, in_force, same_hops, same_in_force, trace_up }
import ./records { Certificate, Drift, Finding, Instrument, InstrumentId, Reading, Record, Use }
import ./tags { is_unchanged, likeness, tag_key }

part lab/batch, lab/backup, lab/specs, proofs/lab

pub type Lab {
  pub readonly instruments: List<Instrument>,
  pub readonly certificates: List<Certificate>,
  pub readonly readings: List<Reading>,
  pub readonly drifts: List<Drift>,
}
  // No record names an instrument that isn't there.
  claim every check in @certificates { lists(@instruments, check.instrument) }
  claim every check in @certificates {
    if check.against is some(id) { lists(@instruments, id) }
  }
  claim every reading in @readings { lists(@instruments, reading.instrument) }
  claim every drift in @drifts { lists(@instruments, drift.instrument) }
  // No two records of a kind share an id, and no two instruments share a tag.
  claim @instruments.all_distinct(it => it.id)
  claim @instruments.all_distinct(it => tag_key(it.tag))
  claim @certificates.all_distinct(it => it.id)
  claim @readings.all_distinct(it => it.id)
  claim @drifts.all_distinct(it => it.id)

// A tag has a rival if another instrument has it, or has one that looks like it.
pub type Refusal = unknown_instrument | tag_has_rival | still_in_use | out_of_date | overtaken

fn lists(instruments: [Instrument], id: InstrumentId) -> Bool { instruments.any(it => it.id == id) }

pub fn Lab.new() -> Lab {
  Lab { instruments: [], certificates: [], readings: [], drifts: [] }
}

pub fn Lab.instrument(self, id: InstrumentId) -> Instrument? {
  // Any instrument that a record names can be looked up, and it's the right one.
  claim (result is not none) == lists(@instruments, id)
  claim if result is some(found) { @instruments.has(found) }
  claim every instrument in @instruments { (result == instrument) == (instrument.id == id) }

  @instruments.first_where(it => it.id == id)
}

pub fn Lab.tagged(self, tag: Str) -> Instrument? {
  claim every instrument in @instruments {
    (result == instrument) == (tag_key(instrument.tag) == tag_key(tag))
  }

  claim if result is some(found) { @instruments.has(found) }

  wanted = tag_key(tag)
  @instruments.first_where(it => tag_key(it.tag) == wanted)
}

// Returns another instrument whose tag stops this one from being saved. Twins that are already here
// can be corrected, so long as they keep their tags.
pub fn Lab.rival_of(self, instrument: Instrument) -> Instrument? {
  claim (result is none) == @accepts(:instrument(instrument))
  claim if result is some(other) { @instruments.has(other) and other.id != instrument.id }

  if @tagged(instrument.tag) is some(other) and other.id != instrument.id { return other }
  if @has_unchanged_tag(instrument) { return none }
  wanted = likeness(instrument.tag)
  @instruments.first_where(it => it.id != instrument.id and likeness(it.tag) == wanted)
}

// Whether this instrument is already here, with this tag.
fn Lab.has_unchanged_tag(self, instrument: Instrument) -> Bool {
  @instruments.any(it => it.id == instrument.id and is_unchanged(it.tag, instrument.tag))
}

pub fn Lab.is_in_use(self, id: InstrumentId) -> Bool {
  claim result
    != ((every check in @certificates { check.instrument != id and check.against != id })
      and (every reading in @readings { reading.instrument != id })
      and (every drift in @drifts { drift.instrument != id }))

  @certificates.any(it => it.instrument == id or it.against == id)
    or @readings.any(it => it.instrument == id)
    or @drifts.any(it => it.instrument == id)
}

// Returns the findings that were entered, and then those of checks that were out of tolerance.
pub fn Lab.findings(self) -> List<Finding> {
  claim every finding: Finding {
    result.has(finding) == match finding.source {
      :drift(id) => any drift in @drifts {
        drift.id == id
          and drift.instrument == finding.instrument
          and drift.found_on == finding.found_on
      }
      :check(id) => any check in @certificates {
        check.id == id
          and check.was_out_of_tolerance
          and check.instrument == finding.instrument
          and check.checked_on == finding.found_on
      }
    }
  }

  claim result.all_distinct(it => it.source)

  @drifts.map(it => it.finding()) + @certificates.filter_map(it => it.finding())
}

// Returns the record of the same kind and id, as it stands now.
pub fn Lab.version_of(self, record: Record) -> Record? {
  claim every other: Record {
    (result == other) == (@holds(other) and is_same_entry(other, record))
  }

  match record {
    :instrument(wanted) => Record.instrument(try @instrument(wanted.id))
    :certificate(wanted) =>
      Record.certificate(try @certificates.first_where(it => it.id == wanted.id))
    :reading(wanted) => Record.reading(try @readings.first_where(it => it.id == wanted.id))
    :drift(wanted) => Record.drift(try @drifts.first_where(it => it.id == wanted.id))
  }
}

// Adds a record, or corrects one. A correction names the version that it's `replacing`.
pub fn Lab.save(edit self, record: Record, replacing: Record? = none) {
  // Nothing is overwritten unseen, and nothing that has been deleted comes back.
  claim every other: Record {
    if (old self).holds(other) and other != replacing { @holds(other) }
  }

  claim if replacing is some(seen) and not (old self).holds(seen) { fails }

  claim @has_no_new_twin(old self)

  claim succeeds == ((old self).accepts(record) and (old self).version_of(record) == replacing)
  claim if fails { identical(self, old self) } else { @holds(record) }
  claim every other: Record {
    is_same_entry(other, record) or @holds(other) == (old self).holds(other)
  }

  // The order of entry is kept, since it decides between two checks of one day.
  claim if succeeds and record is :instrument(new) {
    @instruments == with_entry(old @instruments, new, it => it.id == new.id)
  } else {
    @instruments == old @instruments
  }

  claim if succeeds and record is :certificate(new) {
    @certificates == with_entry(old @certificates, new, it => it.id == new.id)
  } else {
    @certificates == old @certificates
  }

  claim if succeeds and record is :reading(new) {
    @readings == with_entry(old @readings, new, it => it.id == new.id)
  } else {
    @readings == old @readings
  }

  claim if succeeds and record is :drift(new) {
    @drifts == with_entry(old @drifts, new, it => it.id == new.id)
  } else {
    @drifts == old @drifts
  }

  // Entering or correcting a check changes no chain that it has no part in.
  claim if record is :certificate(new) {
    spares_other_chains(old @certificates, @certificates, new)
  }

  if @version_of(record) != replacing { fail Refusal.out_of_date }
  match record {
    :instrument(new) => {
      if @rival_of(new) is not none { fail Refusal.tag_has_rival }
      put(edit @instruments, new, it => it.id == new.id)
    }
    :certificate(new) => {
      @insist_on(new.instrument)
      if new.against is some(better) { @insist_on(better) }
      put(edit @certificates, new, it => it.id == new.id)
      proof saving_spares(old @certificates, @certificates, new)
    }
    :reading(new) => {
      @insist_on(new.instrument)
      put(edit @readings, new, it => it.id == new.id)
    }
    :drift(new) => {
      @insist_on(new.instrument)
      put(edit @drifts, new, it => it.id == new.id)
    }
  }
}

// An instrument can only be removed once no other record names it.
pub fn Lab.remove(edit self, record: Record) {
  claim fails == (record is :instrument(gone) and (old self).is_in_use(gone.id))
  claim if fails { identical(self, old self) } else { not @holds(record) }
  claim every other: Record {
    is_same_entry(other, record) or @holds(other) == (old self).holds(other)
  }

  // The other records stay in their order.
  claim if succeeds {
    @instruments == (old @instruments).filter(it => not is_same_entry(:instrument(it), record))
      and @certificates
        == (old @certificates).filter(it => not is_same_entry(:certificate(it), record))
      and @readings == (old @readings).filter(it => not is_same_entry(:reading(it), record))
      and @drifts == (old @drifts).filter(it => not is_same_entry(:drift(it), record))
  }

  claim if record is :certificate(gone) {
    spares_other_chains(old @certificates, @certificates, gone)
  }

  match record {
    :instrument(gone) => {
      if @is_in_use(gone.id) { fail Refusal.still_in_use }
      @instruments.retain(it => it.id != gone.id)
    }
    :certificate(gone) => {
      @certificates.retain(it => it.id != gone.id)
      proof removing_spares(old @certificates, @certificates, gone)
    }
    :reading(gone) => @readings.retain(it => it.id != gone.id)
    :drift(gone) => @drifts.retain(it => it.id != gone.id)
  }
}

// Removing an extension leaves the very records that there were without it, in the same order.
// Every chain, uncertainty and standing is worked out from those alone.
pub proof fn removing_an_extension_leaves_no_trace(
  lab: Lab,
  check: Certificate,
  extended: Certificate,
) {
  require lab.certificates.has(check), check.extension is none, extended.unextended() == check

  claim extended_and_back(lab, check, extended) returns after and after == lab
}

fn Lab.insist_on(self, id: InstrumentId) {
  if not lists(@instruments, id) { fail Refusal.unknown_instrument }
}

fn put<T: Copy>(edit items: List<T>, new: T, is_replaced: fn(T) -> Bool) {
  from new

  if items.find_where(is_replaced) is some(position) {
    items[position] = new
  } else {
    items.push(new)
  }
}
