// Adds all of an import's records at once.
part of lab

// The new records of one import.
pub data Batch {
  instruments: List<Instrument> = [],
  certificates: List<Certificate> = [],
  readings: List<Reading> = [],
}

pub fn Batch.is_empty(self) -> Bool { self == Batch {} }

// Returns none if an id would be repeated, a new tag would look like another, or an instrument
// would be missing.
pub fn Lab.plus(self, batch: Batch) -> Lab? {
  claim every lab: Lab {
    (result == lab) == (lab.extends(self, batch) and lab.has_no_new_twin(self))
  }

  taken = Set.of(@instruments.map(it => likeness(it.tag)))
  wanted = batch.instruments.map(it => likeness(it.tag))
  if wanted.any(it => taken.has(it)) or not all_differ(wanted) { return none }
  Lab.from_stand_in(Listing {
    instruments: @instruments + batch.instruments,
    certificates: @certificates + batch.certificates,
    readings: @readings + batch.readings,
    drifts: @drifts,
  })
}
