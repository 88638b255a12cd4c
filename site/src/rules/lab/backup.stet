// The form that records have in storage and in a backup.
part of lab

// This may have been written by hand, so it only becomes a Lab if its records hang together.
pub data Listing {
  instruments: List<Instrument>,
  certificates: List<Certificate>,
  readings: List<Reading>,
  drifts: List<Drift>,
}

pub Listing is Json

pub Lab is StandIn {
  is_lossless = true

  fn stand_in(self) -> Listing {
    Listing {
      instruments: @instruments,
      certificates: @certificates,
      readings: @readings,
      drifts: @drifts,
    }
  }

  fn from_stand_in(take listing: Listing) -> Lab? {
    claim if result is some(lab) { lab.stand_in() == listing }

    // Every laboratory that could have been saved is accepted.
    claim every lab: Lab {
      if lab.stand_in() == listing { result == lab }
    }

    Listing { instruments, certificates, readings, drifts } = take listing
    known = Set.of(instruments.map(it => it.id))
    names_are_known = certificates.all(
      it => known.has(it.instrument) and known.has(it.against else it.instrument)
    )
      and readings.all(it => known.has(it.instrument))
      and drifts.all(it => known.has(it.instrument))

    none_repeats = known.size == instruments.size
      and all_differ(instruments.map(it => tag_key(it.tag)))
      and all_differ(certificates.map(it => it.id))
      and all_differ(readings.map(it => it.id))
      and all_differ(drifts.map(it => it.id))

    if not (names_are_known and none_repeats) { return none }
    Lab { instruments, certificates, readings, drifts }
  }
}

fn all_differ<T: Key + Copy>(keys: [T]) -> Bool { Set.of(keys).size == keys.size }

// A name that's misspelled can't just be skipped, since a check that has nothing to be `against`
// makes its instrument a reference standard.
pub fn read_backup(text: Str) -> Lab? {
  claim if result is some(lab) { json.means_strictly(json.unmarked(text), lab) }
  claim every lab: Lab {
    if json.means_strictly(text, lab) { result == lab }
  }

  json.decode_strict<Lab>(text) catch _ { none }
}

// What's put in storage or in a backup reads back as it was.
pub proof fn reads_back(lab: Lab) {
  claim json.try_decode<Lab>(json.encode(lab)) == lab
  claim read_backup(json.encode(lab)) == lab
}
