// The made-up laboratory that a first visit shows. Its records are chosen so that there's one of
// everything to find: a drift, a lapse high in a chain, an expired gauge and one never checked.
import time { Date }
import ./figures { Scale }
import ./rules/lab { Lab }
import ./rules/records {
  Certificate, CertificateId, Drift, DriftId, Instrument, InstrumentId, Numeral, Reading, ReadingId,
  Words,
}

pub fn laboratory() -> Lab {
  var lab = Lab()
  {
    add_currents(edit lab)
    add_magnets(edit lab)
    add_vacuum(edit lab)
  } catch _ {
    panic("the example's records hang together")
  }

  lab
}

// DCCT-R was checked in March 2025, while CAL-5 had no certificate.
fn add_currents(edit lab: Lab) {
  add(edit lab, "CUR-1", "Primary 10 mA standard")
  certify(edit lab, none, "2023-05-15", "2025-05-14", "0.3", :ppm)
  certify(edit lab, none, "2025-05-05", "2027-05-04", "0.3", :ppm)

  add(edit lab, "CAL-5", "Current calibrator")
  certify(edit lab, "CUR-1", "2024-01-22", "2025-01-21", "0.4", :ppm)
  certify(edit lab, "CUR-1", "2025-04-14", "2026-04-13", "0.4", :ppm)
  certify(edit lab, "CUR-1", "2026-03-30", "2027-03-29", "0.5", :ppm)

  add(edit lab, "DCCT-R", "Reference current transducer")
  certify(edit lab, "CAL-5", "2024-04-09", "2025-04-08", "1.2", :ppm)
  certify(edit lab, "CAL-5", "2025-03-11", "2026-05-10", "1.2", :ppm)
  certify(edit lab, "CAL-5", "2026-04-27", "2027-04-26", "1.1", :ppm)

  add(edit lab, "DCCT-12", "Main dipole transducer")
  certify(edit lab, "DCCT-R", "2024-07-16", "2025-07-15", "2", :ppm)
  certify(edit lab, "DCCT-R", "2025-07-01", "2026-06-30", "2", :ppm)
  certify(edit lab, "DCCT-R", "2026-06-23", "2027-06-22", "1.8", :ppm)
  measure(edit lab, "2024-11-05", "Dipole current at injection", "757.2041", "A")
  measure(edit lab, "2025-10-21", "Dipole current at flat top", "5400.012", "A")
  measure(edit lab, "2026-10-13", "Dipole current, energy scan", "5612.487", "A")
}

fn add_magnets(edit lab: Lab) {
  add(edit lab, "RB-1", "Rubidium frequency standard")
  certify(edit lab, none, "2023-11-02", "2027-11-01", "0.01", :ppm)

  add(edit lab, "NMR-3", "NMR teslameter")
  certify(edit lab, "RB-1", "2024-05-21", "2026-05-20", "5", :ppm)
  certify(edit lab, "RB-1", "2026-05-11", "2028-05-10", "5", :ppm)
  measure(edit lab, "2025-06-17", "Spectrometer field", "1.402317", "T")

  add(edit lab, "HP-9", "Hall probe, mapping bench")
  certify(edit lab, "NMR-3", "2025-01-14", "2026-01-13", "80", :ppm)
  measure(edit lab, "2025-09-02", "Undulator peak field", "0.8621", "T")
  measure(edit lab, "2026-03-17", "Kicker fringe field", "0.0214", "T")

  add(edit lab, "HP-10", "Hall probe, on loan")
  measure(edit lab, "2026-01-27", "Septum stray field", "0.0037", "T")
}

// SRG-2 was found to have drifted in June 2026. That reaches VG-305, but VG-214 just misses it.
fn add_vacuum(edit lab: Lab) {
  add(edit lab, "SE-1", "Static expansion standard")
  certify(edit lab, none, "2023-05-02", "2025-05-01", "0.3", :percent)
  certify(edit lab, none, "2025-04-22", "2028-04-21", "0.25", :percent)

  add(edit lab, "SRG-2", "Spinning rotor gauge")
  certify(edit lab, "SE-1", "2023-09-12", "2024-09-11", "0.6", :percent)
  certify(edit lab, "SE-1", "2024-08-27", "2025-08-26", "0.4", :percent)
  certify(edit lab, "SE-1", "2025-08-19", "2026-08-18", "0.5", :percent)
  certify(edit lab, "SE-1", "2026-06-15", "2027-06-14", "0.5", :percent)
  find_drift(edit lab, "2026-06-02", "It read 3 % high in a comparison. The rotor was corroded.")
  measure(edit lab, "2025-07-08", "Gas jet backing pressure", "4.10e-4", "mbar")
  measure(edit lab, "2025-11-25", "Outgassing test chamber", "2.75e-5", "mbar")

  add(edit lab, "IG-7", "Reference ion gauge")
  certify(edit lab, "SRG-2", "2024-03-05", "2025-03-04", "1.5", :percent)
  certify(edit lab, "SRG-2", "2025-02-25", "2026-02-24", "1.2", :percent)
  certify(edit lab, "SRG-2", "2026-02-10", "2027-02-09", "1.4", :percent)
  certify(edit lab, "SRG-2", "2026-07-07", "2027-07-06", "1.3", :percent)
  measure(edit lab, "2026-04-14", "Collimator bake-out", "6.4e-8", "mbar")

  add(edit lab, "VG-305", "Ion gauge, RF cavity")
  certify(edit lab, "IG-7", "2025-04-08", "2026-04-07", "5", :percent)
  certify(edit lab, "IG-7", "2026-03-24", "2027-03-23", "4.5", :percent)
  measure(edit lab, "2026-02-24", "RF cavity before venting", "7.9e-10", "mbar")
  measure(edit lab, "2026-08-11", "RF cavity conditioning", "1.6e-8", "mbar")
  measure(edit lab, "2026-11-18", "RF cavity with beam", "9.1e-10", "mbar")

  add(edit lab, "VG-214", "Cold cathode gauge, arc 2")
  certify(edit lab, "IG-7", "2024-10-15", "2025-08-14", "9", :percent)
  certify(edit lab, "IG-7", "2025-10-07", "2026-10-06", "8.4", :percent)
  certify(edit lab, "IG-7", "2026-09-22", "2027-09-21", "7", :percent)
  measure(edit lab, "2026-12-08", "Arc 2 after scrubbing", "1.1e-9", "mbar")
  measure(edit lab, "2026-05-12", "Arc 2 beam pipe pressure", "3.2e-9", "mbar")
}

// The functions below this one write about the instrument that it added last.
fn add(edit lab: Lab, tag: Words, name: Str) {
  lab.save(:instrument(Instrument { id: InstrumentId(lab.instruments.size + 1), tag, name }))
}

fn certify(edit lab: Lab, against: Str?, from: Str, to: Str, uncertainty: Str, scale: Scale) {
  lab.save(:certificate(Certificate {
    id: CertificateId(lab.certificates.size + 1),
    instrument: newest(lab),
    against: against.map(tag => lab.tagged(tag)?.id else panic("the example has that tag")),
    checked_on: date(from),
    expires_on: date(to),
    uncertainty: scale.parse(uncertainty) else panic("that's an uncertainty"),
  }))
}

fn measure(edit lab: Lab, day: Str, subject: Words, value: Numeral, unit: Str) {
  id = ReadingId(lab.readings.size + 1)
  (instrument, taken_on) = (newest(lab), date(day))
  lab.save(:reading(Reading { id, instrument, taken_on, subject, value, unit, uncertainty: 0 }))
}

fn find_drift(edit lab: Lab, day: Str, note: Str) {
  id = DriftId(lab.drifts.size + 1)
  lab.save(:drift(Drift { id, instrument: newest(lab), found_on: date(day), note }))
}

fn newest(lab: Lab) -> InstrumentId { InstrumentId(lab.instruments.size) }

fn date(text: Str) -> Date { Date.parse(text) else panic("that's a date") }
