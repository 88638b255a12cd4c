// A small file of each kind, to copy the layout from. The readings use the checks' instruments.
import ./columns { Kind }

const checks = """
  Instrument,Description,Against,Checked on,Valid through,Uncertainty,k,Out of tolerance
  REF-10V,Zener voltage standard,Reference standard,2026-01-12,2028-01-11,0.6 ppm,2,no
  DMM-1,Bench multimeter,REF-10V,2026-02-03,2027-02-02,8 ppm,2,no
  PRB-4,High-voltage probe,DMM-1,2026-03-17,2026-09-16,0.25 %,,no
  PRB-4,,DMM-1,2026-09-08,2027-09-07,0.25 %,,yes
  """

const readings = """
  Reading,Instrument,Taken,Value,Unit,Uncertainty
  Supply ripple,DMM-1,2026-04-21,3.2e-3,V,0.5 %
  Septum voltage,PRB-4,2026-06-09,24.80,kV,
  "Septum voltage, after repair",PRB-4,2026-10-06,25.10,kV,
  """

// Excel needs the byte-order mark to read UTF-8, and to save it again.
pub fn sample(kind: Kind) -> Text {
  "\u{feff}{if kind == :checks { checks } else { readings }}\n"
}
