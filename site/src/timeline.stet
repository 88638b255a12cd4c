// Lays out the chart, which has a lane for each instrument and time running to the right.
import time { Date, DayNumber }
import ./rules/audit { Audit, Standing }
import ./rules/chain { Chain, Hop, in_force }
import ./rules/lab { Lab }
import ./rules/records { Certificate, CertificateId, InstrumentId, Use }

const least_margin_days = 20
const most_ticks = 6

pub data Axis { first: DayNumber, last: DayNumber } where first < last

// Returns an axis that has room for `days`, and for the checks and drifts of the instruments.
pub fn Axis.around(lab: Lab, lanes: [InstrumentId], days: [Date]) -> Axis {
  checks = lab.certificates.filter(it => lanes.has(it.instrument)).map(it => it.checked_on)
  drifts = lab.drifts.filter(it => lanes.has(it.instrument)).map(it => it.found_on)
  numbers = (checks + drifts + days).map(day => day.day_number())
  (some(first), some(last)) = (numbers.min(), numbers.max()) else panic("an axis needs a day")
  margin = max(least_margin_days, (last - first) / 14)
  Axis {
    first: DayNumber.of(first - margin) else first,
    last: DayNumber.of(last + margin) else last,
  }
}

// How far along the axis a day is, in percent. An `offset` of half a day gives its start or end.
pub fn Axis.x(self, day: Date, offset: F64 = 0.0) -> F64 {
  share = (F64(day.day_number() - @first) + offset) / F64(@last - @first)
  (100.0 * share).clamp(0.0, 100.0).round_to(2)
}

// Returns the first days of a few evenly spaced months or years.
pub fn Axis.ticks(self) -> List<Date> {
  (first, last) = (month_number(@first) + 1, month_number(@last))
  steps = [1, 3, 6, 12, 24, 60, 120, 600, 1200, 6000]
  step = steps.first_where(it => (last - first) / it < most_ticks) else 24_000
  var ticks = List<Date>()
  for count in first.ceil_div(step)..=last / step {
    month = count * step
    ticks.push(Date.of(month / 12, month % 12 + 1, 1) else panic("it's between two dates"))
  }

  ticks
}

fn month_number(number: DayNumber) -> Int {
  day = Date.from_day_number(number)
  day.year * 12 + day.month - 1
}

// Returns `wanted` and all that they were ever checked against, however indirectly. Each comes
// below those that it was checked against, unless they were also checked against it.
pub fn lanes_above(lab: Lab, wanted: [InstrumentId]) -> List<InstrumentId> {
  var lanes = List<InstrumentId>(), seen = Set<InstrumentId>()
  for start in wanted {
    if not seen.add(start) { continue }
    var waiting: List<InstrumentId> = [start]
    while waiting.pop() is some(id) {
      betters = lab.certificates.filter(it => it.instrument == id).filter_map(it => it.against)
      if betters.first_where(it => not seen.has(it)) is some(better) {
        seen.add(better)
        waiting.extend([id, better])
      } else {
        lanes.push(id)
      }
    }
  }

  lanes
}

// Returns the stairs that show all these uses' chains, with nothing drawn twice. So each has only
// the hops that no later one has, and may stop short of its standard.
pub fn stairs_for(audit: Audit, uses: [Use]) -> List<Chain> {
  // Uses under one certificate run left to the same check, so the latest one's run covers the rest.
  var latest = Map<CertificateId, Chain>()
  for use in uses.sorted_by(it => it.day) {
    chain = audit.chain(use)
    first = chain.hops.first() else continue
    latest[first.certificate.id] = chain
  }

  // Drawing a hop means tracing it, so one that's shared is left to the stairs that lie on top.
  var stairs = List<Chain>(), drawn = Set<Hop>()
  for chain in reverse latest.values() {
    stairs.push(Chain { ..chain, hops: chain.hops.filter(hop => drawn.add(hop)) })
  }

  stairs.reversed()
}

// A run of days on which something stays the same. It includes both its ends.
pub data Stretch<T> { from: Date, to: Date, value: T }

pub fn Axis.certificates(self, lab: Lab, instrument: InstrumentId) -> List<Stretch<Certificate?>> {
  @stretches(lab, instrument, use => in_force(lab.certificates, use))
}

// The days on which a certificate serves only because it was extended.
pub fn Axis.extensions(self, lab: Lab, instrument: InstrumentId) -> List<Stretch<Certificate?>> {
  // Most lanes have none, and a timeline may have hundreds.
  if not lab.certificates.any(it => it.extension is not none and it.instrument == instrument) {
    return []
  }

  @stretches(lab, instrument, use => {
    certificate = try in_force(lab.certificates, use)
    Hop { use, certificate }.needed_extension().map(_ => certificate)
  }).filter(it => it.value is not none)
}

pub fn Axis.doubts(self, audit: Audit, instrument: InstrumentId) -> List<Stretch<Bool>> {
  @stretches(audit.lab, instrument, use => audit.doubts(use)).filter(it => it.value)
}

pub fn Axis.standings(self, audit: Audit, instrument: InstrumentId) -> List<Stretch<Standing>> {
  @stretches(audit.lab, instrument, use => audit.standing_at(use))
}

// The chart asks the rules themselves about each day on which their answer could change, so that
// it has no rules of its own to get wrong.
fn Axis.stretches<T: Equal + Owned>(
  self,
  lab: Lab,
  instrument: InstrumentId,
  value_at: fn(Use) -> T,
) -> List<Stretch<T>> {
  turns = turning_days(lab, instrument).filter(it => @first < it <= @last)
  var found = List<Stretch<T>>(), start: Int = @first
  for next in turns.sorted() + [@last + 1] {
    if next == start { continue }
    (from, to) = (Date.from_day_number(start), Date.from_day_number(next - 1))
    value = value_at(Use { instrument, day: from })
    if not found.is_empty() and found[found.size - 1].value == value {
      found[found.size - 1].to = to
    } else {
      found.push(Stretch { from, to, value })
    }

    start = next
  }

  found
}

fn turning_days(lab: Lab, instrument: InstrumentId) -> List<Int> {
  var days = List<Int>()
  for check in lab.certificates {
    if check.instrument == instrument { days.extend(check.turning_days()) }
  }

  for finding in lab.findings() {
    if finding.instrument == instrument { days.push(finding.found_on.day_number() + 1) }
  }

  days
}
