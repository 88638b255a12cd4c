// Draws certificates on a timeline, and chains as stairs that climb up and back through them.
import locale
import time { Date }
import ../figures
import ../logbook
import ../rules/audit { Standing }
import ../rules/chain { Chain }
import ../rules/records { Certificate, InstrumentId }
import ../timeline { Axis, Stretch }
import ./labels { Tag }
import ./ladder { describe, describe_extension }

pub const lane_height = 56
const most_joined_lanes = 20

// Across the chart, positions are percentages, so that it fits any width. Down it, they're pixels.
pub data Frame { axis: Axis, lanes: List<InstrumentId> }

pub fn Frame.height(self) -> Int { @lanes.size * lane_height }

// With this many lanes, the lines of many chains would merge into bands.
pub fn Frame.is_crowded(self) -> Bool { @lanes.size > most_joined_lanes }

pub fn Frame.y(self, instrument: InstrumentId) -> Int {
  lane = @lanes.find(instrument) else panic("whatever is drawn has a lane")
  lane * lane_height + lane_height / 2
}

// With a `focus`, the certificates that aren't in that chain are faded. `children` go on top.
pub view Chart(frame: Frame, label: Str, focus: Chain? = none, children: view()) {
  live ticks = frame.axis.ticks()

  <div class="chart">
    <div class="ticks" aria-hidden="true">
      for i, tick in @ticks key i {
        <span style.left="{frame.axis.x(tick)}%">{tick_label(tick, i == 0)}</span>
      }
    </div>
    <ul class="lanes">
      for id in frame.lanes key id {
        <li style.height="{lane_height}px">
          <Tag id={id}/><small>{logbook.instrument(id).name}</small>
        </li>
      }
    </ul>
    <svg height={frame.height()} role="group" aria-label={label}>
      <pattern
        id="hatch"
        width="7"
        height="7"
        patternUnits="userSpaceOnUse"
        patternTransform="rotate(45)"
      >
        <rect width="2.5" height="7"/>
      </pattern>
      <pattern id="dots" width="5" height="5" patternUnits="userSpaceOnUse">
        <circle cx="2.5" cy="2.5" r="1.1"/>
      </pattern>
      for i, tick in @ticks key i {
        x = frame.axis.x(tick)
        <line class="rule" x1="{x}%" x2="{x}%" y1="0" y2={frame.height()}/>
      }
      for id in frame.lanes key id { <Lane frame={frame} id={id} focus={focus}/> }
      children()
    </svg>
  </div>
}

fn tick_label(tick: Date, is_first: Bool) -> Text {
  month = locale.month_name(tick.month, short: true)
  if tick.month == 1 { "{tick.year}" } else if is_first { "{month} {tick.year}" } else { month }
}

view Lane(frame: Frame, id: InstrumentId, focus: Chain?) {
  live y = frame.y(id)
  live certificates = frame.axis.certificates(logbook.lab, id)
  live extensions = frame.axis.extensions(logbook.lab, id)
  live doubts = frame.axis.doubts(logbook.audit, id)

  <g>
    <line class="uncovered" x1="0" x2="100%" y1={@y} y2={@y}/>
    for i, stretch in @certificates key i {
      certificate = stretch.value else continue
      (x, width) = extent(frame.axis, stretch)
      <rect
        class="bar is-{logbook.audit.standing_above(certificate).name} part-{part_in(focus, certificate).name}"
        x="{x}%"
        width="{width}%"
        y={@y - 11}
        height="22"
        rx="5"
        data-tip="{describe(certificate)} It adds {figures.exact(certificate.uncertainty)}."
      />
    }
    for i, stretch in @extensions key i {
      certificate = stretch.value else continue
      given = certificate.extension else continue
      (x, width) = extent(frame.axis, stretch)
      <rect
        class="extension"
        x="{x}%"
        width="{width}%"
        y={@y - 11}
        height="22"
        rx="5"
        data-tip="{describe(certificate)} {describe_extension(given)}"
      />
    }
    for i, stretch in @doubts key i {
      (x, width) = extent(frame.axis, stretch)
      <rect class="spell" x="{x}%" width="{width}%" y={@y - 16} height="32" rx="3"/>
    }
  </g>
}

// Returns where a stretch begins, and how wide it is.
pub fn extent<T>(axis: Axis, stretch: Stretch<T>) -> (F64, F64) {
  left = axis.x(stretch.from, offset: -0.5)
  (left, (axis.x(stretch.to, offset: 0.5) - left).round_to(2))
}

type Part = used | unused | too_late

fn part_in(focus: Chain?, certificate: Certificate) -> Part {
  chain = focus else return :used
  if chain.hops.any(hop => hop.certificate == certificate) { return :used }
  use = chain.uses().first_where(it => it.instrument == certificate.instrument) else return :unused
  if certificate.checked_on > use.day { :too_late } else { :unused }
}

// Each hop runs left from a use to the check that covers it, and then up to the better instrument.
pub view Stairs(frame: Frame, chain: Chain, has_dates: Bool, has_risers: Bool = true) {
  <g class="stairs">
    for i, hop in chain.hops key i {
      (x, y) = (frame.axis.x(hop.certificate.checked_on), frame.y(hop.use.instrument))
      here = logbook.audit.standing_at(hop.use)
      above_it = logbook.audit.standing_above(hop.certificate)
      <line class="is-{here.name}" x1="{frame.axis.x(hop.use.day)}%" x2="{x}%" y1={y} y2={y}/>
      if hop.certificate.use_above() is some(above) {
        top = frame.y(above.instrument)
        if has_risers {
          <line class="is-{above_it.name}" x1="{x}%" x2="{x}%" y1={y} y2={top}/>
        }
        <circle class="check is-{here.name}" cx="{x}%" cy={y} r="5"/>
        if has_dates {
          <Caption x={x} y={if top < y { y - 24 } else { y + 32 }} text={locale.date(above.day)}/>
        }
      } else {
        <circle class="check is-{here.name}" cx="{x}%" cy={y} r="9"/>
        <circle class="dot is-{here.name}" cx="{x}%" cy={y} r="4"/>
      }
    }
    if chain.gap is some(gap) {
      <svg class="gap is-broken" x="{frame.axis.x(gap.use.day)}%" y={frame.y(gap.use.instrument)}>
        <circle r="10"/>
        <path d="M-4 -4 L4 4 M-4 4 L4 -4"/>
      </svg>
    }
  </g>
}

// Marks each check in the lanes, and joins it to what it was made against if there's room.
pub view Links(frame: Frame) {
  <g class="links">
    for check in logbook.lab.certificates if frame.lanes.has(check.instrument) {
      (x, y) = (frame.axis.x(check.checked_on), frame.y(check.instrument))
      <g class="is-{logbook.audit.standing_above(check).name}">
        if check.against is some(better) {
          if not frame.is_crowded() {
            <line x1="{x}%" x2="{x}%" y1={y} y2={frame.y(better)}/>
            <circle class="dot" cx="{x}%" cy={frame.y(better)} r="2.5"/>
          }
          <circle class="check" cx="{x}%" cy={y} r="4"/>
        } else {
          <circle class="check" cx="{x}%" cy={y} r="7"/>
          <circle class="dot" cx="{x}%" cy={y} r="3"/>
        }
      </g>
    }
  </g>
}

pub view CrowdedNote(frame: Frame) {
  if frame.is_crowded() {
    <small class="muted">
      "Beyond {most_joined_lanes} instruments, the lines between them are left out."
    </small>
  }
}

// A caption goes on the left of its line, unless there's no room.
view Caption(x: F64, y: Int, text: Str) {
  is_cramped = x < 25.0

  <text x="{x}%" y={y} dx={if is_cramped { 8 } else { -8 }} class.before={not is_cramped}>
    {text}
  </text>
}

pub view Legend(has_focus: Bool, children: view()) {
  <ul class="legend">
    children()
    <li><i class="ring bullseye is-traceable"></i>"Standard"</li>
    <li><i class="ring is-traceable"></i>"Check"</li>
    if has_focus {
      <li><i class="used is-traceable"></i>"Certificate used"</li>
      <li><i class="unused"></i>"Certificate not used"</li>
      <li><i class="too-late"></i>"Issued too late to count"</li>
    } else {
      <li><i class="used is-traceable"></i>"Certificate"</li>
      <li><i class="used is-in_doubt"></i>"From a doubtful check"</li>
      <li><i class="used is-broken"></i>"From a broken chain"</li>
    }
    <li><i class="dotted"></i>"Added by an extension"</li>
    <li><i class="lapse"></i>"No certificate"</li>
    <li><i class="hatched"></i>"May have drifted"</li>
  </ul>
}

pub view SliderLegend() {
  <ul class="legend">
    <li>"On the slider, a reading that day would be:"</li>
    for standing in Standing.all {
      <li><i class="slider is-{standing.name}"></i>{standing.label}</li>
    }
  </ul>
}
