// The sheet for one finding of drift, with the readings that it puts in doubt.
import browser
import csv
import fields
import icons { Icon }
import locale
import time { Date }
import extra/data_table
import ../editor
import ../figures
import ../logbook
import ../places
import ../rules/doubt { Spell, is_good }
import ../rules/records { Certificate, Reading, ReadingId, Use }
import ../timeline { Axis, lanes_above, stairs_for }
import ./chart { Chart, CrowdedNote, Frame, Legend, Stairs }
import ./labels { Tag }
import ./record_buttons { RecordButtons }

data Row { id: Int, subject: Text, value: Text, taken_on: Date, route: Text }
Row is fields.Fields

pub view DriftSheet(spell: Spell) {
  live finding = spell.finding
  live drift = logbook.lab.drifts.first_where(it => @finding.source == :drift(it.id))
  live check = logbook.lab.certificates.first_where(it => @finding.source == :check(it.id))
  live readings = logbook.audit.readings_in_doubt(spell).sorted_by(it => it.taken_on)

  <article class="sheet">
    <header>
      <hgroup>
        <h1>"{logbook.tag(@finding.instrument)} drifted"</h1>
        <p><Tag id={@finding.instrument}/> " {logbook.instrument(@finding.instrument).name}"</p>
        if @drift is some(drift) and not drift.note.is_empty() { <p class="note">{drift.note}</p> }
        if @check is not none {
          <p class="note">
            "A check found it out of tolerance, and it was adjusted. This finding changes only with that check."
          </p>
        }
      </hgroup>
      if @check is some(check) {
        <button on.click={editor.correct(:certificate(check))}>"Edit the check"</button>
      }
      if @drift is some(drift) { <RecordButtons record={:drift(drift)} name="the finding"/> }
    </header>
    <dl class="stats">
      <div><dt>"Last good check"</dt><dd>{day_of(spell.last_good) else "None"}</dd></div>
      <div><dt>"Drift found"</dt><dd>{locale.date(@finding.found_on)}</dd></div>
      <div><dt>"Next good check"</dt><dd>{day_of(spell.cleared_by) else "None yet"}</dd></div>
    </dl>
    <PassedOver spell={spell}/>
    <Revived spell={spell}/>
    <DoubtTable spell={spell} readings={@readings}/>
    <Spread spell={spell} readings={@readings}/>
  </article>
}

fn day_of(check: Certificate?) -> Text? { locale.date((try check).checked_on) }

fn days_of(checks: [Certificate]) -> Text {
  checks.map(it => it.checked_on).sorted().map(day => locale.date(day)).join("; ")
}

// Without this, a spell that runs straight past a check would look like a mistake.
view PassedOver(spell: Spell) {
  live checks = logbook.lab.certificates.filter(
    check => spell.covers(Use { instrument: check.instrument, day: check.checked_on })
      and not is_good(check, logbook.lab.certificates, logbook.audit.spells)
  )

  live leaning = @checks.filter(it => logbook.audit.leans_on_itself(it))
  live others = @checks.filter(it => not @leaning.has(it))

  if not @others.is_empty() {
    <p class="alert">
      "A check isn't good if its own chain is broken or in doubt. That rules out: {days_of(@others)}."
    </p>
  }
  if not @leaning.is_empty() {
    <p class="alert">
      "A check isn't good if the chain above it passes through the instrument being checked. That rules out: {days_of(@leaning)}."
    </p>
  }
}

// So would doubt that comes back after the next good check.
view Revived(spell: Spell) {
  live checks = logbook.audit.revived(spell)

  if not @checks.is_empty() {
    <p class="alert">
      "A certificate from before the drift can't vouch for the instrument again. So the doubt comes back after the next good check, whenever one of these is in use: {days_of(@checks)}."
    </p>
  }
}

// Draws how the doubt runs down from the drifted instrument to `readings`.
view Spread(spell: Spell, readings: List<Reading>) {
  live lanes =
    lanes_above(logbook.lab, [spell.finding.instrument] + readings.map(it => it.instrument))
  live axis =
    Axis.around(logbook.lab, @lanes, [spell.finding.found_on] + readings.map(it => it.taken_on))
  live frame = Frame { axis: @axis, lanes: @lanes }

  <section class="plot" aria-label="How the doubt spreads">
    <Chart frame={@frame} label="The chains of the readings in doubt">
      for i, chain in stairs_for(logbook.audit, readings.map(it => it.use())) key i {
        <Stairs
          frame={@frame}
          chain={chain}
          has_dates={false}
          has_risers={not @frame.is_crowded()}
        />
      }
      // Outside a <g> of this view's own, these would be HTML links, and wouldn't be drawn.
      <g>
        for reading in readings {
          <a
            href={places.of_reading(reading.id)}
            aria-label="Trace {reading.subject}"
            data-tip={reading.subject}
            tabindex="-1"
          >
            <circle
              class="reading"
              cx="{@axis.x(reading.taken_on)}%"
              cy={@frame.y(reading.instrument)}
              r="7"
            />
          </a>
        }
      </g>
    </Chart>
    <Legend has_focus={false}><li><span class="reading"></span>"Reading in doubt"</li></Legend>
    <CrowdedNote frame={@frame}/>
  </section>
}

view DoubtTable(spell: Spell, readings: List<Reading>) {
  live rows = readings.map(it => Row {
    id: Int(it.id),
    subject: it.subject,
    value: figures.value_of(it),
    taken_on: it.taken_on,
    route: route(spell, it),
  })

  live columns = [
    data_table.column("subject", "Reading", cell_class: "wrap"),
    data_table.column("value", "Value", sortable: false),
    data_table.column("taken_on", "Taken"),
    data_table.column("route", "How the doubt reached it", cell_class: "wrap"),
  ]
  live table = data_table.table(@rows, row => "{row.id}", @columns, default_sort: "taken_on")

  <section>
    <header>
      <h2>"{readings.size.with_noun("reading")} in doubt"</h2>
      <button disabled={readings.is_empty()} on.click={download_list(spell, readings)}>
        <Icon name={icons.download}/>"Download CSV"
      </button>
    </header>
    if readings.is_empty() {
      <p class="muted">"No reading rests on this instrument during those days."</p>
    } else {
      <data_table.Table table={@table} label="Readings in doubt">
        view cell(row, field) {
          match field {
            "subject" => <a class="row-link" href={places.of_reading(ReadingId(row.id))}>
              {row.subject}
            </a>
            "taken_on" => "{locale.date(row.taken_on)}"
            else => "{@table.cell_text(row, field)}"
          }
        }
      </data_table.Table>
      if @rows.size > 10 { <data_table.Footer table={@table}/> }
    }
  </section>
}

fn download_list(spell: Spell, readings: [Reading]) {
  var sheet = csv.Writer.for_people(',', [:words, :general, :words, :words, :general, :words])
  sheet.write_row(["Reading", "Value", "Unit", "Instrument", "Taken", "How the doubt reached it"])
  for reading in readings {
    (tag, day) = (logbook.tag(reading.instrument), "{reading.taken_on}")
    sheet.write_row([reading.subject, reading.value, reading.unit, tag, day, route(spell, reading)])
  }

  // Excel needs the byte-order mark to read UTF-8.
  name = "in-doubt-{logbook.tag(spell.finding.instrument)}-{spell.finding.found_on}.csv"
  Files.download(File(["\u{feff}{sheet.take_text()}"], name))
}

// Names the instruments from the one that drifted down to the one that was read.
fn route(spell: Spell, reading: Reading) -> Text {
  chain = logbook.audit.chain(reading.use())
  top = spell.lowest_doubt(chain) else panic("the reading is in doubt")
  if top == 0 { return "Read from it directly" }
  chain.uses()[..top + 1].reversed().map(use => logbook.tag(use.instrument)).join(" → ")
}
