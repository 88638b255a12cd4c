// Every instrument as it stands today, or the one that's open.
import fields
import locale
import text_search
import time { Date }
import unicode
import extra/data_table { DataTable }
import widgets/tabs
import ../editor
import ../figures
import ../logbook
import ../places
import ../rules/audit { Standing }
import ../rules/records { Instrument, InstrumentId, Use }
import ../timeline { Axis, lanes_above }
import ../today
import ./chart { Chart, CrowdedNote, Frame, Legend, Links }
import ./import_dialog { ImportButton }
import ./instrument { InstrumentSheet }
import ./labels { Blank, NotFound, StandingBadge, standing_options }

const days_of_notice = 60

table Layout | label: Str {
  timeline   | "Timeline"
  list       | "Table"
}

data Row { id: Int, tag: Text, name: Text, expires_on: Date?, combined: Int?, standing: Standing }
Row is fields.Fields

// These are kept out here, so that they're the same on coming back from an instrument.
var layout = Layout.timeline
var search = ""

pub view InstrumentsScreen() {
  <div>
    if places.open_id is some(id) {
      if logbook.lab.instrument(InstrumentId(id)) is some(instrument) {
        <InstrumentSheet key={id} instrument={instrument}/>
      } else {
        <NotFound noun="instrument"/>
      }
    } else if logbook.lab.instruments.is_empty() {
      <Blank title="No instruments yet">
        <p>"Begin with a reference standard, and work down."</p>
        <ImportButton/>
      </Blank>
    } else {
      <Overview/>
    }
  </div>
}

view Overview() {
  live rows = logbook.lab.instruments.map(it => row_for(it))

  <article class="sheet">
    <header>
      <h1>"Instruments"</h1>
      <button on.click={editor.add_instrument()}>"Add instrument"</button>
    </header>
    <dl class="stats">
      for standing in Standing.all {
        <div>
          <dt>"{standing.label} today"</dt><dd>"{@rows.count(it => it.standing == standing)}"</dd>
        </div>
      }
      <div>
        <dt>"Due within {days_of_notice} days"</dt><dd>"{@rows.count(it => is_due(it))}"</dd>
      </div>
    </dl>
    <section>
      <tabs.Tabs
        id="layout"
        aria-label="Layout"
        items={Layout.all}
        selected={@layout}
        on.select={@layout = value}
      >
        view label(choice) { {choice.label} }
      </tabs.Tabs>
      <tabs.Panel id="layout">
        if @layout == :timeline { <Timeline/> } else { <InstrumentTable rows={@rows}/> }
      </tabs.Panel>
    </section>
  </article>
}

fn row_for(instrument: Instrument) -> Row {
  found = logbook.audit.assess(Use { instrument: instrument.id, day: today.date }, 0)
  Row {
    id: Int(instrument.id),
    tag: instrument.tag,
    name: instrument.name,
    expires_on: found.chain.hops.first()?.certificate.last_day_as_of(today.date),
    combined: found.budget?.at_reading,
    standing: found.standing,
  }
}

fn is_due(row: Row) -> Bool {
  row.expires_on is some(day) and time.days_between(today.date, day) <= days_of_notice
}

view Timeline() {
  live wanted = unicode.trim(@search)
  live matches =
    logbook.lab.instruments.filter(it => text_search.contains("{it.tag} {it.name}", @wanted))
  live lanes = lanes_above(logbook.lab, @matches.map(it => it.id))
  live frame = Frame { axis: Axis.around(logbook.lab, @lanes, [today.date]), lanes: @lanes }
  live x = @frame.axis.x(today.date)

  <div class="plot stack">
    <input
      type="search"
      aria-label="Search the timeline"
      placeholder="Search by tag or description"
      value={edit @search}
    />
    if @matches.is_empty() {
      <p class="muted" role="status">"No instrument has that in its tag or description."</p>
    } else {
      <Legend has_focus={false}><li><span class="today"></span>"Today"</li></Legend>
      <CrowdedNote frame={@frame}/>
      <Chart frame={@frame} label="The instruments' certificates">
        <Links frame={@frame}/>
        <line class="today" x1="{@x}%" x2="{@x}%" y1="0" y2={@frame.height()}/>
      </Chart>
    }
  </div>
}

view InstrumentTable(rows: List<Row>) {
  live columns = [
    data_table.column("tag", "Tag"),
    data_table.column("name", "Description", cell_class: "wrap"),
    data_table.column("expires_on", "Valid through"),
    data_table.column("combined", "Combined uncertainty", searchable: false),
    data_table.column("standing", "Standing", options: standing_options()),
  ]
  live table = data_table.table(rows, row => "{row.id}", @columns, default_sort: "expires_on")

  <DataTable table={@table} label="Instruments today">
    view cell(row, field) {
      match field {
        "tag" => <a class="row-link tag" href={places.of_instrument(InstrumentId(row.id))}>
          {row.tag}
        </a>
        "expires_on" => if row.expires_on is some(day) {
          <span class.warning={is_due(row)}>{locale.date(day)}</span>
        } else {
          <span class="muted">"None in force"</span>
        }
        "combined" => if row.combined is some(total) {
          "± {figures.rounded(total)}"
        } else {
          <span class="muted">"Unknown"</span>
        }
        "standing" => <StandingBadge standing={row.standing}/>
        else => "{row.name}"
      }
    }
  </DataTable>
}
