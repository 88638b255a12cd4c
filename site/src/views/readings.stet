// The list of readings, beside the one that's open.
import fields
import locale
import time { Date }
import extra/data_table
import ../logbook
import ../places
import ../rules/audit { Standing }
import ../rules/records { Reading, ReadingId }
import ./labels { NotFound, StandingBadge, standing_options }
import ./reading { ReadingSheet }
import ./welcome { FirstSteps }

data Row { id: Int, subject: Text, tag: Text, taken_on: Date, standing: Standing }
Row is fields.Fields

pub view ReadingsScreen() {
  live readings = logbook.lab.readings
  live open: Reading? = match places.open_id {
    some(id) => @readings.first_where(it => it.id == ReadingId(id))
    none => @readings.last()
  }

  <div class.browser={not @readings.is_empty()}>
    if @open is some(reading) {
      <ReadingSheet key={reading.id} reading={reading}/>
    } else if @readings.is_empty() {
      <FirstSteps/>
    } else {
      <NotFound noun="reading"/>
    }
    if not @readings.is_empty() { <ReadingList open_id={@open?.id}/> }
  </div>
}

view ReadingList(open_id: ReadingId?) {
  live rows = logbook.lab.readings.map(it => Row {
    id: Int(it.id),
    subject: it.subject,
    tag: logbook.tag(it.instrument),
    taken_on: it.taken_on,
    standing: logbook.audit.standing_at(it.use()),
  })

  live columns = [
    data_table.column("taken_on", "Taken", cell_class: "wrap", also_shows: ["subject", "tag"]),
    data_table.column("standing", "Standing", options: standing_options()),
  ]
  live table = data_table.table(@rows, row => "{row.id}", @columns, default_sort: "-taken_on")

  <aside id="readings" aria-label="All readings">
    <h2>"Readings"</h2>
    <div class="row">
      <data_table.Search table={@table}/>
      <data_table.Filter table={@table} field="standing"/>
    </div>
    <data_table.Table
      table={@table}
      label="List of readings"
      empty="There are no readings yet."
      cards={false}
    >
      view cell(row, field) {
        id = ReadingId(row.id)
        if field == "standing" {
          <StandingBadge standing={row.standing}/>
        } else {
          <a
            class="row-link"
            href={places.of_reading(id)}
            aria-current={if open_id == id { "true" }}
          >
            {row.subject}
          </a>
          <small>"{row.tag} · {locale.date(row.taken_on)}"</small>
        }
      }
    </data_table.Table>
    if @rows.size > 10 { <data_table.Footer table={@table}/> }
  </aside>
}
