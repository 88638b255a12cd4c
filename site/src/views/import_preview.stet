// What an import would add, and what it would do to the readings that are already there.
import fields
import locale
import extra/data_table
import ../logbook
import ../outcome { Outcome }
import ../rules/audit { Standing }
import ../spreadsheet/preview { Change, Preview }
import ../today
import ./labels { StandingBadge }

// `rows` is how many the file has.
pub view PreviewSummary(preview: Preview, rows: Size, ignored: List<Text>) {
  live batch = preview.batch
  live days = @batch.certificates.map(it => it.checked_on) + @batch.readings.map(it => it.taken_on)
  live ahead = @days.count(day => day > today.date)

  <dl class="stats">
    if not @batch.certificates.is_empty() {
      <Count label="New checks" count={@batch.certificates.size}/>
      <Count label="New findings" count={preview.new_findings()}/>
    }
    if not @batch.readings.is_empty() {
      <Count label="New readings" count={@batch.readings.size}/>
      for standing in Standing.all {
        <Count label={standing.label} count={preview.standings.count(it => it == standing)}/>
      }
    }
    <Count label="Skipped rows" count={rows - @batch.certificates.size - @batch.readings.size}/>
  </dl>
  if not @batch.instruments.is_empty() {
    <p class="names">
      <b>"{@batch.instruments.size.with_noun("new instrument")}: "</b>
      {@batch.instruments.map(it => it.tag).join(", ")}
    </p>
  }
  if not ignored.is_empty() {
    <p class="names"><b>"{ignored.size.with_noun("ignored column")}: "</b>{ignored.join(", ")}</p>
  }
  if @ahead > 0 {
    <p class="alert">"Dated in the future: {@ahead.with_noun("row")}."</p>
  }
  if @batch.is_empty() {
    <p class="alert" role="status">"There's nothing to import."</p>
  } else {
    if logbook.is_example {
      <p class="alert">
        "This would be added to the made-up example. To begin afresh, cancel and choose “Start your own”."
      </p>
    }
    <Changes changes={preview.changes}/>
  }
}

view Count(label: Str, count: Int) {
  <div><dt>{label}</dt><dd>{count.with_commas()}</dd></div>
}

data Row { change: Change }
Row is fields.Fields

view Changes(changes: List<Change>) {
  live rows = changes.map(change => Row { change })
  live columns = [
    data_table.column("change.reading.subject", "Reading", cell_class: "wrap"),
    data_table.column("change.before.standing", "Before"),
    data_table.column("change.after.standing", "After"),
  ]
  live table =
    data_table.table(@rows, row => "{Int(row.change.reading.id)}", @columns, is_paged: false)

  if changes.is_empty() {
    <p class="muted">"No existing reading would change."</p>
    return
  }

  <h3>"{changes.size.with_noun("existing reading")} would change"</h3>
  <data_table.Table table={@table} label="Readings that would change" style.max-height="42vh">
    view cell(row, field) {
      reading = row.change.reading
      match field {
        "change.before.standing" => <Result outcome={row.change.before}/>
        "change.after.standing" => <Result outcome={row.change.after}/>
        else => <div>
          <span class="subject">{reading.subject}</span>
          <small>"{logbook.tag(reading.instrument)} · {locale.date(reading.taken_on)}"</small>
        </div>
      }
    }
  </data_table.Table>
}

view Result(outcome: Outcome) {
  <div>
    <span class="outcome">
      <StandingBadge standing={outcome.standing}/>
      if outcome.figures is some(figures) { " " <span class="figure">"± {figures.relative}"</span> }
    </span>
    if outcome.figures is some(figures) { <small>"± {figures.absolute}"</small> }
  </div>
}
