// The sheet for one instrument, with its certificates and the chain that it has today.
import fields
import icons { Icon }
import locale
import extra/data_table
import ../editor
import ../figures
import ../logbook
import ../places
import ../rules/audit { Standing }
import ../rules/records { Certificate, Instrument, InstrumentId, Use }
import ../today
import ./labels { StandingBadge, Tag }
import ./record_buttons { RecordButtons }
import ./tracer { Tracer }
import ./verdict { Verdict }

data Row { check: Certificate, standing: Standing }
Row is fields.Fields

pub view InstrumentSheet(instrument: Instrument) {
  live use = Use { instrument: instrument.id, day: today.date }

  <article class="sheet">
    <header>
      <hgroup><h1>{instrument.tag}</h1><p>{instrument.name}</p></hgroup>
      <div class="row">
        <button on.click={editor.add_check(instrument.id, today.date)}>"Add check"</button>
        <button on.click={editor.add_reading(instrument.id)}>"Add reading"</button>
        <button on.click={editor.add_drift(instrument.id)}>"Report drift"</button>
        <RecordButtons record={:instrument(instrument)} name={instrument.tag}/>
      </div>
    </header>
    <section>
      <h2>"Certificates"</h2>
      <CertificateTable id={instrument.id}/>
      for finding in logbook.lab.findings() if finding.instrument == instrument.id {
        <a href={places.of_finding(finding.source)}>
          "Found to have drifted on {locale.date(finding.found_on)}"
          if finding.source is :check(_) { ", by a check" }
        </a>
      }
    </section>
    <section>
      <h2>"If it were read today"</h2>
      <Verdict chain={logbook.audit.chain(@use)}/>
    </section>
    <Tracer use={@use} own={none}/>
  </article>
}

view CertificateTable(id: InstrumentId) {
  live checks = logbook.lab.certificates.filter(it => it.instrument == id)
  live rows = @checks.map(check => Row { check, standing: logbook.audit.standing_above(check) })
  live columns = [
    data_table.column("check.checked_on", "Checked"),
    data_table.column("check.expires_on", "Expires"),
    data_table.column("extension", "Extension", cell_class: "wrap", has_data: false),
    data_table.column("against", "Against", has_data: false),
    data_table.column("check.uncertainty", "Adds"),
    data_table.column("standing", "Chain above it"),
    data_table.actions_column("Actions", width: 96),
  ]
  live table = data_table.table(
    @rows,
    row => "{Int(row.check.id)}",
    @columns,
    default_sort: "-check.checked_on",
  )

  <data_table.Table table={@table} label="Its certificates" empty="It has never been checked.">
    view cell(row, field) {
      match field {
        "check.checked_on" => {
          <span>{locale.date(row.check.checked_on)}</span>
          if row.check.was_out_of_tolerance {
            " " <span class="badge warning">"Out of tolerance"</span>
          }
        }
        "check.expires_on" => "{locale.date(row.check.expires_on)}"
        "extension" => <ExtensionCell check={row.check}/>
        "against" => if row.check.against is some(better) {
          <Tag id={better}/>
        } else {
          "Reference standard"
        }
        "check.uncertainty" => "{figures.exact(row.check.uncertainty)}"
        "standing" => <StandingBadge standing={row.standing}/>
        else => <RecordButtons
          record={:certificate(row.check)}
          name="the check of {locale.date(row.check.checked_on)}"
        />
      }
    }
  </data_table.Table>
  if @rows.size > 10 { <data_table.Footer table={@table}/> }
}

view ExtensionCell(check: Certificate) {
  name = "the certificate of {locale.date(check.checked_on)}"

  if check.extension is some(given) {
    <div class="extension">
      <div>
        <span>"Through {locale.date(given.through)}"</span>
        <small class="muted">"Granted on {locale.date(given.granted_on)}: “{given.reason}”"</small>
      </div>
      <button
        class="ghost icon"
        aria-label="Edit the extension of {name}"
        data-tip="Edit the extension"
        on.click={editor.extend(check)}
      >
        <Icon name={icons.pencil}/>
      </button>
      <button
        class="ghost icon"
        aria-label="Remove the extension of {name}"
        data-tip="Remove the extension"
        on.click={editor.remove_extension(check)}
      >
        <Icon name={icons.x}/>
      </button>
    </div>
  } else {
    <button class="small" aria-label="Extend {name}" on.click={editor.extend(check)}>
      "Extend"
    </button>
  }
}
