// The dialogs in which records are entered and corrected.
import locale
import time
import widgets/dialog
import ../editor
import ../entries { CheckEntry, DriftEntry, ExtensionEntry, InstrumentEntry, ReadingEntry }
import ./form_fields { AmountField, DateField, InstrumentField, TextField }

const out_of_tolerance = "It was found out of tolerance, and was adjusted"

table Term  | label: Str | months: Int {
  half_year | "6 months" | 6
  year      | "1 year"   | 12
  two_years | "2 years"  | 24
}

pub view OpenForm() {
  open = editor.open_form else return

  match open.entry {
    :instrument(start) => <InstrumentForm start={start}/>
    :check(start) => <CheckForm start={start}/>
    :extension(start) => <ExtensionForm start={start}/>
    :reading(start) => <ReadingForm start={start}/>
    :drift(start) => <DriftForm start={start}/>
  }
}

// It's an AlertDialog, so that a stray click outside doesn't lose what's been typed. Each form's
// handlers read its own var, since a parameter would only hold what was last drawn.
view FormDialog(noun: Str, heading: Str? = none, on.save, on.escape, children: view()) {
  title = heading else if editor.open_form?.original is none { "New {noun}" } else { "Edit {noun}" }

  <dialog.AlertDialog aria-label={title} on.close={on.escape()}>
    <form on.submit={on.save()} on.input={editor.forget_problem()}>
      <h2>{title}</h2>
      children()
      if editor.is_out_of_date {
        <p class="alert danger" role="alert">
          "Another tab has changed or deleted this {noun}, or a tag that it names, so it can't be saved. Cancel to see it as it is now."
        </p>
      }
      <footer>
        <button type="button" on.click={editor.close()}>"Cancel"</button>
        <button class="primary">"Save"</button>
      </footer>
    </form>
  </dialog.AlertDialog>
}

view InstrumentForm(start: InstrumentEntry) {
  var entry = start

  <FormDialog
    noun="instrument"
    on.save={editor.submit(:instrument(@entry))}
    on.escape={editor.escape(:instrument(@entry))}
  >
    <TextField label="Tag" field={:tag} placeholder="VG-214" text={edit @entry.tag}/>
    <label>
      "Description" <input placeholder="Cold cathode gauge, arc 2" value={edit @entry.name}/>
    </label>
  </FormDialog>
}

view CheckForm(start: CheckEntry) {
  var entry = start

  fn expire_after(term: Term) {
    @entry.expiry = @entry.day?.plus_months(term.months)?.plus_days(-1)
    editor.forget_problem()
  }

  <FormDialog
    noun="check"
    on.save={editor.submit(:check(@entry))}
    on.escape={editor.escape(:check(@entry))}
  >
    <InstrumentField label="Instrument" field={:tag} tag={edit @entry.tag}/>
    <label>
      <input type="checkbox" checked={edit @entry.is_standard}/>
      "It was certified as a reference standard"
    </label>
    if not @entry.is_standard {
      <InstrumentField label="Checked against" field={:against} tag={edit @entry.against}/>
    }
    <div class="pair">
      <DateField label="Checked on" field={:day} day={edit @entry.day}/>
      <DateField label="Valid through" field={:expiry} day={edit @entry.expiry}/>
    </div>
    <div class="row terms">
      <small class="muted">"Valid for"</small>
      for term in Term.all {
        <button
          type="button"
          class="small"
          disabled={@entry.day is none}
          on.click={expire_after(term)}
        >
          {term.label}
        </button>
      }
    </div>
    <AmountField
      label="Uncertainty it adds"
      hint="The relative standard uncertainty (k = 1) of this check alone."
      amount={edit @entry.uncertainty}
    />
    <div>
      <label>
        <input type="checkbox" checked={edit @entry.was_out_of_tolerance}/>
        {out_of_tolerance}
      </label>
      <small class="muted">
        "That makes it a finding of drift too. If it failed and wasn't adjusted, it has no new certificate, so enter only a finding."
      </small>
    </div>
  </FormDialog>
}

view ExtensionForm(start: ExtensionEntry) {
  var entry = start

  live check = start.check

  <FormDialog
    noun="check"
    heading={if @check.extension is none { "Extend certificate" } else { "Edit extension" }}
    on.save={editor.submit(:extension(@entry))}
    on.escape={editor.escape(:extension(@entry))}
  >
    <p class="muted">
      "The certificate of {locale.date(@check.checked_on)} is itself valid through {locale.date(@check.expires_on)}."
    </p>
    <div class="pair">
      <DateField label="Granted on" field={:day} day={edit @entry.granted_on}/>
      <DateField label="Extended through" field={:expiry} day={edit @entry.through}/>
    </div>
    if @entry.granted_on is some(day) and time.days_between(@check.expires_on, day) > 1 {
      <p class="alert warning" role="status">
        "It won't cover the days between {locale.date(@check.expires_on)} and {locale.date(day)}, when the certificate had expired and hadn't been extended yet."
      </p>
    }
    <TextField
      label="Reason"
      field={:reason}
      placeholder="In the tunnel during a run"
      text={edit @entry.reason}
    />
  </FormDialog>
}

view ReadingForm(start: ReadingEntry) {
  var entry = start

  <FormDialog
    noun="reading"
    on.save={editor.submit(:reading(@entry))}
    on.escape={editor.escape(:reading(@entry))}
  >
    <TextField
      label="What was measured"
      field={:subject}
      placeholder="Beam pipe pressure"
      text={edit @entry.subject}
    />
    <InstrumentField label="Instrument" field={:tag} tag={edit @entry.tag}/>
    <DateField label="Taken on" field={:day} day={edit @entry.day}/>
    <div class="pair">
      <TextField label="Value" field={:value} placeholder="3.2e-9" text={edit @entry.value}/>
      <label>
        "Unit" <input placeholder="mbar" autocapitalize="off" value={edit @entry.unit}/>
      </label>
    </div>
    <AmountField
      label="Its own uncertainty"
      hint="Optional. What noise or resolution adds to this one reading."
      amount={edit @entry.uncertainty}
    />
  </FormDialog>
}

view DriftForm(start: DriftEntry) {
  var entry = start

  <FormDialog
    noun="finding of drift"
    on.save={editor.submit(:drift(@entry))}
    on.escape={editor.escape(:drift(@entry))}
  >
    <InstrumentField label="Instrument" field={:tag} tag={edit @entry.tag}/>
    <DateField label="Found on" field={:day} day={edit @entry.day}/>
    <label>
      "What was found" <textarea placeholder="Optional" value={edit @entry.note}></textarea>
    </label>
    <small class="muted">
      "If a check found it, and it was adjusted, tick “{out_of_tolerance}” on that check instead."
    </small>
  </FormDialog>
}
