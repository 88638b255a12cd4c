// The fields that the forms are made of. Each shows the editor's problem, if that's about it.
import text_search
import time { Date }
import widgets/combobox { Combobox }
import ../editor
import ../entries { Amount, Field }
import ../figures { Scale }
import ../logbook
import ../today

const most_suggestions = 50

fn is_wrong(field: Field) -> Bool { editor.problem?.field == field }

view Labeled(label: Str, field: Field, hint: Str = "", children: view()) {
  <div>
    <label for="field-{field.name}">{label}</label>
    children()
    if editor.problem is some(problem) and problem.field == field {
      <small class="danger" role="alert">{problem.message}</small>
    } else if not hint.is_empty() {
      <small class="muted">{hint}</small>
    }
  </div>
}

pub view TextField(label: Str, field: Field, edit text: Text, ...input) {
  <Labeled label={label} field={field}>
    <input
      id="field-{field.name}"
      aria-label={label}
      autocomplete="off"
      aria-invalid={is_wrong(field)}
      value={edit @text}
      ...
    />
  </Labeled>
}

// Only an expiry is likely to be in the future, so any other such date gets a remark.
pub view DateField(label: Str, field: Field, edit day: Date?) {
  is_odd = field != :expiry and @day is some(chosen) and chosen > today.date

  <Labeled label={label} field={field} hint={if is_odd { "That's in the future." } else { "" }}>
    <input
      id="field-{field.name}"
      aria-label={label}
      type="date"
      aria-invalid={is_wrong(field)}
      value={edit @day}
    />
  </Labeled>
}

pub view InstrumentField(label: Str, field: Field, edit tag: Text) {
  // An exact tag goes first, or Enter after "VG-2" would pick VG-214.
  live exact = logbook.lab.tagged(@tag)?.id
  live matches = logbook.lab.instruments
    .filter(it => text_search.contains("{it.tag} {it.name}", @tag))
    .sorted_by(it => it.id != @exact)

  <Labeled label={label} field={field} hint={logbook.lab.tagged(@tag)?.name else ""}>
    <Combobox
      id="field-{field.name}"
      placeholder="Search by tag or description"
      aria-invalid={is_wrong(field)}
      mode={:auto_highlight}
      text={@tag}
      options={@matches[..min(@matches.size, most_suggestions)]}
      on.input={@tag = value}
      on.pick={
        @tag = value.tag
        editor.forget_problem()
      }
    >
      view row(instrument) {
        <span><span class="tag">{instrument.tag}</span> " {instrument.name}"</span>
      }
    </Combobox>
  </Labeled>
}

pub view AmountField(label: Str, hint: Str, edit amount: Amount) {
  <Labeled label={label} field={:uncertainty} hint={hint}>
    <div class="amount">
      <input
        id="field-uncertainty"
        aria-label={label}
        autocomplete="off"
        aria-invalid={is_wrong(:uncertainty)}
        value={edit @amount.digits}
      />
      <select aria-label="Scale" value={edit @amount.scale}>
        for scale in Scale.all { <option value={scale.name}>{scale.symbol}</option> }
      </select>
    </div>
  </Labeled>
}
