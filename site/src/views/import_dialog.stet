// The dialog in which a spreadsheet is chosen, previewed and imported.
import browser
import fields
import icons { Icon }
import uploads
import extra/data_table
import widgets/dialog
import ../importer
import ../spreadsheet/cells { DateOrder }
import ../spreadsheet/columns { Kind, Problem, labels }
import ../spreadsheet/preview { Preview }
import ../spreadsheet/samples { sample }
import ./import_preview { PreviewSummary }

pub view ImportButton(on.open) {
  <button
    on.click={
      on.open()
      importer.open()
    }
  >
    <Icon name={icons.file_spreadsheet}/>"Import a spreadsheet"
  </button>
}

// It's an AlertDialog, so that a stray click outside doesn't lose the preview.
pub view ImportDialog() {
  if not importer.is_open { return }

  <dialog.AlertDialog
    class="import"
    aria-label="Importing a spreadsheet"
    on.close={importer.close()}
  >
    <div class="stack">
      <h2>"Importing a spreadsheet"</h2>
      if importer.file_name is none { <Guide/> }
      <div class="row">
        <uploads.FileButton
          accept=".csv,text/csv"
          multiple={false}
          on.files={for file in value { importer.choose_file(file) }}
        >
          <Icon name={icons.folder_open}/>
          if importer.file_name is none { "Choose a CSV file" } else { "Choose another file" }
        </uploads.FileButton>
        if importer.file_name is some(name) { <b class="file-name">{name}</b> }
      </div>
      if importer.asks_order { <OrderChoice/> }
      if importer.is_redone {
        <p class="alert warning" role="status">
          "The records have changed since you chose this file, so the preview has been redone."
        </p>
      }
      match importer.stage {
        :no_file | :needs_order => <Buttons preview={none}/>
        :not_text => {
          <p class="alert danger" role="alert">
            "This file can't be read as UTF-8 text, so nothing can be imported. Save it as UTF-8, which Excel calls “CSV UTF-8”, and choose it again."
          </p>
          <Buttons preview={none}/>
        }
        :refused(problems) => {
          <Problems problems={problems}/>
          <Buttons preview={none}/>
        }
        :ready(preview, rows, ignored) => {
          <PreviewSummary preview={preview} rows={rows} ignored={ignored}/>
          <Buttons preview={preview}/>
        }
      }
    </div>
  </dialog.AlertDialog>
}

view Guide() {
  <p>
    "Choose a CSV file in UTF-8, with commas or semicolons. Nothing is saved until you've confirmed a preview, and rows that are already here are skipped. Import checks before their readings."
  </p>
  <div class="kinds">
    for kind in Kind.all {
      <section class="card stack">
        <h3>"A file of {kind.name}"</h3>
        <p>{labels(kind.required())}</p>
        <p class="muted">"Optional: {labels(kind.optional())}"</p>
        <button
          class="small"
          on.click={Files.download(File([sample(kind)], "sample-{kind.name}.csv"))}
        >
          <Icon name={icons.download}/>"Sample of {kind.name}"
        </button>
      </section>
    }
  </div>
  <p class="muted">
    "Against is a tag, or “Reference standard”. An uncertainty needs its % or ppm, and a check's is divided by its k. Other columns are ignored."
  </p>
}

view OrderChoice() {
  <fieldset>
    <legend>"Which comes first in this file's dates?"</legend>
    for order in DateOrder.all {
      <div class="row">
        <label>
          <input
            type="radio"
            name="date-order"
            checked={importer.order == order}
            on.change={importer.choose_order(order)}
          />
          {order.label}
        </label>
        <small class="muted">
          "03/04/2026 is " if order == :day_first { "April 3" } else { "March 4" }
        </small>
      </div>
    }
  </fieldset>
}

data ProblemRow { id: Int, row: Int, column: Text, reason: Text }
ProblemRow is fields.Fields

view Problems(problems: List<Problem>) {
  live rows = List.filled_by(problems.size, id => ProblemRow {
    id,
    row: problems[id].row,
    column: problems[id].column,
    reason: problems[id].reason,
  })

  live columns = [
    data_table.column("row", "Row"),
    data_table.column("column", "Column", cell_class: "wrap"),
    data_table.column("reason", "Problem", cell_class: "wrap"),
  ]
  live table = data_table.table(@rows, row => "{row.id}", @columns, is_paged: false)

  <p class="alert danger" role="alert">
    "This file has {problems.size.with_noun("problem")}, so nothing can be imported. Mend it, and choose it again."
  </p>
  <data_table.Table table={@table} label="Problems" style.max-height="50vh"/>
}

view Buttons(preview: Preview?) {
  <footer>
    <button on.click={importer.close()}>"Cancel"</button>
    <button
      class="primary"
      disabled={preview?.batch.is_empty() else true}
      on.click={if preview is some(shown) { importer.confirm(shown) }}
    >
      "Import"
    </button>
  </footer>
}
