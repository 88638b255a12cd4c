// The spreadsheet that's being imported, and how far it has got.
import browser
import widgets/toasts
import ./editor
import ./logbook
import ./rules/lab { Lab }
import ./spreadsheet/cells { DateOrder }
import ./spreadsheet/columns { Problem }
import ./spreadsheet/preview { Preview }
import ./spreadsheet/rows { batch_from }
import ./spreadsheet/sheet { Sheet }

type Contents = not_text | garbled(Problem) | sheet(Sheet)

// `seen` has the records as they were when the file was chosen.
data Upload { name: Text, contents: Contents, first_id: Int, seen: Lab }

pub type Stage =
  | no_file
  | not_text
  | needs_order
  | refused(List<Problem>)
  | ready(preview: Preview, rows: Size, ignored: List<Text>)

pub var is_open = false
pub var order: DateOrder? = none
var upload: Upload? = none

pub live file_name = @upload?.name
pub live asks_order = @upload?.contents is some(:sheet(sheet)) and sheet.needs_order()
pub live is_redone = @upload is some(upload) and upload.seen != logbook.lab

// This follows the records, so it's redone whenever another tab saves.
pub live stage: Stage = if @upload is some(upload) { stage_of(upload) } else { :no_file }

fn stage_of(upload: Upload) -> Stage {
  match upload.contents {
    :not_text => :not_text
    :garbled(problem) => :refused([problem])
    :sheet(sheet) => {
      if @asks_order and @order is none { return :needs_order }
      batch = batch_from(sheet, logbook.lab, @order, upload.first_id) catch refused {
        return :refused(refused.problems)
      }

      :ready(Preview(logbook.audit, batch), sheet.rows.size, sheet.ignored)
    }
  }
}

pub fn open() { @is_open = true }

pub fn close() {
  choose_file.stop()
  @is_open = false
  @upload = none
}

pub action choose_file(file: File) {
  restart if running

  @upload = none
  text = await Files.read_text(file)
  logbook.catch_up()
  @order = none
  @upload = Upload {
    name: Files.name(file),
    contents: contents_of(text),
    first_id: editor.new_id(),
    seen: logbook.lab,
  }
}

fn contents_of(text: Str?) -> Contents {
  :sheet(Sheet.read(text else return :not_text) catch problem { return :garbled(problem) })
}

pub fn choose_order(chosen: DateOrder) { @order = chosen }

// `shown` is the preview that was last drawn, which is the one that the person agreed to.
pub fn confirm(shown: Preview) {
  logbook.catch_up()
  if not logbook.apply(shown) { return }
  if not logbook.is_unsaved {
    toasts.show("Imported {additions(shown)}. Undo takes it all back.", kind: :success)
  }

  close()
}

fn additions(preview: Preview) -> Text {
  if preview.batch.readings.is_empty() {
    preview.batch.certificates.size.with_noun("check")
  } else {
    preview.batch.readings.size.with_noun("reading")
  }
}
