// A dialog for the records as a whole: saving them to a file, opening one, and starting over.
import browser
import icons { Icon }
import json
import uploads
import widgets/dialog
import ../editor
import ../example
import ../logbook
import ../rules/lab { Lab, read_backup }
import ../today
import ./import_dialog { ImportButton }

pub view BackupDialog(on.close) {
  var problem: Text? = none
  var unreadable = logbook.unreadable_texts()

  fn switch_to(lab: Lab) {
    if await editor.start_over(lab) { await on.close() }
  }

  action open_backup(file: File) {
    skip if running

    @problem = none
    text = await Files.read_text(file) else ""
    lab = read_backup(text) else {
      @problem =
        "{Files.name(file)} isn't a backup from this page, or it's damaged. Nothing was changed."
      return
    }

    await switch_to(lab)
  }

  <dialog.Dialog aria-label="Your records" on.close={on.close()}>
    <div class="stack">
      <h2>"Your records"</h2>
      <p>
        "They're kept only in this browser. Download a backup to keep them safe, or to give them to a colleague."
      </p>
      <div class="choices"><ImportButton on.open={on.close()}/></div>
      <div class="choices">
        <button
          disabled={logbook.is_unreadable and logbook.is_example}
          on.click={download_backup()}
        >
          <Icon name={icons.download}/>"Download a backup"
        </button>
        <uploads.FileButton
          accept=".json"
          multiple={false}
          on.files={for file in value { open_backup(file) }}
        >
          <Icon name={icons.folder_open}/>"Open a backup"
        </uploads.FileButton>
        <button on.click={await switch_to(Lab())}><Icon name={icons.eraser}/>"Start empty"</button>
        <button on.click={await switch_to(example.laboratory())}>
          <Icon name={icons.atom}/>"Load the example"
        </button>
      </div>
      if not @unreadable.is_empty() {
        <p>
          "Some saved records couldn't be read. Once their text is mended, it can be opened as a backup."
        </p>
        <button on.click={download_unreadable(@unreadable)}>"Download the unreadable text"</button>
      }
      if @problem is some(message) { <p class="alert danger" role="alert">{message}</p> }
      <div class="row"><button class="end" on.click={on.close()}>"Close"</button></div>
    </div>
  </dialog.Dialog>
}

// Stet's own notice doesn't come back once it's dismissed, however many more saves fail.
pub view UnsavedNotice() {
  if logbook.is_unsaved {
    <div class="notice" role="alert">
      <span class="danger">
        "Your latest changes aren't saved, and will be lost when you leave. This browser's storage may be full."
      </span>
      <button class="link" on.click={download_backup()}>"Download them now"</button>
    </div>
  }
}

fn download_backup() {
  logbook.catch_up()
  Files.download(File([json.encode(logbook.lab)], "calibrations-{today.date}.json"))
}

fn download_unreadable(texts: [Text]) {
  for i, text in texts { Files.download(File([text], "unreadable-{i + 1}.json")) }
}
