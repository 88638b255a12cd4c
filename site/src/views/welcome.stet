// What a newcomer is told, both in the example and in an empty laboratory.
import ../editor
import ../logbook
import ../rules/lab { Lab }
import ../today
import ./import_dialog { ImportButton }
import ./labels { Blank }

pub view ExampleNotice() {
  if logbook.is_unreadable {
    <div class="notice" role="alert">
      <span class="danger">
        "The records saved in this browser couldn't be read"
        if logbook.is_example { ", so this is the example" }
        ". Under Records, you can download their text or open a backup."
      </span>
    </div>
  } else if logbook.is_example {
    <div class="notice">
      <span>
        "This accelerator laboratory is made up. Pick a reading, and follow it back to its standard."
      </span>
      <button class="link" on.click={_ = await editor.start_over(Lab())}>"Start your own"</button>
    </div>
  }
}

pub view FirstSteps() {
  is_bare = logbook.lab.instruments.is_empty()

  <Blank title="Nothing to trace yet">
    <ol>
      <li>
        <span>"List your instruments, from the reference standard down to the gauges."</span>
        <button class.primary={is_bare} on.click={editor.add_instrument()}>"Add instrument"</button>
      </li>
      <li>
        <span>
          "Enter the standard's own certificate, and each check against a better instrument."
        </span>
        <button disabled={is_bare} on.click={editor.add_check(none, today.date)}>
          "Add check"
        </button>
      </li>
      <li>
        <span>"Enter a reading, and see what it was calibrated against."</span>
        <button disabled={is_bare} on.click={editor.add_reading(none)}>"Add reading"</button>
      </li>
    </ol>
    <p>"If your checks and readings are in spreadsheets, there's no need to type them."</p>
    <ImportButton/>
  </Blank>
}
