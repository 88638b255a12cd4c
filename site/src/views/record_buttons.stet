// The buttons that edit and delete a record. Deleting doesn't ask first, since it can be undone.
import icons { Icon }
import ../editor
import ../rules/records { Record }

pub view RecordButtons(record: Record, name: Str) {
  <div class="record-buttons">
    <button
      class="ghost icon"
      aria-label="Edit {name}"
      data-tip="Edit"
      on.click={editor.correct(record)}
    >
      <Icon name={icons.pencil}/>
    </button>
    <button
      class="ghost icon"
      aria-label="Delete {name}"
      data-tip="Delete"
      on.click={editor.delete(record, name)}
    >
      <Icon name={icons.trash}/>
    </button>
  </div>
}
