// The records that the page is showing, which are saved in the browser.
import json
import storage
import extra/undo
import widgets/toasts
import ./example
import ./rules/audit { Audit }
import ./rules/lab { Lab, Refusal }
import ./rules/records { Instrument, InstrumentId, Record }
import ./spreadsheet/preview { Preview }

const storage_key = "laboratory"

var history = undo.History<Lab>.new(max_steps: 100)

// Once another tab has saved something, an undo here would erase it.
live store = storage.slot(
  storage_key,
  example.laboratory(),
  area: :unsent,
  on.outside_change: @history.clear(),
)

pub live lab = @store.value
pub live audit = Audit(@lab)
pub live is_example = @lab == example.laboratory()
pub live is_unreadable = @store.is_unreadable
pub live is_unsaved = @store.has_failed
pub live can_undo = @history.can_undo()
pub live can_redo = @history.can_redo()

pub fn tag(id: InstrumentId) -> Text { instrument(id).tag }

pub fn instrument(id: InstrumentId) -> Instrument {
  @lab.instrument(id) else panic("a Lab has every instrument that its records name")
}

// Returns each saved text that couldn't be read. The slot sets one aside before it saves over it.
pub fn unreadable_texts() -> List<Text> {
  set_aside = Storage.keys(:unsent).filter(key => key.starts_with("{storage_key}.unread"))
  var texts = set_aside.filter_map(key => Storage.get(:unsent, key))
  if Storage.get(:unsent, storage_key) is some(text) and json.try_decode<Lab>(text) is none {
    texts.push(text)
  }

  texts
}

// These three return false, and say why, if they're refused.
pub fn save(record: Record, replacing: Record?) -> Bool { change(it => it.save(record, replacing)) }
pub fn remove(record: Record) -> Bool { change(it => it.remove(record)) }
pub fn apply(preview: Preview) -> Bool { change(it => preview.apply(edit it)) }

// Takes in anything that another tab saved while this one wasn't listening.
pub fn catch_up() { @store.read_again() }

pub fn replace_all(other: Lab) { _ = change(it => it = copy other) }

pub fn step_back() {
  var restored = copy @lab
  if @history.undo(edit restored) { restore(restored) }
}

pub fn step_forward() {
  var restored = copy @lab
  if @history.redo(edit restored) { restore(restored) }
}

// `set` would erase whatever another tab has saved, if this one hasn't taken that in.
fn restore(restored: Lab) {
  shown = copy @lab
  @store.change(newest => if newest == shown { newest = copy restored })
}

fn change(make_change: pure fn(edit Lab) fails Refusal) -> Bool {
  before = @store.change(newest => {
    unchanged = copy newest
    make_change(edit newest)
    unchanged
  }) catch refusal {
    toasts.show(explain(refusal), kind: :error)
    return false
  }

  if before != @lab { @history.record(before) }
  true
}

table explain(refusal: Refusal) -> Str {
  :unknown_instrument => "That instrument has been deleted."
  :tag_has_rival      => "Another instrument has that tag, or one that looks like it."
  :out_of_date        => "Another tab has changed this record."
  :overtaken          => "Another tab has saved something, so nothing was imported."
  :still_in_use       => "An instrument can't be deleted while a check, a reading or a finding names it."
}
