// The records that the page is showing, which are saved in the browser.
import storage
import widgets/toasts
import ./example
import ./rules/audit { Audit }
import ./rules/lab { Refusal }
import ./rules/records { Instrument, InstrumentId, Record }

live store = storage.slot("laboratory", example.laboratory(), area: :unsent)

pub live lab = @store.value
pub live audit = Audit(@lab)

pub fn tag(id: InstrumentId) -> Text { instrument(id).tag }

pub fn instrument(id: InstrumentId) -> Instrument {
  @lab.instrument(id) else panic("a Lab has every instrument that its records name")
}

// Returns false, and says why, if the record is refused.
pub fn save(record: Record) -> Bool {
  @store.change(it => it.save(record)) catch refusal {
    toasts.show(explain(refusal), kind: :error)
    return false
  }

  true
}

table explain(refusal: Refusal) -> Str {
  :unknown_instrument => "That instrument has been deleted."
  :tag_taken          => "Another instrument has that tag."
  :still_in_use       => "An instrument can't be deleted while a check, a reading or a finding names it."
}
