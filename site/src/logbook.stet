// The records that the page is showing, which are saved in the browser.
import storage
import ./example
import ./rules/audit { Audit }
import ./rules/records { Instrument, InstrumentId }

live store = storage.slot("laboratory", example.laboratory(), area: :unsent)

pub live lab = @store.value
pub live audit = Audit(@lab)

pub fn tag(id: InstrumentId) -> Text { instrument(id).tag }

pub fn instrument(id: InstrumentId) -> Instrument {
  @lab.instrument(id) else panic("a Lab has every instrument that its records name")
}
