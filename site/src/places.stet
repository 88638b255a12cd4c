// The page's addresses. They're all in the query string, so that any host of plain files will do.
import router
import ./rules/records { DriftId, InstrumentId, ReadingId }

pub table Screen | label: Str {
  readings       | "Readings"
  instruments    | "Instruments"
  drift          | "Drift"
}

pub live screen = Screen.from_name(router.query("show") else "") else :readings
pub live open_id = router.query("id")?.to_int()

pub fn of_screen(wanted: Screen) -> Href { "?show={wanted.name}" }
pub fn of_reading(id: ReadingId) -> Href { "?show=readings&id={Int(id)}" }
pub fn of_instrument(id: InstrumentId) -> Href { "?show=instruments&id={Int(id)}" }
pub fn of_drift(id: DriftId) -> Href { "?show=drift&id={Int(id)}" }
