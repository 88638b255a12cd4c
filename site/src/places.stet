// The page's addresses. They're all in the query string, so that any host of plain files will do.
import router
import ./rules/records { CertificateId, DriftId, InstrumentId, ReadingId, Source }

pub table Screen | label: Str {
  readings       | "Readings"
  instruments    | "Instruments"
  drift          | "Drift"
}

pub live screen = Screen.from_name(router.query("show") else "") else :readings
pub live open_id = router.query("id")?.to_int()

// A check may have the same id as a finding that was entered, so it goes by another name.
pub live open_finding: Source? = match router.query("check")?.to_int() {
  some(id) => Source.check(CertificateId(id))
  none => @open_id.map(id => Source.drift(DriftId(id)))
}

pub fn of_screen(wanted: Screen) -> Href { "?show={wanted.name}" }
pub fn of_reading(id: ReadingId) -> Href { "?show=readings&id={Int(id)}" }
pub fn of_instrument(id: InstrumentId) -> Href { "?show=instruments&id={Int(id)}" }

pub fn of_finding(source: Source) -> Href {
  match source {
    :drift(id) => "?show=drift&id={Int(id)}"
    :check(id) => "?show=drift&check={Int(id)}"
  }
}
