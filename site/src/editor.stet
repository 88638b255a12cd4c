// Which form is open, and what happens when it's sent.
import router
import time { Date }
import widgets/dialog
import widgets/toasts
import ./entries {
  Amount, CheckEntry, DriftEntry, Entry, ExtensionEntry, InstrumentEntry, Problem, ReadingEntry,
  entry_for, tag_of,
}
import ./figures { Scale }
import ./logbook
import ./places
import ./rules/lab { Lab }
import ./rules/records { Certificate, CertificateId, DriftId, InstrumentId, ReadingId, Record }
import ./today

// `entry` is what the form held when it opened. If it's a correction, that came from `original`.
pub data Form { entry: Entry, original: Record? }

pub var open_form: Form? = none
pub var problem: Problem? = none

pub live is_out_of_date = @open_form is some(form) and form.is_behind(logbook.lab)

// Every form but an extension's names instruments by their tags, so it also falls behind if one of
// those is changed.
fn Form.is_behind(self, lab: Lab) -> Bool {
  original = @original else return false
  lab.version_of(original) != original
    or (@entry is not :extension(_) and entry_for(original, lab) != @entry)
}

pub fn add_instrument() {
  begin(:instrument(InstrumentEntry { id: InstrumentId(new_id()) }))
}

// An instrument is usually checked against the same one as last time, so the form starts with that.
pub fn add_check(instrument: InstrumentId?, day: Date?) {
  earlier = logbook.lab.certificates.filter(it => it.instrument == instrument)
  last = earlier.max_by(it => it.checked_on)
  begin(:check(CheckEntry {
    id: CertificateId(new_id()),
    tag: tag_of(logbook.lab, instrument),
    is_standard: last is some(check) and check.against is none,
    against: tag_of(logbook.lab, last?.against),
    day,
    uncertainty: Amount { scale: Scale.suiting(last?.uncertainty else 0) },
  }))
}

pub fn add_reading(instrument: InstrumentId?) {
  tag = tag_of(logbook.lab, instrument)
  begin(:reading(ReadingEntry { id: ReadingId(new_id()), tag, day: today.date }))
}

pub fn add_drift(instrument: InstrumentId?) {
  tag = tag_of(logbook.lab, instrument)
  begin(:drift(DriftEntry { id: DriftId(new_id()), tag, day: today.date }))
}

pub fn correct(record: Record) { begin(entry_for(record, logbook.lab), original: record) }

// Opens the form for the check's extension, whether or not it has one yet.
pub fn extend(check: Certificate) {
  entry = ExtensionEntry {
    check,
    granted_on: check.extension?.granted_on else today.date,
    through: check.extension?.through,
    reason: check.extension?.reason else "",
  }

  begin(:extension(entry), original: :certificate(check))
}

pub fn remove_extension(check: Certificate) {
  if logbook.save(:certificate(check.unextended()), :certificate(check)) {
    toasts.show("Removed the extension. Undo brings it back.")
  }
}

pub fn close() { @open_form = none }

// Escape also closes the list of instruments, so it's easily pressed once too often.
pub action escape(entry: Entry) {
  skip if running

  if entry != @open_form?.entry {
    is_sure = await dialog.confirm(
      "Discard what you've entered?",
      accept: "Discard",
      decline: "Keep editing",
      is_destructive: true,
    )
    if not is_sure { return }
  }

  close()
}

pub fn forget_problem() { @problem = none }

pub fn submit(entry: Entry) {
  logbook.catch_up()
  if @is_out_of_date { return }
  record = entry.record(logbook.lab) catch found {
    Window.focus("field-{found.field.name}")
    @problem = found
    return
  }

  original = @open_form?.original
  if not logbook.save(record, original) { return }
  if original is none { show(record) }

  // A check may be unticked from the sheet of its own finding, which then has nothing to show.
  if record is :certificate(check)
      and places.open_finding == :check(check.id)
      and not check.was_out_of_tolerance {
    router.replace(places.of_screen(:drift))
  }

  close()
}

pub fn delete(record: Record, name: Str) {
  if not logbook.remove(record) { return }
  toasts.show("Deleted {name}. Undo brings it back.")

  // Any other record is deleted from its own sheet, which now has nothing to show.
  if record is not :certificate(_) { router.replace(places.of_screen(places.screen)) }
}

// Replaces all the records, and asks first if any are the person's own. Returns false if they
// decline.
pub fn start_over(lab: Lab) -> Bool {
  logbook.catch_up()
  if not logbook.is_example and logbook.lab != Lab() {
    is_sure = await dialog.confirm(
      "Replace all your records?",
      detail: "You can undo this only until you leave the page, or another tab saves something. To keep them, download a backup first.",
      accept: "Replace",
      is_destructive: true,
    )
    if not is_sure { return false }
  }

  logbook.replace_all(lab)
  router.replace(places.of_screen(:readings))
  true
}

// A check that mends the chain on the screen is best seen right there.
fn show(record: Record) {
  match record {
    :instrument(it) => router.push(places.of_instrument(it.id))
    :reading(it) => router.push(places.of_reading(it.id))
    :drift(it) => router.push(places.of_finding(:drift(it.id)))
    :certificate(it) =>
      toasts.show("The check of {logbook.tag(it.instrument)} was added.", kind: :success)
  }
}

fn begin(take entry: Entry, original: Record? = none) {
  @open_form = Form { entry, original }
  @problem = none
}

// Ids are random, so that forms that are open in two tabs can't be given the same one.
pub fn new_id() -> Int { Random.below(1 << 50) }
