// The date where the reader is. It follows the clock, since a lab's screen may stay open for days.
import locale
import time { Date }

pub var date = local_date()

task follow_clock {
  loop {
    await sleep(1m)
    @date = local_date()
  }
}

fn local_date() -> Date { locale.local_date(Clock.now()) else time.date(Clock.now()) }
