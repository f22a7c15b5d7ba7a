// Today's date by the workshop's clock.
import locale
import time { Date }

pub var today = read_date()

// One long sleep until midnight would end late if the computer slept too.
task keep_date {
  loop {
    await sleep(1s)
    @today = read_date()
  }
}

pub fn read_date() -> Date {
  locale.local_date(Clock.now()) else panic("A device always knows its own time zone.")
}
