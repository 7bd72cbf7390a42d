// Today's date, where the clerk is.
import locale
import time { Date }
import ./desk
import ./rules/lots { Day }

pub var today = local_today()
pub live day: Day = @today.day_number()

// `today` may be a minute behind, or days behind in a laptop that's just woken. So a date that will
// be saved comes from here.
pub fn local_today() -> Date { locale.local_date(Clock.now()) else time.date(Clock.now()) }

// A page that's left open overnight has to charge the new day's rent. It also looks at the clock
// whenever the book changes, or a slip that's written just after midnight would seem to be ahead.
task follow_the_clock {
  restart on desk.current

  loop {
    @today = local_today()
    await sleep(1m)
  }
}
