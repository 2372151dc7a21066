// Parts the waits at the day on which the report starts. They've been measured on all the mail by
// then, so a follow-up on that day can't pass for a new request.
import time
import ./ledger { Entry }
import ./schedule { Schedule }

pub data Period {
  waits: List<Entry>,  // those that began on its first day or later
  earlier: List<Entry> = [],
}

// As the wait began, the desk's clock showed a time before the first day's midnight.
spec fn began_before(entry: Entry, first_day: time.Date?, hours: Schedule) -> Bool {
  first_day is some(day)
    and entry.wait.since + hours.offset_at(entry.wait.since) < day.day_number() * 86_400
}

pub fn Period.since(first_day: time.Date?, entries: [Entry], hours: Schedule) -> Period {
  claim every entry in result.earlier { began_before(entry, first_day, hours) }
  claim every entry in result.waits { not began_before(entry, first_day, hours) }

  // No wait is changed, lost or counted twice.
  claim is_permutation(result.waits + result.earlier, entries)
  claim (result.waits + result.earlier).count(entry => entry.wait.answered_at is none)
    == entries.count(entry => entry.wait.answered_at is none)

  first = first_day?.day_number() else return Period { waits: entries }
  Period {
    waits: entries.filter(entry => hours.day_at(entry.wait.since) >= first),
    earlier: entries.filter(entry => hours.day_at(entry.wait.since) < first),
  }
}

// A wait that's still owed is never left out, however early it began.
pub fn Period.left_out(self) -> Size { @earlier.count(entry => not entry.is_owed()) }
