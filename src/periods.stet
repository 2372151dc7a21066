// Parts the waits at the day on which the report starts. They've been measured on all the mail by
// then, so a follow-up on that day can't pass for a new request.
import time
import ./ledger { Entry }
import ./schedule { Schedule }

pub data Period {
  waits: List<Entry>,  // those that began on its first day or later
  earlier: List<Entry> = [],
}

pub fn Period.since(first_day: time.Date?, entries: [Entry], hours: Schedule) -> Period {
  first = first_day?.day_number() else return Period { waits: entries }
  Period {
    waits: entries.filter(entry => hours.day_at(entry.wait.since) >= first),
    earlier: entries.filter(entry => hours.day_at(entry.wait.since) < first),
  }
}

// A wait that's still owed is never left out, however early it began.
pub fn Period.left_out(self) -> Size { @earlier.count(entry => not entry.is_owed()) }
