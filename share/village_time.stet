// Every time is shown by the village's clocks, since an absent owner may be in another time zone.
import time
import tzdata
import zone { Zone }

pub const clocks: Zone = tzdata.load("Europe/London") else panic("England has a time zone")

// Such as "Mon 1 Mar, 09:30".
pub fn day_and_time(moment: Moment) -> Text { clocks.format("%a %-d %b, %H:%M", moment) }

// Such as "1 Mar 2027, 09:30", for a record that may be read years later.
pub fn date_and_time(moment: Moment) -> Text { clocks.format("%-d %b %Y, %H:%M", moment) }

// Such as "1 March 2027".
pub fn long_date(moment: Moment) -> Text { clocks.format("%-d %B %Y", moment) }

pub fn date(moment: Moment) -> time.Date { clocks.to_local(moment).date }
