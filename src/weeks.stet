// GPS weeks and their dates. Nothing here knows about requests or stored data. Dates and times are
// in GPS time, which has no leap seconds.
import time { Date, TimeOfDay }

// Week 0 began on Sunday, January 6, 1980. This is that day, counted from January 1, 1970.
const epoch_day = 3_657

// The last Saturday whose whole window ends within the year 9999, as a date has to.
const last_pivot_day = 2_925_729

const window_weeks = 1024
const seconds_per_day = 86_400

// A receiver's window is the 1024 weeks that begin with the week of this date.
pub type Pivot = Date
  where epoch_day <= it.day_number() <= last_pivot_day, "must be from 1980-01-06 to 9980-05-17"

// The two numbers that a receiver reports.
pub type WeekCount = Int where 0 <= it <= 1023
pub type SecondsIntoWeek = Int where 0 <= it <= 604_799

// A week's number since 1980, which never rolls over. The last is the last whole week of 9999.
pub type FullWeek = Int where 0 <= it <= 418_461

// The claims use this. It's written apart from the code, so that a slip there fails the proof.
pub spec fn week_of(date: Date) -> Int { (date.day_number() - 3_657).floor_div(7) }

fn first_week(pivot: Pivot) -> FullWeek { (pivot.day_number() - epoch_day) / 7 }

pub fn last_week(pivot: Pivot) -> FullWeek {
  claim result == week_of(pivot) + 1023

  first_week(pivot) + window_weeks - 1
}

// How many weeks of the window come after today's. That's negative once the window has run out.
pub fn weeks_left_on(today: Date, pivot: Pivot) -> Int {
  claim week_of(today) + result == week_of(pivot) + 1023

  last_week(pivot) - (today.day_number() - epoch_day).floor_div(7)
}

// How many weeks at the end of a window count as near its end.
pub type Margin = Int where 1 <= it <= 1024

pub fn start_of_margin(pivot: Pivot, margin: Margin) -> FullWeek {
  claim result + margin == week_of(pivot) + 1024

  last_week(pivot) - margin + 1
}

// The first and last days that a reading can resolve to.
pub data Window { first_day: Date, last_day: Date }

pub fn window(pivot: Pivot) -> Window {
  claim week_of(result.first_day) == week_of(pivot) and result.first_day.weekday() == 7
  claim time.days_between(result.first_day, result.last_day) == 1024 * 7 - 1

  start = epoch_day + first_week(pivot) * 7
  Window {
    first_day: Date.from_day_number(start),
    last_day: Date.from_day_number(start + window_weeks * 7 - 1),
  }
}

// Returns the one week in the pivot's window that a receiver would report as `count`.
pub fn full_week(pivot: Pivot, count: WeekCount) -> FullWeek {
  claim week_of(pivot) <= result < week_of(pivot) + 1024
  claim result % 1024 == count

  first = first_week(pivot)
  first + (count - first).floor_mod(window_weeks)
}

pub data Resolved { full_week: FullWeek, date: Date, time: TimeOfDay }

pub fn resolve(pivot: Pivot, count: WeekCount, seconds: SecondsIntoWeek) -> Resolved {
  claim never panics
  claim week_of(pivot) <= result.full_week < week_of(pivot) + 1024
  claim result.full_week % 1024 == count

  // The date is in that week, and with the time it's exactly `seconds` into it.
  claim week_of(result.date) == result.full_week
  claim ms_into_week(result.date, result.time) == seconds * 1000

  week = full_week(pivot, count)
  Resolved {
    full_week: week,
    date: Date.from_day_number(epoch_day + week * 7 + seconds / seconds_per_day),
    time: TimeOfDay.from_ms_since_midnight((seconds % seconds_per_day) * 1000),
  }
}

// A week begins at midnight on Sunday, which is 7 to `weekday`.
pub spec fn ms_into_week(date: Date, time_of_day: TimeOfDay) -> Int {
  (date.weekday() % 7) * 86_400_000 + time_of_day.ms_since_midnight()
}

// The harm to rule out is a wrong date. Whatever day a receiver's clock really shows, if that's in
// its window, then the registry gives that very day back.
pub proof fn true_date_comes_back(
  pivot: Pivot,
  today: Date,
  count: WeekCount,
  seconds: SecondsIntoWeek,
) {
  require week_of(pivot) <= week_of(today) < week_of(pivot) + 1024
  require count == week_of(today) % 1024, seconds / 86_400 == today.weekday() % 7
  claim resolve(pivot, count, seconds).date == today
}
