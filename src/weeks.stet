// GPS weeks and their dates. Nothing here knows about requests or stored data.
import time { Date }

// Week 0 began on Sunday, January 6, 1980. This is that day, counted from January 1, 1970.
const first_day = 3_657

// The last Saturday whose whole window ends within the year 9999, as a date has to.
const last_pivot_day = 2_925_729

// A receiver's window is the 1024 weeks that begin with the week of this date.
pub type Pivot = Date
  where first_day <= it.day_number() <= last_pivot_day, "must be from 1980-01-06 to 9980-05-17"
