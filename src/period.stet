// Times, and the stretches between them.
import json { Json }

// A time that comes from outside. It's within the years 2000 to 2999, so that any delay or walk
// can be added to it and still be written as a date.
pub type Time = Moment
  where 946_684_800 <= it.seconds() < 32_503_680_000, "must be in the years 2000 to 2999"

// It includes its start, and not its end.
pub data Period is Json { starts: Moment, ends: Moment }

pub fn Period.overlaps(self, other: Period) -> Bool {
  @starts < other.ends and other.starts < @ends
}

pub fn Period.contains(self, other: Period) -> Bool {
  @starts <= other.starts and other.ends <= @ends
}

pub fn Period.widened(self, by: Duration) -> Period {
  Period { starts: @starts - by, ends: @ends + by }
}

pub fn Period.not_before(self, time: Moment) -> Period {
  Period { starts: max(@starts, time), ends: @ends }
}

// This is negative if a delay has put the start after the end.
pub fn Period.length(self) -> Duration { @ends - @starts }
