// Who is on shift at a station, and which of them is free for a meeting.
import ./period { Period }

// This lets a search for the shifts at one time look at only a few days of them.
pub const longest_shift = 48h

pub data Shift { attendant: Text, period: Period }

// A meeting that an attendant already has, and the time that they take between its platform and
// that of the meeting to be staffed.
pub data Duty { attendant: Text, period: Period, walk: Duration }

// What's known of a station's staff around the time of one meeting.
pub data Roster { shifts: List<Shift>, duties: List<Duty> }

pub fn Roster.is_free(self, attendant: Str, period: Period) -> Bool {
  claim result == can_take(self, attendant, period)

  @shifts.any(shift => shift.attendant == attendant and shift.period.contains(period))
    and not @duties.any(
      duty => duty.attendant == attendant and period.widened(duty.walk).overlaps(duty.period)
    )
}

pub fn Roster.first_free(self, period: Period) -> Text? {
  claim if result is some(attendant) { can_take(self, attendant, period) }
  claim if result is none {
    every shift in @shifts { not can_take(self, shift.attendant, period) }
  }

  // The harm: nobody is wanted in two places at once.
  claim if result is some(attendant) {
    every duty in @duties {
      if duty.attendant == attendant and duty.walk >= 0s { not duty.period.overlaps(period) }
    }
  }

  shift = try @shifts.first_where(shift => @is_free(shift.attendant, period))
  shift.attendant
}

// One of their shifts lasts the whole meeting, and they can walk to it from each earlier duty, and
// from it to each later one.
spec fn can_take(roster: Roster, attendant: Str, period: Period) -> Bool {
  is_on_shift = any shift in roster.shifts {
    shift.attendant == attendant
      and shift.period.starts <= period.starts
      and period.ends <= shift.period.ends
  }

  is_on_shift and every duty in roster.duties {
    if duty.attendant == attendant {
      duty.period.ends <= period.starts - duty.walk or period.ends + duty.walk <= duty.period.starts
    }
  }
}
