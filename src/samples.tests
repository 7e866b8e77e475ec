// The small railway that the tests share.
import time
import ./period { Period }
import ./station { Id, Minutes, Passage, Station }

// A time such as "10:05", on the day that scenes run. They begin at 09:00.
pub fn at(clock: Str) -> Moment {
  time.parse("2027-03-01T{clock}:00Z") else panic("that's a time")
}

pub fn during(starts: Str, ends: Str) -> Period { Period { starts: at(starts), ends: at(ends) } }

pub fn by_elevator(from: Id, to: Id, elevator: Id, minutes: Minutes) -> Passage {
  Passage { from, to, staff_minutes: 1, step_free_minutes: minutes, elevator }
}

// Platforms 1 and 2 share an island, and platform 3 is across the concourse. From 1 to 3, staff
// take 2 minutes and a wheelchair takes 7.
pub fn sample_station() -> Station {
  Station {
    name: "Sample",
    platforms: ["1", "2", "3"],
    passages: [
      Passage { from: "gate", to: "concourse", staff_minutes: 1, step_free_minutes: 1 },
      by_elevator("concourse", "1", "east", 3),
      Passage { from: "1", to: "2", staff_minutes: 1, step_free_minutes: 1 },
      by_elevator("concourse", "3", "west", 4),
    ],
  }
}
