// The small railway that the tests share.
import json
import time
import ./period { Period }
import ./station { Id, Minutes, Passage, Station }
import ./train { Space, Stop, Times, Train }

// A time such as "10:05", on the day that scenes run. They begin at 09:00.
pub fn at(clock: Str) -> Moment {
  time.parse("2027-03-01T{clock}:00Z") else panic("that's a time")
}

pub fn during(starts: Str, ends: Str) -> Period { Period { starts: at(starts), ends: at(ends) } }

pub fn by_elevator(from: Id, to: Id, elevator: Id, minutes: Minutes) -> Passage {
  Passage { from, to, staff_minutes: 1, step_free_minutes: minutes, elevator }
}

// Platforms 1 and 2 share an island, and platform 3 is across the concourse. From 1 to 3, staff
// take 2 minutes and a wheelchair takes 7.
pub fn sample_station() -> Station {
  Station {
    name: "Sample",
    platforms: ["1", "2", "3"],
    passages: [
      Passage { from: "gate", to: "concourse", staff_minutes: 1, step_free_minutes: 1 },
      by_elevator("concourse", "1", "east", 3),
      Passage { from: "1", to: "2", staff_minutes: 1, step_free_minutes: 1 },
      by_elevator("concourse", "3", "west", 4),
    ],
  }
}

// Each stop is a station, a platform and a time. The train has two spaces.
pub fn sample_train(stops: [(Id, Id, Str)]) -> Train {
  Train {
    name: "Local",
    spaces: [Space { car: 2, door: 1 }, Space { car: 7, door: 4 }],
    stops: stops.map(((station, platform, clock)) => {
      times = Times { arrives: at(clock), departs: at(clock) }
      Stop { station, platform, scheduled: times, expected: times }
    }),
  }
}

// The body of the request that saves such a train.
pub fn train_json(stops: [(Id, Id, Str)]) -> Text {
  items = stops.map(((station, platform, clock)) => {
    json.object()
      .put("station", station)
      .put("platform", platform)
      .put("departs", at(clock))
      .finish()
  })

  `{"name":"Local","spaces":[{"car":2,"door":1},{"car":7,"door":4}],"stops":[`
    + items.join(",")
    + "]}"
}
