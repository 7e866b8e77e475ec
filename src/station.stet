// A station's layout, and how long its staff take to walk around it.
import json { Json }
import ./paths { Link, Paths }

const id_characters = ascii_set_where(c => c is 'a'..='z' | 'A'..='Z' | '0'..='9' | '-' | '_')

// The railway's own code for a station, a train, a place in a station or an elevator.
pub type Id = Text
  where 1 <= it.size <= 40 and it.bytes.all(byte => id_characters.has(byte)),
    "must be 1 to 40 letters, digits, - or _"

pub type Name = Text where 1 <= it.size <= 200
pub const max_minutes = 120
pub type Minutes = Int where 1 <= it <= max_minutes

// The place where passengers enter and leave every station.
pub const gate: Id = "gate"

// A way between two places, in either direction. A place is the gate, a platform, or any other
// spot that a passage names, such as a concourse.
pub data Passage is Json {
  from: Id,
  to: Id,
  staff_minutes: Minutes,              // by the stairs, so a closed elevator doesn't change it
  step_free_minutes: Minutes? = none,  // none if a wheelchair can't pass
  elevator: Id? = none,                // the one that a wheelchair needs here
}

pub type Platforms = List<Id> where 1 <= it.size <= 64
pub type Passages = List<Passage> where it.size <= 256

pub data Station is Json {
  name: Name,
  platforms: Platforms,
  passages: Passages,
  gate_minutes: Minutes = 20,  // the time that a passenger is given between the gate and a platform
}

pub type LayoutFault = repeated_platform | platform_is_gate | platform_is_cut_off

pub fn Station.fault(self) -> LayoutFault? {
  if Set.of(@platforms).size != @platforms.size { return :repeated_platform }
  if @platforms.has(gate) { return :platform_is_gate }
  if @staff_walks_from(gate).size != @platforms.size + 1 { return :platform_is_cut_off }
  none
}

pub fn Station.has_platforms_of(self, other: Station) -> Bool {
  other.platforms.all(platform => @platforms.has(platform))
}

// Returns how long an employee takes from `start` to the gate and to each platform that they can
// reach.
pub fn Station.staff_walks_from(self, start: Id) -> Map<Id, Duration> {
  links = @passages.map(passage => {
    Link { from: passage.from, to: passage.to, minutes: u32(passage.staff_minutes) }
  })

  ways = Paths(start, links)
  var walks = Map<Id, Duration>()
  for place in @platforms + [gate] {
    if ways.time_to(place) is some(time) { walks[place] = time }
  }

  walks
}
