// The stored data, and the ways to look things up in it.
import server/saved_state { Tx }
import server/store
import ./access
import ./booking { Ride }
import ./meeting { Meeting }
import ./period { Period }
import ./roster { Shift, longest_shift }
import ./rules
import ./station { Id, Name, Station }
import ./step_free { Closure }
import ./train { Train }

// An attendant meets passengers at one station.
pub type Job = attendant(Id) | dispatcher
pub data Employee { name: Text, job: Job }

pub data ClosureIndexes { end: store.Index<Moment> }

pub ClosureIndexes is store.Indexes<(Text, Text), Closure> {
  fn add_keys(edit self, _key: (Text, Text), closure: Closure) {
    if closure.ends is some(ends) { @end.add(ends) }
  }
}

pub data TrainIndexes {
  departure: store.Index<(Text, Moment)>,  // by station and expected time
  end: store.Index<Moment>,
}

pub TrainIndexes is store.Indexes<Text, Train> {
  fn add_keys(edit self, _id: Text, run: Train) {
    for stop in run.stops { @departure.add((stop.station, stop.expected.departs)) }
    @end.add(run.ends())
  }
}

pub data ShiftIndexes {
  station: store.Index<(Text, Moment)>,  // and then by when it ends
  end: store.Index<Moment>,
  attendant: store.Index<Text>,
}

pub ShiftIndexes is store.Indexes<(Text, Text), Shift> {
  fn add_keys(edit self, key: (Text, Text), shift: Shift) {
    @station.add((key.0, shift.period.ends))
    @end.add(shift.period.ends)
    @attendant.add(shift.attendant)
  }
}

pub type Note = Text where it.size <= 1_000

// The name and the note are for the attendants. `ends` is when its last meeting is over.
pub data Journey {
  passenger: Text,
  name: Name,
  note: Note,
  ends: Moment,
  rebooked_from: List<Ride>? = none,  // the rides that it had, if it was last moved as stranded
}

pub data JourneyIndexes {
  passenger: store.Index<(Text, Moment)>,  // and then by when it ends
  end: store.Index<Moment>,
}

pub JourneyIndexes is store.Indexes<Text, Journey> {
  fn add_keys(edit self, _id: Text, journey: Journey) {
    @passenger.add((journey.passenger, journey.ends))
    @end.add(journey.ends)
  }
}

// A journey's id, and the meeting's position in that journey.
pub type MeetingKey = (Text, Int)

// Returns the ids of these meetings' journeys, in the order that they first appear.
pub fn journey_ids(keys: [MeetingKey]) -> Set<Text> { Set.of(keys.map(key => key.0)) }

pub data MeetingIndexes {
  station: store.Index<(Text, Moment)>,
  train: store.Index<Text>,
  uncovered: store.Index<Moment>,
  duty: store.Index<(Text, Text, Moment)>,  // by station, attendant and time
}

pub MeetingIndexes is store.Indexes<MeetingKey, Meeting> {
  fn add_keys(edit self, _key: MeetingKey, each: Meeting) {
    @station.add((each.station, each.at))
    @train.add(each.train)
    if not each.is_covered() { @uncovered.add(each.at) }
    if each.attendant is some(attendant) { @duty.add((each.station, attendant, each.at)) }
  }
}

// An attendant set out for another platform. The key says it all: the station, who and when.
pub type OutingKey = (Text, Text, Moment)
pub data Outing {}

pub data OutingIndexes { time: store.Index<Moment> }

pub OutingIndexes is store.Indexes<OutingKey, Outing> {
  fn add_keys(edit self, key: OutingKey, _outing: Outing) { @time.add(key.2) }
}

// An employee's key is their member id. A closure's or a shift's is its station and its id.
pub type State {
  pub employees: store.Table<Text, Employee> = store.Table(),
  pub stations: store.Table<Text, Station> = store.Table(),
  pub closures: store.Table<(Text, Text), Closure, store.InMemory, ClosureIndexes> = store.Table(),
  pub trains: store.Table<Text, Train, store.InMemory, TrainIndexes> = store.Table(),
  pub shifts: store.Table<(Text, Text), Shift, store.InMemory, ShiftIndexes> = store.Table(),
  pub journeys: store.Table<Text, Journey, store.InMemory, JourneyIndexes> = store.Table(),
  pub meetings: store.Table<MeetingKey, Meeting, store.InMemory, MeetingIndexes> = store.Table(),
  pub outings: store.Table<OutingKey, Outing, store.InMemory, OutingIndexes> = store.Table(),
}

pub State is store.Tables

// Returns none for someone who's no longer employed.
pub fn State.name_of(self, employee: Str) -> Text? { @employees.get(employee)?.name }

pub fn State.is_attendant_at(self, user_id: Str, station: Str) -> Bool {
  @employees.get(user_id) is some(employee) and employee.job is :attendant(home) and home == station
}

pub fn State.closures_at(self, station: Str) -> List<Closure> {
  claim every key: (Text, Text) {
    if key.0 == station and @closures.row(key) is some(closure) { result.has(closure) }
  }

  @closures.all().under(station).values()
}

// Returns a station's shifts that last the whole period, with the first to end first.
pub fn State.shifts_through(self, station: Str, period: Period) -> List<Shift> {
  claim every shift in result {
    any key: (Text, Text) { key.0 == station and @shifts.row(key) == shift }
  }

  claim every id: Text {
    if @shifts.row((station, id)) is some(shift) and shift.period.length() <= 48h {
      result.has(shift) or not shift.period.contains(period)
    }
  }

  rows = @shifts_ending(station, period.ends, period.starts + longest_shift)
  rows.filter(((_, shift)) => shift.period.contains(period)).map(((_, shift)) => shift)
}

fn State.shifts_ending(
  self,
  station: Str,
  from: Moment,
  through: Moment,
) -> List<((Text, Text), Shift)> {
  claim every (key, shift) in result { key.0 == station and @shifts.row(key) == shift }
  claim every id: Text {
    if @shifts.row((station, id)) is some(shift) and from <= shift.period.ends <= through {
      result.has(((station, id), shift))
    }
  }

  @shifts.all_by(it => it.station).from((station, from)).through((station, through)).to_list()
}

pub fn State.layout(self, id: Str) -> Station {
  @stations.get(id) else panic("a station is never removed")
}

pub fn State.train(self, id: Str) -> Train {
  @trains.get(id) else panic("a train that's ridden is kept")
}

// Returns where and when the meeting's train is now expected.
pub fn State.place_and_time(self, each: Meeting) -> (Id, Moment) {
  @trains.read(each.train, run => meeting.place_and_time(each.kind, run, each.station))
    else panic("a train that's ridden is kept")
}

// The meeting is at its train's platform, when that's expected to leave or to arrive.
pub spec fn follows_train(state: State, each: Meeting) -> Bool {
  state.trains.row(each.train) is some(run) and any stop in run.stops {
    stop.station == each.station
      and stop.platform == each.platform
      and each.at
        == if each.kind is :boarding { stop.expected.departs } else { stop.expected.arrives }
  }
}

pub fn State.journey(self, id: Str) -> Journey {
  @journeys.get(id) else panic("a meeting has a journey")
}

pub fn State.meeting(self, key: MeetingKey) -> Meeting {
  @meetings.get(key) else panic("the meeting was just found")
}

type JourneysByEnd = store.Iter<Text, Journey, store.InMemory, store.ByIndex<(Text, Moment)>>

pub fn State.journeys_of(self, passenger: Str) -> JourneysByEnd {
  @journeys.all_by(it => it.passenger).under(passenger)
}

pub fn State.meetings_of(self, journey: Str) -> List<Meeting> {
  @meetings.all().under(journey).values()
}

pub fn State.attendants_of(self, journey: Str) -> List<Text?> {
  @meetings_of(journey).map(each => each.attendant)
}

pub fn State.meetings_on(self, train: Str) -> List<MeetingKey> {
  claim every key: MeetingKey { result.has(key) == (@meetings.row(key)?.train == train) }

  @meetings.all_with_key(it => it.train, train).keys()
}

type Duties = store.Iter<MeetingKey, Meeting, store.InMemory, store.ByIndex<(Text, Text, Moment)>>

// An attendant's meetings at a station, in order of time.
pub fn State.duties_of(self, attendant: Str, station: Str) -> Duties {
  @meetings.all_by(it => it.duty).under((station, attendant))
}

type MeetingsByTime = store.Iter<MeetingKey, Meeting, store.InMemory, store.ByIndex<Moment>>

// The dispatchers' list, in order of time.
pub fn State.uncovered_from(self, from: Moment) -> MeetingsByTime {
  @meetings.all_by(it => it.uncovered).from(from)
}

// **No meeting that lacks help is left off the dispatchers' list,** and no other is on it.
pub proof fn uncovered_are_listed(state: State, from: Moment, key: MeetingKey) {
  claim state.uncovered_from(from).keys().has(key)
    == (state.meetings.row(key) is some(each) and from <= each.at and not meeting.has_help(each))
}

// Returns the keys of the meetings that were added, edited or removed, in order.
pub fn State.meetings_changed_since(self, before: State) -> List<MeetingKey> {
  var keys = List<MeetingKey>()
  _ = @meetings.all_changes(before.meetings, (key, _, _) => {
    keys.push(key)
    true
  })

  keys.sorted()
}

// Replaces a saved journey's meetings, and writes only the rows that differ.
pub fn State.save_meetings(edit self, journey: Str, meetings: [Meeting]) {
  claim every index, each in meetings { @meetings.row((journey, index)) == each }
  claim every key: MeetingKey {
    if key.0 != journey { @meetings.row(key) == (old @meetings).row(key) }
  }

  for key in @meetings.all().under(journey).from((journey, meetings.size)).keys() {
    @meetings.remove(key)
  }

  for index, each in meetings {
    if @meetings.read((journey, index), saved => saved == each) != true {
      @meetings.put((journey, index), each)
    }
  }

  ends = meeting.end_of(meetings)
  if not @journeys.update(journey, row => { row.ends = ends }) {
    panic("the journey is saved first")
  }
}

pub fn State.remove_journey(edit self, id: Str) {
  @journeys.remove(id)
  _ = @meetings.remove_range(:under(id))
}

// Returns a station's meetings that overlap or touch the period, in order of time.
pub fn State.meetings_during(self, station: Str, period: Period) -> List<(MeetingKey, Meeting)> {
  claim every key: MeetingKey {
    if @meetings.row(key) is some(each)
        and each.station == station
        and each.period().overlaps(period) {
      result.has((key, each))
    }
  }

  times = meeting.times_within(period)
  @meetings
    .all_by(it => it.station)
    .from((station, times.starts))
    .through((station, times.ends))
    .to_list()
}

// The same, for just the meetings that have this attendant, or that have none.
pub fn State.meetings_with(
  self,
  attendant: Text?,
  station: Str,
  period: Period,
) -> List<MeetingKey> {
  @meetings_during(station, period)
    .filter_map(((key, each)) => if each.attendant == attendant { some(key) } else { none })
}

// Returns a station's meetings that aren't over, in order of time.
pub fn State.live_meetings_at(self, id: Str, now: Moment) -> List<(MeetingKey, Meeting)> {
  longest_way_out = Period { starts: now - 1m * station.max_minutes, ends: now }
  earliest = meeting.times_within(longest_way_out).starts
  var found = @meetings.all_by(it => it.station).under(id).from((id, earliest)).to_list()
  found.retain(((_, each)) => not each.is_over(now))
  found
}

pub const database = saved_state.Database<State>.new()

pub State is saved_state.Stored {
  keeps_members = true
  keeps_jobs = true

  // This runs after every change. If a rule is broken, nothing is saved.
  fn rules(before: State, after: State, edit tx: Tx) {
    kept_staff = tx.keeps_rule(
      "only the admin changes who's employed",
      tx.role >= access.admin_role or rules.has_same_staff(before, after),
    )
    proved require kept_staff

    kept_railway = tx.keeps_rule(
      "only a dispatcher changes the railway",
      access.is_dispatcher(before, tx.user_id, tx.role)
        or rules.has_same_railway(before, after, tx.now),
    )
    proved require kept_railway

    kept_trains = tx.keeps_rule(
      "a train that's booked keeps its timetable",
      rules.keeps_ridden_trains(before, after),
    )
    proved require kept_trains

    kept_platforms =
      tx.keeps_rule("a station keeps its platforms", rules.keeps_platforms(before, after))
    proved require kept_platforms

    rules.guard(before, after, edit tx)
  }
}
