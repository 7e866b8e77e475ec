// Says who's waiting on a platform, plainly, from the rules in NOTES.md. It shares no logic with
// waiting.stet or journey_walks.stet. A journey in the tests calls at a station once.
import ./audit { Whereabouts }
import ./state { MeetingKey, State }

pub fn is_taken(state: State, key: MeetingKey, now: Moment) -> Bool {
  here = state.meeting(key)
  is_in = key.1 == 0
    or (state.meetings.get((key.0, key.1 - 1)) is some(off)
      and not off.is_canceled
      and off.at <= now)
  key.1 % 2 == 0 and not here.is_canceled and here.at - 1h <= now < here.at + 2m and is_in
}

// What a report is about. `comes_by` is the earlier train, at a transfer.
data Boarding { journey: Text, station: Text, platform: Text, train: Text, comes_by: Text? }

fn boarding_at(state: State, key: MeetingKey) -> Boarding {
  here = state.meeting(key)
  comes_by = state.meetings.get((key.0, key.1 - 1))?.train
  Boarding {
    journey: key.0,
    station: here.station,
    platform: here.platform,
    train: here.train,
    comes_by,
  }
}

pub type Reports { standing: List<Boarding> }

pub fn Reports.new() -> Reports { Reports { standing: [] } }

pub fn Reports.add(edit self, state: State, key: MeetingKey, edit whereabouts: Whereabouts) {
  boarding = boarding_at(state, key)
  @standing.push_unique(boarding)
  if boarding.comes_by is some(train) { whereabouts.left.add((key.0, boarding.station, train)) }
}

pub fn Reports.take_back(edit self, state: State, key: MeetingKey, edit whereabouts: Whereabouts) {
  boarding = boarding_at(state, key)
  @standing.retain(it => it != boarding)
  whereabouts.left.retain(
    ((journey, station, _)) => (journey, station) != (key.0, boarding.station)
  )
}

// Call this after each change. A report stands for as long as all that it's about does, and the
// passenger may then still be where it put them. But it follows a dispatcher's change of train, if
// it would be taken for the new one.
pub fn Reports.audit(
  edit self,
  state: State,
  by_dispatcher: Bool,
  now: Moment,
  edit whereabouts: Whereabouts,
) {
  keys = state.meetings.all().keys()
  for key in keys.filter(key => by_dispatcher and is_taken(state, key, now)) {
    new = boarding_at(state, key)
    for edit report in @standing {
      if new == Boarding { ..report, train: new.train } { report.train = new.train }
    }
  }

  boardings = keys.filter(key => key.1 % 2 == 0).map(key => boarding_at(state, key))
  for gone in @standing.filter(it => not boardings.has(it)) {
    whereabouts.places.get_or_insert((gone.journey, gone.station, :boarding), Set())
      .add(gone.platform)
  }

  @standing.retain(it => boardings.has(it))
  for key in keys {
    expect state.meeting(key).is_waiting()
      == (key.1 % 2 == 0 and @standing.has(boarding_at(state, key)))
  }
}
