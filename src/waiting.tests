import ./changes
import ./samples { at, book, lines, ride, sample_railway }
import ./train { DelayMinutes }

fn with_one_ride() -> State {
  var state = sample_railway()
  book(edit state, "ann", [ride("red-1", "a", "c")])
  state
}

// At b she gets off on platform 1 at 10:20, and leaves from platform 3 at 10:35.
fn with_transfer() -> State {
  var state = sample_railway()
  book(edit state, "ann", [ride("red-1", "a", "b"), ride("blue-1", "b", "d")])
  state
}

fn delay(edit state: State, id: Str, station: Str, minutes: DelayMinutes, clock: Str) {
  run = state.train(id)
  first = run.position_of(station) else panic("it calls there")
  changes.update_train(edit state, id, run.delayed(first, :arrival, minutes), at(clock))
}

test "the time for a report goes by the train's expected time, even for a second one" {
  var state = with_one_ride()
  report(edit state, ("ann", 0), at("09:30"))
  delay(edit state, "red-1", "a", 40, "09:31")
  expect state.meeting(("ann", 0)).is_waiting()
  expect report(edit state, ("ann", 0), at("09:39")) fails :too_early
  report(edit state, ("ann", 0), at(each("09:40", "10:41")))
  expect report(edit state, ("ann", 0), at("10:42")) fails :too_late
}

test "an earlier train that's canceled never gets in" {
  var state = with_transfer()
  changes.set_cancellation(edit state, "red-1", "a", at("09:30"))
  expect report(edit state, ("ann", 2), at("10:25")) fails :earlier_train_not_in
}

test "a passenger who's waiting isn't put on a train that nobody will help them off" {
  var state = with_one_ride()
  changes.remove_shifts(edit state, [("c", "c1")], at("09:30"))
  report(edit state, ("ann", 0), at("09:45"))
  expect lines(state, "ann") == ["10:00 a1 on_hold", "10:40 nobody uncovered"]
}

test "a report outlasts a cancellation, so a late lifting leaves no walk to make" {
  var state = with_one_ride()
  report(edit state, ("ann", 0), at("09:45"))
  changes.set_cancellation(edit state, "red-1", "a", at("09:46"))
  expect state.meeting(("ann", 0)).is_waiting()
  expect state.meeting(("ann", 0)).problems() == [:train_canceled]
  changes.set_cancellation(edit state, "red-1", none, at("09:55"))
  expect lines(state, "ann") == ["10:00 a1 confirmed", "10:40 c1 confirmed"]
}

test "a report outlasts a delay that's entered afterward for the earlier train" {
  var state = with_transfer()
  report(edit state, ("ann", 2), at("10:29"))
  delay(edit state, "red-1", "b", 30, "10:30")
  expect state.meeting(("ann", 2)).is_waiting() and lines(state, "ann")[2] == "10:35 b1 confirmed"
}
