import ./booking { Wish }
import ./changes
import ./rebooking
import ./samples {
  at, book, change_platform, change_rides, delay, gaps_on_changing, lines, ride, sample_railway,
  sample_train, shift, transfer_rides, wish_to_change, with_one_ride, with_transfer,
}
import ./step_free { Closure }
import ./suggestion
import ./train { DelayMinutes }

fn close(edit state: State, station: Str, elevator: Text, clock: Str) {
  closure = Closure { elevator, starts: at(clock), ends: none }
  changes.add_closure(edit state, station, elevator, closure, at(clock))
}

// When a report is taken, and what it outlasts

test "the time for a report goes by the train's expected time, even for a second one" {
  var state = with_one_ride()
  report(edit state, ("ann", 0), at("09:30"))
  delay(edit state, "red-1", "a", 40, "09:31")
  expect state.meeting(("ann", 0)).is_waiting()
  expect report(edit state, ("ann", 0), at("09:39")) fails :too_early
  report(edit state, ("ann", 0), at(each("09:40", "10:41")))
  expect report(edit state, ("ann", 0), at("10:42")) fails :too_late
}

test "no report is taken at a transfer from a canceled train" {
  var state = with_transfer()
  changes.set_cancellation(edit state, "red-1", "a", at("09:30"))
  expect report(edit state, ("ann", 2), at("10:25")) fails :earlier_train_not_in
}

test "a passenger who's waiting isn't put on a train that nobody will help them off" {
  var state = with_one_ride()
  changes.remove_shifts(edit state, [("c", "c1")], at("09:30"))
  report(edit state, ("ann", 0), at("09:45"))
  expect lines(state, "ann") == ["10:00 a1 on_hold", "10:40 nobody uncovered"]
}

test "a report outlasts a cancellation, so a late lifting leaves no walk to make" {
  var state = with_one_ride()
  report(edit state, ("ann", 0), at("09:45"))
  changes.set_cancellation(edit state, "red-1", "a", at("09:46"))
  expect state.meeting(("ann", 0)).is_waiting()
  expect state.meeting(("ann", 0)).problems() == [:train_canceled]
  changes.set_cancellation(edit state, "red-1", none, at("09:55"))
  expect lines(state, "ann") == ["10:00 a1 confirmed", "10:40 c1 confirmed"]
}

test "a report outlasts a delay that's entered afterward for the earlier train" {
  var state = with_transfer()
  report(edit state, ("ann", 2), at("10:29"))
  delay(edit state, "red-1", "b", 30, "10:30")
  expect state.meeting(("ann", 2)).is_waiting() and lines(state, "ann")[2] == "10:35 b1 confirmed"
}

// Taking a report back

test "once a report is taken back, the whole walk has to fit in the time that's left" {
  // It takes 4 minutes, and has to be over by 09:57.
  var state = with_one_ride()
  report(edit state, ("ann", 0), at(each("09:45", "09:53")))
  (clock, is_covered) = each(("09:53", true), ("09:54", false), ("10:30", false))
  take_back(edit state, ("ann", 0), at(clock))
  expect state.meeting(("ann", 0)).is_covered() == is_covered
}

test "once a report is taken back, the walk can't take an elevator that has closed meanwhile" {
  var state = with_one_ride()
  report(edit state, ("ann", 0), at("09:45"))
  close(edit state, "a", "east", "09:46")
  take_back(edit state, ("ann", 0), at("09:47"))
  expect state.meeting(("ann", 0)).problems() == [:no_step_free_route]
}

test "a report that's taken back before the passenger sets out leaves no trace" {
  var state = with_one_ride()
  before = state.meetings_of("ann")
  report(edit state, ("ann", 0), at("09:10"))
  take_back(edit state, ("ann", 0), at("09:11"))
  expect state.meetings_of("ann") == before
}

test "a passenger who was reported by mistake may be on a way out that they were shown meanwhile" {
  var state = with_transfer()
  changes.remove_shifts(edit state, [("d", "d1")], at("09:30"))
  report(edit state, ("ann", 2), at("10:21"))
  changes.add_shift(edit state, "d", "d1", shift("d1"), at("10:23"))
  take_back(edit state, ("ann", 2), at("10:24"))
  expect state.meeting(("ann", 2)).walk is some(given) and given.passed.has("gate")
}

test "where a passenger was reported by mistake doesn't count against their way out" {
  var state = with_transfer()
  close(edit state, "b", "west", "09:30")
  changes.remove_shifts(edit state, [("d", "d1")], at("09:30"))
  report(edit state, ("ann", 2), at("10:25"))
  take_back(edit state, ("ann", 2), at("10:26"))
  expect state.meeting(("ann", 1)).is_covered()
  expect journey_walks.obstacle_to_leaving(state, state.meetings_of("ann"), 1, at("10:27")) is none
}

// Platform changes

test "after a platform change, the walk has to work from where the passenger was reported" {
  // Platform 3 is 5 minutes from the gate, and 7 from platform 1.
  var state = with_one_ride()
  report(edit state, ("ann", 0), at("09:10"))
  (clock, is_covered) = each(("09:50", true), ("09:51", false))
  change_platform(edit state, "red-1", "a", "3", clock)
  expect not state.meeting(("ann", 0)).is_waiting()
  expect state.meeting(("ann", 0)).is_covered() == is_covered
}

test "a report doesn't come back when the train returns to its platform" {
  var state = with_one_ride()
  report(edit state, ("ann", 0), at("09:40"))
  change_platform(edit state, "red-1", "a", "3", "09:41")
  change_platform(edit state, "red-1", "a", "1", "09:55")
  expect state.meeting(("ann", 0)).is_out_of_reach()
}

test "a report outlasts a change to the platform that the earlier train came in at" {
  var state = with_transfer()
  report(edit state, ("ann", 2), at("10:29"))
  change_platform(edit state, "red-1", "b", "2", "10:30")
  expect state.meeting(("ann", 2)).is_waiting()
}

test "where a passenger was reported counts even while the clock has them still getting off" {
  var state = with_transfer()
  report(edit state, ("ann", 2), at("10:20"))
  change_platform(edit state, "blue-1", "b", "1", "10:20")
  expect state.meeting(("ann", 2)).is_covered()
  close(edit state, "b", "west", "10:21")
  expect state.meeting(("ann", 2)).problems() == [:no_step_free_route]
  expect state.meeting(("ann", 1)).problems() == [:no_step_free_route]
}

// Changing the rides, by hand or by a rebooking

test "a waiting passenger can change their stop, though by the clock they missed the connection" {
  var state = sample_railway()
  stops = sample_train([("b", "3", "10:35"), ("c", "1", "10:50"), ("d", "1", "10:55")])
  state.trains.put("blue-1", stops)
  book(edit state, "ann", transfer_rides())
  report(edit state, ("ann", 2), at("10:29"))
  delay(edit state, "red-1", "b", 30, "10:30")
  shorter = [ride("red-1", "a", "b"), ride("blue-1", "b", "c")]
  change_rides(edit state, wish_to_change(state, shorter, "10:40"), "10:40")
  expect state.meeting(("ann", 2)).is_waiting()
}

test "a report doesn't confirm a transfer from another train, which gets in too late" {
  var state = with_transfer()
  report(edit state, ("ann", 2), at("10:21"))
  changes.set_cancellation(edit state, "red-1", "a", at("10:22"))
  expect gaps_on_changing(state, [ride("red-2", "a", "b"), ride("blue-1", "b", "d")], "10:22")
    == ["boarding at b: too_little_time"]
}

test "a passenger who may be stuck where they were reported can't change trains or leave" {
  var state = with_transfer()
  close(edit state, "b", "west", "09:30")
  report(edit state, ("ann", 2), at("10:20"))
  onward = [ride("red-1", "a", "b"), ride("red-2", "b", "c")]
  expect gaps_on_changing(state, onward, each("10:21", "10:25"))
    == ["boarding at b: no_step_free_route"]
  expect gaps_on_changing(state, [ride("red-1", "a", "b")], "10:25")
    == ["alighting at b: no_step_free_route"]
}

test "a rebooking keeps a waiting passenger's train when a later one is canceled" {
  var state = with_transfer()
  close(edit state, "a", "east", "09:40")
  report(edit state, ("ann", 0), at("09:45"))
  changes.set_cancellation(edit state, "blue-1", "b", at("09:50"))
  expect rebooking.rebook_stranded(edit state, at("12:00"), at("09:55")).rebooked == ["ann"]
  expect booking.rides_of(state.meetings_of("ann"))
    == [ride("red-1", "a", "b"), ride("blue-2", "b", "d")]
  expect state.meeting(("ann", 0)).is_waiting()
}

test "a rebooking moves a waiting passenger whose own train is canceled" {
  var state = with_one_ride()
  report(edit state, ("ann", 0), at("09:45"))
  changes.set_cancellation(edit state, "red-1", "a", at("09:50"))
  expect rebooking.rebook_stranded(edit state, at("12:00"), at("09:55")).rebooked == ["ann"]
  expect lines(state, "ann")[0] == "10:30 a1 confirmed" and state.meeting(("ann", 0)).is_waiting()
}

test "a report at a transfer carries over only while they come by the same train, and it's in" {
  var state = with_transfer()
  state.trains.put("red-0", sample_train([("a", "1", "09:50"), ("b", "1", "10:10")]))
  report(edit state, ("ann", 2), at("10:23"))
  close(edit state, "b", "west", "10:23")
  (first, minutes, expected) =
    each<(Text, DelayMinutes, Bool)>(("red-1", 4, true), ("red-1", 5, false), ("red-0", 0, false))
  delay(edit state, "red-1", "b", minutes, "10:23")
  rides = [ride(first, "a", "b"), ride("blue-2", "b", "d")]
  begun: Size = if first == "red-1" { 2 } else { 0 }
  wish = Wish { journey: "ann", rides, begun, by_dispatcher: true }
  is_cut_off = booking.offer(state, wish, at("10:24")) is :gaps(gaps)
    and gaps.any(gap => gap.ride == 1 and gap.problem is :no_step_free_route)
  expect is_cut_off != expected
}

test "a report that has carried over can be taken back, and stays if they missed the old train" {
  var state = with_one_ride()
  report(edit state, ("ann", 0), at("09:45"))
  close(edit state, "a", "east", "09:45")
  rides = [ride("red-2", "a", "c")]
  wish = Wish { journey: "ann", rides, by_dispatcher: true, has_missed: true }
  change_rides(edit state, wish, "10:05")
  take_back(edit state, ("ann", 0), at("10:06"))
  expect state.meeting(("ann", 0)).problems() == [:no_step_free_route]
}

test "the train that a passenger is waiting for is suggested, though its platform is cut off" {
  var state = with_transfer()
  state.trains.put("blue-0", sample_train([("b", "3", "10:33"), ("d", "1", "10:53")]))
  report(edit state, ("ann", 2), at("10:23"))
  close(edit state, "b", "west", "10:23")
  rides = [ride("red-1", "a", "b"), ride("blue-2", "b", "d")]
  expect suggestion.suggest(state, Wish { journey: "ann", rides, begun: 2 }, at("10:24"))
    == booking.rides_of(state.meetings_of("ann"))
}
