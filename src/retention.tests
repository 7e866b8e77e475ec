import ./changes
import ./samples { at, book, ride, sample_railway }

test "a shift is removed 30 days after it ends" {
  var state = sample_railway()
  remove_old(edit state, at("13:00") + 30 * 24h)
  expect state.shifts.size() == 4
  remove_old(edit state, at("13:01") + 30 * 24h)
  expect state.shifts.size() == 0
}

test "the record that an attendant left a platform is removed after 30 days" {
  var state = sample_railway()
  book(edit state, "red", [ride("red-1", "a", "b")])
  book(edit state, "blue", [ride("blue-1", "b", "d")])
  changes.cancel_journey(edit state, "blue", at("10:31"))
  remove_old(edit state, at("10:30") + 30 * 24h)
  expect state.outings.size() == 1
  remove_old(edit state, at("10:31") + 30 * 24h)
  expect state.outings.size() == 0
}
