import ./samples { at, sample_railway }

test "a shift is removed 30 days after it ends" {
  var state = sample_railway()
  remove_old(edit state, at("13:00") + 30 * 24h)
  expect state.shifts.size() == 4
  remove_old(edit state, at("13:01") + 30 * 24h)
  expect state.shifts.size() == 0
}
