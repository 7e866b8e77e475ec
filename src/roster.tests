import ./samples { during }

fn shift(attendant: Str, starts: Str, ends: Str) -> Shift {
  Shift { attendant, period: during(starts, ends) }
}

test "a shift has to last the whole meeting" {
  roster = Roster {
    shifts: [shift("aki", "09:00", "10:04"), shift("ben", "10:00", "10:05")],
    duties: [],
  }

  expect roster.first_free(during("09:59", "10:04")) == "aki"
  expect roster.first_free(during("10:00", "10:05")) == "ben"
  expect roster.first_free(during("10:01", "10:06")) is none
}

test "an attendant needs time to walk from one meeting to the next, in either order" {
  duty = Duty { attendant: "aki", period: during("10:00", "10:05"), walk: 3m }
  roster = Roster { shifts: [shift("aki", "09:00", "12:00")], duties: [duty] }
  expect roster.is_free("aki", during("10:08", "10:13"))
  expect not roster.is_free("aki", during("10:07", "10:12"))
  expect roster.is_free("aki", during("09:52", "09:57"))
  expect not roster.is_free("aki", during("09:53", "09:58"))
}
