fn on_monday(weeks: List<Week>, from_hour: Int, to_hour: Int) -> Meeting {
  Meeting { day: :monday, weeks, starts: from_hour * 60, ends: to_hour * 60 }
}

test "meetings clash only if they overlap on the same day of the same week" {
  evening = on_monday([:first, :third], 18, 20)
  expect evening.clashes_with(on_monday([:third], 19, 21), 0)
  expect evening.clashes_with(on_monday([:first], 9, 22), 0)
  expect not evening.clashes_with(on_monday([:second, :last], 19, 21), 0)
  expect not evening.clashes_with(Meeting { ..evening, day: :friday }, 0)
}

test "one meeting may follow another at once, unless the council wants a gap" {
  (early, late) = (on_monday([:first], 16, 18), on_monday([:first], 18, 20))
  expect not early.clashes_with(late, 0)
  expect early.clashes_with(late, 1) and late.clashes_with(early, 1)
  expect not early.clashes_with(on_monday([:first], 19, 20), 60)
}

test "a gap is kept overnight too" {
  late = on_monday([:first], 19, 22)
  next_morning = Meeting { ..on_monday([:first], 8, 9), day: :tuesday }
  expect late.clashes_with(next_morning, 11 * 60) and next_morning.clashes_with(late, 11 * 60)
  expect not late.clashes_with(next_morning, 10 * 60)
}

test "the fourth Monday is often the last" {
  expect on_monday([:fourth], 18, 20).clashes_with(on_monday([:last], 18, 20), 0)
}

test "a meeting's weeks are written in order" {
  expect on_monday([:third, :first], 9, 11).text() == "1st & 3rd Mon, 09:00–11:00"
  expect on_monday(Week.all.list(), 18, 20).text() == "every Mon, 18:00–20:00"
}
