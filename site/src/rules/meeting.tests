import random
import time { Date }

fn on_monday(weeks: List<Week>, from_hour: Int, to_hour: Int) -> Meeting {
  Meeting { day: :monday, weeks, starts: from_hour * 60, ends: to_hour * 60 }
}

test "meetings clash only if they overlap on the same day of the same week" {
  evening = on_monday([:first, :third], 18, 20)
  expect evening.clashes_with(on_monday([:third], 19, 21), 0)
  expect evening.clashes_with(on_monday([:first], 9, 22), 0)
  expect not evening.clashes_with(on_monday([:second, :last], 19, 21), 0)
  expect not evening.clashes_with(Meeting { ..evening, day: :friday }, 0)
}

test "one meeting may follow another at once, unless the council wants a gap" {
  (early, late) = (on_monday([:first], 16, 18), on_monday([:first], 18, 20))
  expect not early.clashes_with(late, 0)
  expect early.clashes_with(late, 1) and late.clashes_with(early, 1)
  expect not early.clashes_with(on_monday([:first], 19, 20), 60)
}

test "a gap is kept overnight too" {
  late = on_monday([:first], 19, 22)
  next_morning = Meeting { ..on_monday([:first], 8, 9), day: :tuesday }
  expect late.clashes_with(next_morning, 11 * 60) and next_morning.clashes_with(late, 11 * 60)
  expect not late.clashes_with(next_morning, 10 * 60)
}

test "the fourth Monday is often the last" {
  expect on_monday([:fourth], 18, 20).clashes_with(on_monday([:last], 18, 20), 0)
}

test "a meeting's weeks are written in order" {
  expect on_monday([:third, :first], 9, 11).text() == "1st & 3rd Mon, 09:00–11:00"
  expect on_monday(Week.all.list(), 18, 20).text() == "every Mon, 18:00–20:00"
}

// When each sitting starts and ends, in minutes. Twelve years have every shape of month.
fn sittings(meeting: Meeting) -> List<(Int, Int)> {
  days = Date { year: 2025, month: 1, day: 1 }.through(Date { year: 2036, month: 12, day: 31 })
  var found = List<(Int, Int)>()
  for at, date in days {
    is_last = date.plus_days(7)?.month != date.month
    is_its_week =
      meeting.weeks.any(it => if it == :last { is_last } else { (date.day - 1) / 7 == Int(it) })
    if date.weekday() == Int(meeting.day) + 1 and is_its_week {
      found.push((at * 24 * 60 + meeting.starts, at * 24 * 60 + meeting.ends))
    }
  }

  found
}

fn at_any_hour(edit rng: random.Rng, day: Day, week: Week) -> Meeting {
  starts = rng.below(23)
  Meeting {
    day,
    weeks: [week],
    starts: starts * 60,
    ends: (starts + 1 + rng.below(23 - starts)) * 60,
  }
}

test "two meetings clash just if they'd be too close at some time in a real calendar" {
  set_time_limit(120s)
  (week, other_week, other_day) = (each(Week.all), each(Week.all), each(Day.all))
  var rng = random.new(Int(week) * 100 + Int(other_week) * 10 + Int(other_day))
  for day in [Day.sunday, Day.wednesday] {
    (one, other) = (at_any_hour(edit rng, day, week), at_any_hour(edit rng, other_day, other_week))
    others = sittings(other)
    closest = sittings(one).flat_map(a => others.map(b => max(a.0, b.0) - min(a.1, b.1))).min()
      else panic("one never meets")
    for gap in [0, closest, closest + 1, 24 * 60 - 1].filter_map(it => Minute.of(it)) {
      expect one.clashes_with(other, gap) == (closest < gap)
      expect other.clashes_with(one, gap) == (closest < gap)
    }
  }
}
