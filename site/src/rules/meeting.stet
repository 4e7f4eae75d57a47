// When a committee meets each month, and whether someone could attend two meetings.
import json { Json }

pub table Day | label: Str  | short_label: Str {
  monday      | "Monday"    | "Mon"
  tuesday     | "Tuesday"   | "Tue"
  wednesday   | "Wednesday" | "Wed"
  thursday    | "Thursday"  | "Thu"
  friday      | "Friday"    | "Fri"
  saturday    | "Saturday"  | "Sat"
  sunday      | "Sunday"    | "Sun"
}

pub table Week | label: Str {
  first        | "1st"
  second       | "2nd"
  third        | "3rd"
  fourth       | "4th"
  last         | "last"
}

// Minutes since midnight.
pub type Minute = Int where 0 <= it < 24 * 60

pub data Meeting { day: Day, weeks: List<Week>, starts: Minute, ends: Minute }
  where starts < ends and weeks.size > 0

Meeting is Json

// A month has four or five Mondays, so the last is often the fourth too.
fn can_coincide(a: Week, b: Week) -> Bool {
  a == b or (a is :fourth | :last and b is :fourth | :last)
}

// Whether there's a month in which the meetings overlap, or are less than `gap` minutes apart.
pub fn Meeting.clashes_with(self, other: Meeting, gap: Minute) -> Bool {
  spec share_a_week = any a in @weeks {
    any b in other.weeks { can_coincide(a, b) }
  }

  spec time_between = max(@starts, other.starts) - min(@ends, other.ends)
  claim result == (@day == other.day and share_a_week and time_between < gap)

  @day == other.day
    and @starts < other.ends + gap
    and other.starts < @ends + gap
    and @weeks.any(a => other.weeks.any(b => can_coincide(a, b)))
}

// Which of a month's Mondays this is, in a month that has `count` of them.
spec fn position_in_month(week: Week, count: Int) -> Int {
  if week == :last { count } else { Int(week) + 1 }
}

claim every a: Week {
  every b: Week {
    can_coincide(a, b)
      == (position_in_month(a, 4) == position_in_month(b, 4)
        or position_in_month(a, 5) == position_in_month(b, 5))
  }
}

pub fn clock_text(minute: Int) -> Text { "{(minute / 60).zero_pad(2)}:{(minute % 60).zero_pad(2)}" }

pub fn Meeting.hours_text(self) -> Text { "{clock_text(@starts)}–{clock_text(@ends)}" }

pub fn Meeting.weeks_text(self) -> Text {
  weeks = Week.all.filter(week => @weeks.has(week))
  if weeks.size == Week.all.size { return "every" }
  weeks.map(week => "{week.label}").join(if weeks.size == 2 { " & " } else { ", " })
}

// Writes, for example, "1st & 3rd Tue, 18:00–20:00".
pub fn Meeting.text(self) -> Text { "{@weeks_text()} {@day.short_label}, {@hours_text()}" }
