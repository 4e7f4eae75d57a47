// When a committee meets each month, and whether someone could attend two meetings.
import json { Json }

pub table Day | label: Str  | short_label: Str {
  monday      | "Monday"    | "Mon"
  tuesday     | "Tuesday"   | "Tue"
  wednesday   | "Wednesday" | "Wed"
  thursday    | "Thursday"  | "Thu"
  friday      | "Friday"    | "Fri"
  saturday    | "Saturday"  | "Sat"
  sunday      | "Sunday"    | "Sun"
}

pub table Week | label: Str {
  first        | "1st"
  second       | "2nd"
  third        | "3rd"
  fourth       | "4th"
  last         | "last"
}

// Minutes since midnight.
pub type Minute = Int where 0 <= it < 24 * 60

pub data Meeting { day: Day, weeks: List<Week>, starts: Minute, ends: Minute }
  where starts < ends and weeks.size > 0

Meeting is Json

// A month has four or five Mondays, so the last is often the fourth too.
fn can_coincide(a: Week, b: Week) -> Bool {
  a == b or (a is :fourth | :last and b is :fourth | :last)
}

// Whether the day after one that's in the `earlier` week can be in the `later`, perhaps of the next
// month.
table can_follow(earlier: Week, later: Week) -> Bool {
  :first           | :first or :second          => true
  :second          | :second or :third          => true
  :third           | :third or :fourth or :last => true
  :fourth or :last | :fourth or :last or :first => true
  _                | _                          => false
}

// Whether there's a month in which the meetings overlap, or are less than `gap` minutes apart. A
// gap is less than a day, so it reaches no further than the next.
pub fn Meeting.clashes_with(self, other: Meeting, gap: Minute) -> Bool {
  spec share_a_week = any a in @weeks {
    any b in other.weeks { can_coincide(a, b) }
  }

  spec time_between = max(@starts, other.starts) - min(@ends, other.ends)
  claim result
    == ((@day == other.day and share_a_week and time_between < gap)
      or (@can_be_eve_of(other) and other.starts + 24 * 60 - @ends < gap)
      or (other.can_be_eve_of(self) and @starts + 24 * 60 - other.ends < gap))

  if @day != other.day {
    return @runs_into_next_day(other, gap) or other.runs_into_next_day(self, gap)
  }

  @starts < other.ends + gap
    and other.starts < @ends + gap
    and @weeks.any(a => other.weeks.any(b => can_coincide(a, b)))
}

fn Meeting.runs_into_next_day(self, later: Meeting, gap: Minute) -> Bool {
  Int(later.day) == (Int(@day) + 1) % 7
    and later.starts + 24 * 60 < @ends + gap
    and @weeks.any(a => later.weeks.any(b => can_follow(a, b)))
}

spec fn Meeting.can_be_eve_of(self, later: Meeting) -> Bool {
  Int(later.day) - Int(@day) is 1 | -6 and any a in @weeks {
    any b in later.weeks { can_follow(a, b) }
  }
}

// Whether a date is in this week, in a month that has `length` days.
spec fn is_in(week: Week, date: Int, length: Int) -> Bool {
  if week == :last { date > length - 7 } else { (date - 1) / 7 == Int(week) }
}

claim every a: Week {
  every b: Week {
    can_follow(a, b) == any length in 28..=31 {
      any date in 1..=length {
        is_in(a, date, length)
          and if date == length { b == :first } else { is_in(b, date + 1, length) }
      }
    }
  }
}

// Which of a month's Mondays this is, in a month that has `count` of them.
spec fn position_in_month(week: Week, count: Int) -> Int {
  if week == :last { count } else { Int(week) + 1 }
}

claim every a: Week {
  every b: Week {
    can_coincide(a, b)
      == (position_in_month(a, 4) == position_in_month(b, 4)
        or position_in_month(a, 5) == position_in_month(b, 5))
  }
}

pub fn clock_text(minute: Int) -> Text { "{(minute / 60).zero_pad(2)}:{(minute % 60).zero_pad(2)}" }

pub fn Meeting.hours_text(self) -> Text { "{clock_text(@starts)}–{clock_text(@ends)}" }

pub fn Meeting.weeks_text(self) -> Text {
  weeks = Week.all.filter(week => @weeks.has(week))
  if weeks.size == Week.all.size { return "every" }
  weeks.map(week => "{week.label}").join(if weeks.size == 2 { " & " } else { ", " })
}

// Writes, for example, "1st & 3rd Tue, 18:00–20:00".
pub fn Meeting.text(self) -> Text { "{@weeks_text()} {@day.short_label}, {@hours_text()}" }
