// A month of meetings, with a column for each day of the week on which any committee meets.
import ../desk
import ../rules/council { CommitteeId }
import ../rules/meeting { Day, Meeting, Week }

data Sitting { key committee: CommitteeId, meeting: Meeting }

fn sittings(day: Day, week: Week) -> List<Sitting> {
  var found = List<Sitting>()
  for id, committee in desk.council.committees {
    usual = committee.meeting else continue
    if usual.day == day and usual.weeks.has(week) {
      found.push(Sitting { committee: id, meeting: Meeting { ..usual, weeks: [week] } })
    }
  }

  found.sorted_by(it => it.meeting.starts)
}

// The names of those for whom this very sitting can clash with another meeting.
fn Sitting.double_booked(self) -> List<Text> {
  var found = List<Text>()
  for clash in desk.clashes {
    if clash.first != @committee and clash.second != @committee { continue }
    other = if clash.first == @committee { clash.second } else { clash.first }
    rival = desk.council.committees.get(other)?.meeting else continue
    name = desk.council.member_name(clash.member)
    if @meeting.clashes_with(rival, desk.council.rules.minutes_between_meetings)
        and not found.has(name) {
      found.push(name)
    }
  }

  found
}

pub view Calendar() {
  live days = Day.all.filter(day => desk.council.committees.any((_, it) => it.meeting?.day == day))

  if @days.is_empty() { <p class="muted">"No committee has a set time yet."</p> }
  <div class="calendar">
    for week in Week.all {
      <div class="week">
        for day in @days {
          <div class="day" id="on-{week.name}-{day.name}">
            <h3 class="eyebrow">"{week.label} {day.label}"</h3>
            for sitting in sittings(day, week) { <Entry sitting={sitting}/> }
          </div>
        }
      </div>
    }
  </div>
}

view Entry(sitting: Sitting) {
  names = sitting.double_booked()

  <div class="sitting" class.clashing={not names.is_empty()}>
    <b>{desk.council.committee_name(sitting.committee)}</b>
    <span>{sitting.meeting.hours_text()}</span>
    if not names.is_empty() { <small>"A clash for {names.join(", ")}"</small> }
  </div>
}
