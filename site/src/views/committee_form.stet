// The dialog for a committee's name, size and meetings.
import time { TimeOfDay }
import widgets/dialog
import ../desk
import ../names
import ../rules/council { Committee, CommitteeId, CommitteeSize, Refusal }
import ../rules/meeting { Day, Meeting, Week }
import ./parts { DialogTitle }

// A meeting as it's being entered. With no day, the committee has no set time.
data Schedule { day: Day?, weeks: List<Week>, starts: TimeOfDay?, ends: TimeOfDay? }

data Mistake { message: Text }

fn Schedule.new(meeting: Meeting?) -> Schedule {
  Schedule {
    day: meeting?.day,
    weeks: meeting?.weeks else [:first],
    starts: time_at(meeting?.starts else (18 * 60)),
    ends: time_at(meeting?.ends else (20 * 60)),
  }
}

fn time_at(minute: Int) -> TimeOfDay? { TimeOfDay.of(minute / 60, minute % 60, 0) }

fn minute_of(entered: TimeOfDay?) -> Int {
  at = entered else fail Mistake { message: "Enter when the meeting starts and ends." }
  at.hour * 60 + at.minute
}

fn Schedule.meeting(self) -> Meeting? {
  day = try @day
  (starts, ends) = (minute_of(@starts), minute_of(@ends))
  if @weeks.is_empty() {
    fail Mistake { message: "Choose at least one week of the month." }
  }

  if starts >= ends {
    fail Mistake { message: "A meeting has to end after it starts." }
  }

  Meeting { day, weeks: @weeks, starts, ends }
}

// What the form sets, which leaves out who sits on the committee.
data Details { name: Text, size: CommitteeSize, meeting: Meeting? }

fn details_of(committee: Committee?) -> Details? {
  committee.map(it => Details { name: it.name, size: it.size, meeting: it.meeting })
}

// Both `id` and `committee` are none for a new one.
pub view CommitteeForm(id: CommitteeId?, committee: Committee?, on.close) {
  var opened_with = details_of(committee)
  var name = committee?.name else ""
  var size: CommitteeSize? = committee?.size
  var schedule = Schedule(committee?.meeting)
  var problem: Text? = none

  fn save() {
    @problem = names.problem(@name, names.of_others(desk.council.committees, id, it => it.name))
    if @problem is not none { return }

    meeting = @schedule.meeting() catch mistake {
      @problem = mistake.message
      return
    }

    entered = Details { name: names.tidy(@name), size: @size else return, meeting }
    if store(id, @opened_with, entered) { on.close() }
  }

  title = committee?.name else "New committee"

  <dialog.AlertDialog aria-label={title} on.close={on.close()}>
    <DialogTitle text={title} on.close={on.close()}/>
    <form on.submit={save()}>
      <label>"Name" <input required autofocus value={edit @name}/></label>
      <label>"Seats with a vote" <input inputmode="numeric" required value={edit @size}/></label>
      <ScheduleFields schedule={edit @schedule}/>
      if @problem is some(problem) { <p class="danger" role="alert">{problem}</p> }
      <footer><button class="primary">"Save"</button></footer>
    </form>
  </dialog.AlertDialog>
}

// It's refused if another tab has changed the details, since the form would undo that.
fn store(id: CommitteeId?, opened_with: Details?, entered: Details) -> Bool {
  desk.change(council => {
    if id is some(known) {
      if details_of(council.committees.get(known)) != opened_with { fail Refusal.unknown }
      council.change_committee(known, entered.name, entered.size, entered.meeting)
    } else {
      council.add_committee(entered.name, entered.size, meeting: entered.meeting)
    }
  })
}

view ScheduleFields(edit schedule: Schedule) {
  fn set_week(week: Week, meets: Bool) {
    @schedule.weeks.retain(it => it != week)
    if meets { @schedule.weeks.push(week) }
  }

  <label>
    "Meets on"
    <select value={edit @schedule.day}>
      <option value="">"No set day"</option>
      for day in Day.all { <option value={day.name}>{day.label}</option> }
    </select>
  </label>
  if @schedule.day is not none {
    <fieldset>
      <legend>"Which in the month"</legend>
      <div class="row" style.column-gap="1.25rem">
        for week in Week.all {
          <label>
            <input
              type="checkbox"
              checked={@schedule.weeks.has(week)}
              on.change={set_week(week, checked)}
            />
            {week.label}
          </label>
        }
      </div>
    </fieldset>
    <div class="row">
      <label>"Starts" <input type="time" value={edit @schedule.starts}/></label>
      <label>"Ends" <input type="time" value={edit @schedule.ends}/></label>
    </div>
  }
}
