// The figures along the top of the board. Committee and overall balance each have their own.
import icons { Icon }
import ../desk
import ../findings
import ../rules/balance
import ../rules/finish

pub view Summary() {
  live council = desk.council
  live unbalanced = @council.committees.count(
    (_, committee) => balance.on_committee(@council, committee).misplaced() > 0
  )
  live parties_out = desk.overall.out_of_range().size
  live is_dead_end = finish.is_dead_end(@council)
  live breaches = findings.about(@council, :rules).size
  live excesses = findings.about(@council, :allotment).size
  live vacancies = desk.overall.vacancies
  live in_range = if @vacancies > 0 { "Fair so far" } else { "Fair" }

  <dl class="summary" class.allotted={desk.allotment is not none}>
    <div>
      <dt>"Seats filled"</dt>
      <dd>"{@council.seat_count() - @vacancies} of {@council.seat_count()}"</dd>
    </div>
    <Check
      title="Committee balance"
      faults={@unbalanced}
      good={@in_range}
      bad="{@unbalanced} of {@council.committees.size} out"
    />
    <Check
      title="Overall balance"
      faults={@parties_out + Int(@is_dead_end)}
      good={@in_range}
      bad={
        if @is_dead_end {
          "No fair finish"
        } else {
          "{@parties_out.with_noun("party", "parties")} out"
        }
      }
    />
    <Check
      title="Meetings"
      faults={desk.clashes.size}
      good="No clashes"
      bad={desk.clashes.size.with_noun("clash", "clashes")}
    />
    <Check
      title="Council's rules"
      faults={@breaches}
      good="Kept"
      bad={@breaches.with_noun("breach", "breaches")}
    />
    if desk.allotment is not none {
      <Check
        title="Allotment"
        faults={@excesses}
        good="No faults"
        bad={@excesses.with_noun("fault", "faults")}
      />
    }
    <FirstChoices/>
  </dl>
}

view Check(title: Str, faults: Int, good: Str, bad: Str) {
  <div class={if faults > 0 { "failing" } else { "passing" }}>
    <dt>{title}</dt>
    <dd>
      if faults > 0 {
        <Icon name={icons.triangle_alert}/>{bad}
      } else {
        <Icon name={icons.circle_check}/>{good}
      }
    </dd>
  </div>
}

view FirstChoices() {
  asked = desk.council.members.count((_, member) => not member.wishes.is_empty())
  granted = desk.council.members.count(
    (id, member) => member.wishes.first() is some(wish)
      and desk.council.seat(wish, id)?.has_vote == member.has_vote
  )

  <div><dt>"First choices granted"</dt><dd>"{granted} of {asked}"</dd></div>
}
