// The council's name and its own rules.
import icons
import ../desk
import ../names
import ../rules/breaches
import ../rules/council { CommitteeId, Rules }
import ./choice { Choice }
import ./choice_field { ChoiceField }
import ./double_clicks
import ./parts { IconButton, Panel }

fn change(make_change: fn(edit Rules)) {
  desk.change(council => {
    var rules = council.rules
    make_change(edit rules)
    council.set_rules(rules)
  })
}

pub view RulesScreen() {
  live rules = desk.council.rules

  <div class="sheet rules">
    <Panel title="The council" note="Its name heads this page and the printed report.">
      <label>
        "Council's name"
        <input
          value={desk.council.name}
          on.change={desk.change(council => council.name = names.tidy(value))}
        />
      </label>
    </Panel>
    <Panel title="Seats for each councilor" note="Only seats with a vote are counted.">
      <div class="inline-form">
        <label>
          "At least"
          <input
            type="number"
            min="0"
            value={@rules.fewest_seats}
            on.change={change(it => it.fewest_seats = value)}
          />
        </label>
        <label>
          "At most"
          <input
            type="number"
            min="0"
            placeholder="No limit"
            value={@rules.most_seats}
            on.change={change(it => it.most_seats = value)}
          />
        </label>
      </div>
    </Panel>
    <Panel
      title="Time between meetings"
      note="Two meetings that are closer than this count as a clash."
    >
      <label>
        "Minutes"
        <input
          type="number"
          min="0"
          value={@rules.minutes_between_meetings}
          on.change={change(it => it.minutes_between_meetings = value)}
        />
      </label>
    </Panel>
    <Majority/>
    <KeptApart/>
  </div>
}

view Majority() {
  live is_on = desk.council.rules.majority_keeps_control

  <Panel
    title="Majority"
    note="This applies if one party has more than half of the council's votes."
  >
    <label>
      <input
        type="checkbox"
        role="switch"
        checked={@is_on}
        on.change={change(it => it.majority_keeps_control = checked)}
      />
      "That party has a majority on every committee"
    </label>
    if breaches.controlling_party(desk.council) is some(party) {
      <p>"It applies to {desk.council.party_name(party)}."</p>
    } else if @is_on {
      <p class="muted">"No party has a majority at present."</p>
    }
  </Panel>
}

view KeptApart() {
  var one: Choice<CommitteeId>? = none
  var other: Choice<CommitteeId>? = none

  live committees = desk.council.committees.keys()

  fn add() {
    (some(first), some(second)) = (@one, @other) else return
    is_added = desk.change(council => {
      (a, b) = (first.id_in(council), second.id_in(council))
      var rules = council.rules
      rules.add_pair(min(a, b), max(a, b))
      council.set_rules(rules)
    })

    if is_added { (@one, @other) = (none, none) }
  }

  <Panel
    title="Committees that are kept apart"
    note="Nobody may sit on both of a pair, as when one audits the other."
  >
    <ul class="list" tabindex="-1">
      // Keyed by its place, a bin would take over the next pair, along with a second press.
      for pair in Set.of(desk.council.rules.kept_apart) key pair {
        title = "{desk.council.committee_name(pair.0)} and {desk.council.committee_name(pair.1)}"
        <li>
          <div>{title}</div>
          <IconButton
            icon={icons.trash_2}
            label="Allow both {title}"
            on.click={
              if not double_clicks.is_second(event) {
                change(it => it.kept_apart.retain(kept => kept != pair))
              }
            }
          />
        </li>
      }
    </ul>
    <form class="inline-form" on.submit={add()}>
      <ChoiceField label="One committee" ids={@committees} chosen={edit @one}/>
      <ChoiceField label="The other" ids={@committees} chosen={edit @other}/>
      <button disabled={@one is none or @other is none or @one == @other}>"Keep apart"</button>
    </form>
  </Panel>
}
