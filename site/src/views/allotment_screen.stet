// Where each committee's seats are allotted to parties, before anyone is named or from the board.
import icons { Icon }
import ../allotment_notes
import ../desk
import ../rules/council { CommitteeId, PartyId }
import ../rules/keeping
import ../rules/proposal
import ../words
import ./allotment_table { AllotmentTable }
import ./choice { Choice }
import ./choice_field { ChoiceField }
import ./parts { Panel }

pub view AllotmentScreen() {
  live why_not_propose = proposal.why_not(desk.council)
  live why_not_keep = keeping.why_not(desk.council)

  <div class="sheet">
    <Panel
      title="Allotment"
      note="The voting seats that each party is to have on each committee. Changing the table never moves a name."
    >
      view buttons() {
        if desk.council.allotment is not none {
          <button on.click={desk.change(council => council.set_allotment(none))}>
            "Remove the table"
          </button>
        }
        <button
          disabled={@why_not_keep is not none}
          on.click={desk.change(council => council.set_allotment(keeping.of(council)))}
        >
          "Keep the seats as they stand"
        </button>
        <button
          class="primary"
          disabled={@why_not_propose is not none}
          on.click={desk.change(council => council.set_allotment(proposal.of(council)))}
        >
          <Icon name={icons.scale}/>"Propose"
        </button>
      }
      // What stops Propose stops both buttons. Vacant seats are usual here, so they're no alarm.
      if @why_not_propose is some(reason) {
        <p class="alert">{words.refusal(reason)}</p>
      } else if @why_not_keep is some(reason) {
        <p class="muted">{words.refusal(reason)}</p>
      }
      if desk.council.has_outdated_allotment() {
        <p class="alert warning">{words.outdated_allotment}</p>
      }
      if desk.council.allotment is some(kept) {
        if desk.allotment is not none { <MoveForm/><Notes/> }
        <AllotmentTable allotment={kept} parties={kept.strengths.keys()}/>
      } else {
        <p class="empty">"There's no table, so names are placed by the fair ranges."</p>
      }
    </Panel>
  </div>
}

view Notes() {
  live notes = allotment_notes.all(desk.council)

  <div role="status">
    if @notes.is_empty() {
      <p class="muted">"This table is in force, and there's nothing to point out."</p>
    } else {
      <p class="muted">"This table is in force. The council may wish to know that:"</p>
      <ul class="remarks">
        for at, note in @notes key at { <li>{note}</li> }
      </ul>
    }
  </div>
}

view MoveForm() {
  var committee: Choice<CommitteeId>? = none
  var from: Choice<PartyId>? = none
  var to: Choice<PartyId>? = none

  live parties = desk.council.parties.keys()

  fn move_seat() {
    (some(place), some(giver), some(taker)) = (@committee, @from, @to) else return
    desk.change(
      council => council.move_allotted_seat(
        place.id_in(council),
        giver.id_in(council),
        taker.id_in(council),
      )
    )
  }

  <form class="inline-form" on.submit={move_seat()}>
    <ChoiceField
      label="On committee"
      ids={desk.council.committees.keys()}
      chosen={edit @committee}
    />
    <ChoiceField label="From party" ids={@parties} chosen={edit @from}/>
    <ChoiceField label="To party" ids={@parties} chosen={edit @to}/>
    <button disabled={@committee is none or @from is none or @to is none or @from == @to}>
      "Move a seat"
    </button>
  </form>
}
