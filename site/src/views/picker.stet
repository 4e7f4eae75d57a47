// The dialog in which to choose who gets a seat.
import text_search
import widgets/combobox
import widgets/dialog
import ../desk
import ../rules/placement { Preview }
import ../words
import ./parts { DialogTitle, MemberName }
import ./seating { Opening }

pub view Picker(opening: Opening) {
  var typed = ""

  live candidates =
    placement.candidates(desk.council, opening.committee, opening.has_vote, opening.replacing)
  live matches = @candidates.filter(
    it => text_search.contains(desk.council.member_name(it.placement.member), @typed)
  )

  <dialog.Dialog class="picker" aria-label={title(opening)} on.close={seating.choose_for(none)}>
    <DialogTitle text={title(opening)} on.close={seating.choose_for(none)}/>
    <combobox.Combobox
      aria-label="Find a member"
      placeholder="Type a name. The best fits come first."
      autofocus
      mode={:always_open}
      text={@typed}
      options={@matches}
      no_options="Nobody is available. Names are entered under Members."
      on.input={@typed = value}
      on.pick={seating.place(value.placement)}
    >
      view row(candidate) { <Candidate preview={candidate}/> }
    </combobox.Combobox>
  </dialog.Dialog>
}

fn title(opening: Opening) -> Text {
  committee = desk.council.committee_name(opening.committee)
  if opening.replacing is some(member) {
    return "Replace {desk.council.member_name(member)} on {committee}"
  }

  if opening.has_vote {
    "Fill a seat on {committee}"
  } else {
    "Add someone to {committee}, without a vote"
  }
}

view Candidate(preview: Preview) {
  member = preview.placement.member

  <div class="candidate">
    <MemberName member={member}/>
    <small>{words.seats(desk.council.voting_seats_of(member))}</small>
    <Notes preview={preview}/>
  </div>
}

// What speaks for a placement, and what against it.
pub view Notes(preview: Preview) {
  <span class="notes">
    if preview.wish is some(wish) { <span class="badge success">{words.choice(wish)}</span> }
    if preview.is_owed { <span class="badge primary">"Party is owed a seat"</span> }
    for index, warning in preview.warnings key index {
      <span class="badge danger">{words.warning(desk.council, warning)}</span>
    }
  </span>
}
