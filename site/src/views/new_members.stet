// The dialog for typing or pasting a party's names.
import widgets/dialog
import ../desk
import ../names
import ../rules/council { Member, PartyId }
import ./choice
import ./parts { DialogTitle }
import ./party_and_vote { PartyAndVote }

pub view NewMembers(on.close) {
  var party = next_party_to_name().map(id => choice.made(id, desk.council))
  var has_vote = true
  var typed = ""
  var problem: Text? = none

  fn add() {
    new_names = @typed.lines().map(line => names.tidy(line)).filter(name => not name.is_empty())
    @problem = first_problem(new_names)
    if @problem is not none { return }

    is_added = desk.change_members(council => {
      party_id = @party?.id_in(council)
      for name in new_names {
        council.add_member(Member { name, party: party_id, has_vote: @has_vote })
      }
    })

    if is_added { on.close() }
  }

  <dialog.AlertDialog aria-label="New members" on.close={on.close()}>
    <DialogTitle text="New members" on.close={on.close()}/>
    <form on.submit={add()}>
      <PartyAndVote party={edit @party} has_vote={edit @has_vote}/>
      <label>
        "Names, one on each line" <textarea rows="6" autofocus value={edit @typed}></textarea>
      </label>
      if @problem is some(problem) { <p class="danger" role="alert">{problem}</p> }
      <footer><button class="primary">"Add"</button></footer>
    </form>
  </dialog.AlertDialog>
}

fn next_party_to_name() -> PartyId? {
  desk.council.parties.keys().min_by(id => desk.council.parties.get(id)?.unnamed == 0)
}

fn first_problem(new_names: [Text]) -> Text? {
  if new_names.is_empty() { return "Enter at least one name." }

  var known = desk.council.members.values().map(member => member.name)
  for name in new_names {
    if names.problem(name, known) is some(problem) { return problem }
    known.push(name)
  }

  none
}
