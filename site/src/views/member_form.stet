// The dialog for one member's details, preferences and conflicts of interest.
import widgets/dialog
import ../desk
import ../names
import ../rules/council { Council, Member, MemberId, Refusal }
import ../words
import ./bars_field { Bars, BarsField }
import ./choice
import ./parts { DialogTitle }
import ./party_and_vote { PartyAndVote }
import ./wishes_field { WishesField }

pub view MemberForm(id: MemberId, member: Member, on.close) {
  var opened_with = copy member
  var name = copy member.name
  var party = member.party.map(it => choice.kept(it))
  var has_vote = member.has_vote
  var wishes = member.wishes.map(it => choice.kept(it))
  var bars = Bars(member.barred_from)
  var problem: Text? = none

  fn save() {
    others = names.of_others(desk.council.members, id, it => it.name)
    @problem = names.problem(@name, others) else @bars.problem()
    if @problem is not none { return }

    barred = @bars.to_save()
    is_saved = change(id, @opened_with, council => {
      changed = Member {
        name: names.tidy(@name),
        party: @party?.id_in(council),
        has_vote: @has_vote,
        wishes: @wishes.map(it => it.id_in(council)),
        barred_from: barred.map(it => it.id_in(council)),
      }

      council.change_member(id, changed)
    })

    if is_saved { on.close() }
  }

  fn remove() {
    if change(id, @opened_with, council => council.remove_member(id)) { on.close() }
  }

  <dialog.AlertDialog aria-label={member.name} on.close={on.close()}>
    <DialogTitle text={member.name} on.close={on.close()}/>
    <form on.submit={save()}>
      <label>"Full name" <input required autofocus value={edit @name}/></label>
      <PartyAndVote party={edit @party} has_vote={edit @has_vote}/>
      if not @has_vote and desk.council.voting_seats_of(id) > 0 {
        <p class="alert warning">
          "Saving this will vacate {words.seats(desk.council.voting_seats_of(id))}."
        </p>
      }
      <WishesField wishes={edit @wishes}/>
      <BarsField bars={edit @bars}/>
      if @problem is some(problem) { <p class="danger" role="alert">{problem}</p> }
      <footer>
        <button type="button" class="ghost danger" on.click={remove()}>
          "Remove from the council"
        </button>
        <button class="primary">"Save"</button>
      </footer>
    </form>
  </dialog.AlertDialog>
}

// It's refused if another tab has changed the member, since the form would undo that.
fn change(id: MemberId, opened_with: Member, make_change: fn(edit Council) fails Refusal) -> Bool {
  desk.change_members(council => {
    if council.members.get(id) != opened_with { fail Refusal.unknown }
    make_change(edit council)
  })
}
