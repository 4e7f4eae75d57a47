// The dialog for one member's details, preferences and conflicts of interest.
import icons { Icon }
import text_search
import extra/sortable { Sortable }
import widgets/combobox
import widgets/dialog
import ../desk
import ../names
import ../rules/council { CommitteeId, Council, Member, MemberId, Refusal }
import ../words
import ./new_members { PartyAndVote }
import ./parts { DialogTitle, IconButton }

pub view MemberForm(id: MemberId, member: Member, on.close) {
  var opened_with = copy member
  var draft = copy member
  var problem: Text? = none

  fn save() {
    others =
      desk.council.members.keys().filter(it => it != id).map(it => desk.council.member_name(it))
    @problem = names.problem(@draft.name, others)
    if @problem is not none { return }

    changed = Member { ..@draft, name: names.tidy(@draft.name) }
    if change(id, @opened_with, council => council.change_member(id, changed)) { on.close() }
  }

  fn remove() {
    if change(id, @opened_with, council => council.remove_member(id)) { on.close() }
  }

  <dialog.AlertDialog aria-label={member.name} on.close={on.close()}>
    <DialogTitle text={member.name} on.close={on.close()}/>
    <form on.submit={save()}>
      <label>"Full name" <input required autofocus value={edit @draft.name}/></label>
      <PartyAndVote party={edit @draft.party} has_vote={edit @draft.has_vote}/>
      if not @draft.has_vote and desk.council.voting_seats_of(id) > 0 {
        <p class="alert warning">
          "Saving this will vacate {words.seats(desk.council.voting_seats_of(id))}."
        </p>
      }
      <Wishes wishes={edit @draft.wishes}/>
      <Bars barred={edit @draft.barred_from}/>
      if @problem is some(problem) { <p class="danger" role="alert">{problem}</p> }
      <footer>
        <button type="button" class="ghost danger" on.click={remove()}>
          "Remove from the council"
        </button>
        <button class="primary">"Save"</button>
      </footer>
    </form>
  </dialog.AlertDialog>
}

// It's refused if another tab has changed the member, since the form would undo that.
fn change(id: MemberId, opened_with: Member, make_change: fn(edit Council) fails Refusal) -> Bool {
  desk.change_members(council => {
    if council.members.get(id) != opened_with { fail Refusal.unknown }
    make_change(edit council)
  })
}

fn committee_name(id: CommitteeId) -> Text { desk.council.committee_name(id) }

data Wish { committee: CommitteeId, name: Text }

view Wishes(edit wishes: List<CommitteeId>) {
  live rows = @wishes.map(committee => Wish { committee, name: committee_name(committee) })

  <fieldset class="wishes">
    <legend>"Preferences"</legend>
    if not @rows.is_empty() {
      <Sortable
        items={@rows}
        id={it => it.committee}
        name={it => it.name}
        label="Preferences"
        on.move={value.apply(edit @wishes, it => it)}
      >
        view row(wish) {
          <div class="wish">
            <span>{wish.name}</span>
            <small class="muted">{words.choice(@wishes.find(wish.committee) else 0)}</small>
            <IconButton
              icon={icons.x}
              class="small"
              label="Withdraw {wish.name}"
              on.click={@wishes.retain(it => it != wish.committee)}
            />
          </div>
        }
      </Sortable>
    }
    <div class="offers" tabindex="-1">
      for id, committee in desk.council.committees if not @wishes.has(id) key id {
        <button
          type="button"
          class="small"
          aria-label="Ask for {committee.name}"
          on.click={@wishes.push(id)}
        >
          <Icon name={icons.plus}/>{committee.name}
        </button>
      }
      if desk.council.committees.is_empty() {
        <small class="muted">"There are no committees to ask for yet."</small>
      }
    </div>
  </fieldset>
}

fn option_for(id: CommitteeId) -> combobox.Option {
  combobox.Option { value: "{Int(id)}", label: committee_name(id) }
}

view Bars(edit barred: List<CommitteeId>) {
  var typed = ""

  live options = desk.council.committees.keys()
    .map(id => option_for(id))
    .filter(it => text_search.contains(it.label, @typed))

  <div class="bars">
    <label for="barred">"May not sit on"</label>
    <combobox.MultiSelect
      id="barred"
      chosen={@barred.map(id => option_for(id))}
      options={@options}
      on.search={@typed = value}
      on.change={@barred = value.filter_map(option => CommitteeId(try option.value.to_int()))}
    />
  </div>
}
