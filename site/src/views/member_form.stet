// The dialog for one member's details, preferences and conflicts of interest.
import icons { Icon }
import text_search
import extra/sortable { Sortable }
import widgets/combobox
import widgets/dialog
import ../desk
import ../names
import ../rules/choice { Choice }
import ../rules/council { CommitteeId, Council, Member, MemberId, Refusal }
import ../words
import ./double_clicks
import ./new_members { PartyAndVote }
import ./parts { DialogTitle, IconButton }

pub view MemberForm(id: MemberId, member: Member, on.close) {
  var opened_with = copy member
  var name = copy member.name
  var party = member.party.map(it => choice.kept(it))
  var has_vote = member.has_vote
  var wishes = member.wishes.map(it => choice.kept(it))
  var barred = member.barred_from.map(it => choice.kept(it))
  var typed_bar = ""
  var problem: Text? = none

  task notice_losses {
    restart on desk.council

    @wishes = @wishes.map(it => it.as_of(desk.council))
    @barred = @barred.map(it => it.as_of(desk.council))
  }

  fn save() {
    @problem = names.problem(@name, names.of_others(desk.council.members, id, it => it.name))
    if @problem is not none { return }

    var bars = copy @barred
    if committee_called(@typed_bar) is some(committee) {
      choice.add(edit bars, committee, desk.council)
    } else if not names.tidy(@typed_bar).is_empty() {
      @problem = "No committee is called “{names.tidy(@typed_bar)}”. "
        + "Choose one for “May not sit on”, or empty that field."
      return
    }

    is_saved = change(id, @opened_with, council => {
      changed = Member {
        name: names.tidy(@name),
        party: @party?.id_in(council),
        has_vote: @has_vote,
        wishes: @wishes.map(it => it.id_in(council)),
        barred_from: bars.map(it => it.id_in(council)),
      }

      council.change_member(id, changed)
    })

    if is_saved { on.close() }
  }

  fn remove() {
    if change(id, @opened_with, council => council.remove_member(id)) { on.close() }
  }

  <dialog.AlertDialog aria-label={member.name} on.close={on.close()}>
    <DialogTitle text={member.name} on.close={on.close()}/>
    <form on.submit={save()}>
      <label>"Full name" <input required autofocus value={edit @name}/></label>
      <PartyAndVote party={edit @party} has_vote={edit @has_vote}/>
      if not @has_vote and desk.council.voting_seats_of(id) > 0 {
        <p class="alert warning">
          "Saving this will vacate {words.seats(desk.council.voting_seats_of(id))}."
        </p>
      }
      <Wishes wishes={edit @wishes}/>
      <Bars barred={edit @barred} typed={edit @typed_bar}/>
      if @problem is some(problem) { <p class="danger" role="alert">{problem}</p> }
      <footer>
        <button type="button" class="ghost danger" on.click={remove()}>
          "Remove from the council"
        </button>
        <button class="primary">"Save"</button>
      </footer>
    </form>
  </dialog.AlertDialog>
}

// It's refused if another tab has changed the member, since the form would undo that.
fn change(id: MemberId, opened_with: Member, make_change: fn(edit Council) fails Refusal) -> Bool {
  desk.change_members(council => {
    if council.members.get(id) != opened_with { fail Refusal.unknown }
    make_change(edit council)
  })
}

fn committee_name(id: CommitteeId) -> Text { desk.council.committee_name(id) }

fn committee_called(typed: Str) -> CommitteeId? {
  at = try names.find(typed, desk.council.committees.map((_, it) => it.name))
  desk.council.committees.keys()[at]
}

view Wishes(edit wishes: List<Choice<CommitteeId>>) {
  <fieldset class="wishes">
    <legend>"Preferences"</legend>
    if not @wishes.is_empty() {
      <Sortable
        items={@wishes}
        id={it => it.value()}
        name={it => it.label(desk.council)}
        label="Preferences"
        on.move={value.apply(edit @wishes, it => it.value())}
      >
        view row(wish) {
          <div class="wish">
            <span>{wish.label(desk.council)}</span>
            <small class="muted">{words.choice(@wishes.find(wish) else 0)}</small>
            <IconButton
              icon={icons.x}
              class="small"
              label="Withdraw {wish.label(desk.council)}"
              on.click={if not double_clicks.is_second(event) { @wishes.retain(it => it != wish) }}
            />
          </div>
        }
      </Sortable>
    }
    <div class="offers" tabindex="-1">
      for id, committee in desk.council.committees if not @wishes.any(it => it.is_of(id)) key id {
        <button
          type="button"
          class="small"
          aria-label="Ask for {committee.name}"
          on.click={choice.add(edit @wishes, id, desk.council)}
        >
          <Icon name={icons.plus}/>{committee.name}
        </button>
      }
      if desk.council.committees.is_empty() {
        <small class="muted">"There are no committees to ask for yet."</small>
      }
    </div>
  </fieldset>
}

fn option_for(id: CommitteeId) -> combobox.Option {
  combobox.Option { value: "{Int(id)}", label: committee_name(id) }
}

fn chip_for(bar: Choice<CommitteeId>) -> combobox.Option {
  combobox.Option { value: bar.value(), label: bar.label(desk.council) }
}

// Enter takes the first option, so that's the committee whose whole name is typed, if there is one.
// The list leaves out any value that's chosen, so this one has a value of its own.
fn options_for(typed: Str) -> List<combobox.Option> {
  called = committee_called(typed)
  var options = desk.council.committees.keys()
    .filter(id => id != called and text_search.contains(committee_name(id), names.tidy(typed)))
    .map(id => option_for(id))
  if called is some(id) {
    options.insert(0, combobox.Option { ..option_for(id), value: "{Int(id)} in full" })
  }

  options
}

view Bars(edit barred: List<Choice<CommitteeId>>, edit typed: Text) {
  // A chip's × is the widget's own, so a second click on one can only be taken back.
  var before_click = List<Choice<CommitteeId>>()

  fn choose(options: [combobox.Option]) {
    @barred.retain(it => options.has(chip_for(it)))
    for option in options.filter(option => not @barred.any(it => chip_for(it) == option)) {
      number = option.value.cut(' ').0.to_int() else panic("it has no id")
      choice.add(edit @barred, CommitteeId(number), desk.council)
    }
  }

  <div
    class="bars"
    role="presentation"
    on.pointerdown={@before_click = @barred}
    on.click={
      if @barred.size < @before_click.size and double_clicks.is_second(event) {
        @barred = @before_click
      }
    }
  >
    <label for="barred">"May not sit on"</label>
    <combobox.MultiSelect
      id="barred"
      chosen={@barred.map(it => chip_for(it))}
      options={options_for(@typed)}
      on.search={@typed = value}
      on.change={choose(value)}
    />
  </div>
}
