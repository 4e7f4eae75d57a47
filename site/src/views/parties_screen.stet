// Where the election's result is entered.
import fields
import icons
import extra/data_table
import widgets/toasts
import ../desk
import ../names
import ../rules/balance
import ../rules/council { Color, Party, PartyId, Refusal, Strength }
import ./chamber { Chamber }
import ./double_clicks
import ./parts { Exact, IconButton, Panel, PartyTag }

data Line { id: Int, name: Text, initials: Text, color: Color, strength: Int }
pub Line is fields.Fields

const columns = [
  data_table.column("name", "Party", sortable: false, width: 300),
  data_table.column("initials", "Initials", sortable: false, width: 110),
  data_table.column("color", "Color", sortable: false, width: 130),
  data_table.column("strength", "Strength", sortable: false, width: 110),
  data_table.column("share", "Share", width: 90, numeric: true, has_data: false),
  data_table.column("range", "Fair range overall", width: 160, numeric: true, has_data: false),
  data_table.actions_column("Remove"),
]

pub view PartiesScreen() {
  live lines = desk.council.parties.map((id, it) => Line {
    id: Int(id),
    name: it.name,
    initials: it.initials,
    color: it.color,
    strength: desk.council.strength(id),
  })

  live table = data_table.table(@lines, line => "{line.id}", columns, is_paged: false)

  <div class="sheet">
    <Panel
      title="Party strengths"
      note="A party's strength is the number of its councilors who have a vote. Enter independents as one group, or each as a party of one."
    >
      if desk.council.voters() > 0 { <Chamber/> }
      <data_table.Table
        table={@table}
        label="Parties"
        class="party-table"
        empty="There are no parties yet. Add the first below."
      >
        view cell(line, field) { <Cell line={line} field={field}/> }
      </data_table.Table>
      <NewParty/>
    </Panel>
  </div>
}

view Cell(line: Line, field: Str) {
  id = PartyId(line.id)

  match field {
    "name" => <span class="tagged">
      <PartyTag party={id}/>
      <input aria-label="Name of {line.name}" value={line.name} on.change={rename(id, value)}/>
    </span>
    "initials" => <input
      aria-label="Initials of {line.name}"
      value={line.initials}
      on.change={set_initials(id, value)}
    />
    "color" => <select
      aria-label="Color of {line.name}"
      value={line.color}
      on.change={change(id, party => party.color = value)}
    >
      for color in Color.all { <option value={color.name}>{color.name}</option> }
    </select>
    "strength" => <input
      type="number"
      min="0"
      aria-label="Strength of {line.name}"
      value={line.strength}
      on.change={desk.change(council => council.set_strength(id, value))}
    />
    "share" => <Exact text={balance.share_of(desk.council, id, 1).exact().text()}/>
    "range" => <b class="range">
      {balance.share_of(desk.council, id, desk.council.seat_count()).fair_range().text()}
    </b>
    else => <IconButton
      icon={icons.trash_2}
      label="Remove {line.name}"
      on.click={if not double_clicks.is_second(event) { await remove(id) }}
    />
  }
}

fn change(id: PartyId, make_change: fn(edit Party)) {
  desk.change(council => {
    var party = council.parties.get(id) else fail Refusal.unknown
    make_change(edit party)
    council.change_party(id, party)
  })
}

fn rename(id: PartyId, typed: Str) {
  others = names.of_others(desk.council.parties, id, it => it.name)
  if names.problem(typed, others) is some(problem) { return toasts.show(problem, kind: :warning) }
  change(id, party => party.name = names.tidy(typed))
}

fn set_initials(id: PartyId, typed: Str) {
  initials = names.first_letters(typed, 4)
  if initials.is_empty() { return }
  others = names.of_others(desk.council.parties, id, it => it.initials)
  if names.problem(initials, others) is some(problem) {
    return toasts.show(problem, kind: :warning)
  }

  change(id, party => party.initials = initials)
}

fn remove(id: PartyId) {
  members = desk.council.members.count((_, member) => member.party == id)
  question =
    "Remove {desk.council.party_name(id)} and its {members.with_noun("member", "members")}?"
  if members == 0 {
    desk.change(council => council.remove_party(id))
  } else {
    await desk.remove_if_confirmed(question, council => council.remove_party(id))
  }
}

view NewParty() {
  var name = ""
  var strength: Strength? = none
  var problem: Text? = none

  fn add() {
    parties = desk.council.parties.values()
    @problem = names.problem(@name, parties.map(it => it.name))
    if @problem is not none { return }

    party = Party {
      name: names.tidy(@name),
      initials: names.initials(@name, parties.map(it => it.initials)),
      color: Color.all.min_by(color => parties.count(it => it.color == color)) else :slate,
      unnamed: @strength else return,
    }

    desk.change(council => { council.add_party(party) })
    (@name, @strength) = ("", none)
    Window.focus("new-party")
  }

  <form class="inline-form" on.submit={add()}>
    <label>"New party" <input id="new-party" required value={edit @name}/></label>
    <label>
      "Councilors with a vote" <input inputmode="numeric" required value={edit @strength}/>
    </label>
    <button class="primary">"Add party"</button>
    if @problem is some(problem) { <p class="danger" role="alert">{problem}</p> }
  </form>
}
