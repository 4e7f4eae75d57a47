// The council's roll, with what each member asked for and what they have.
import fields
import icons { Icon }
import extra/data_table { DataTable }
import ../desk
import ../rules/council { CommitteeId, Member, MemberId }
import ./member_form { MemberForm }
import ./new_members { NewMembers }
import ./parts { IconButton, MemberName, Panel }

data Line {
  id: Int,
  name: Text,
  party: Text,
  wishes: Text,
  committees: Text,
  seats: Int,
  has_vote: Bool,
}

pub Line is fields.Fields

const columns = [
  data_table.column("name", "Name", cell_class: "wrap"),
  data_table.column("party", "Party", filter: true, cell_class: "wrap"),
  data_table.column("wishes", "Preferences, in order", cell_class: "wrap"),
  data_table.column("committees", "Sits on", cell_class: "wrap"),
  data_table.column("seats", "Voting seats", width: 130),
  data_table.actions_column("Edit"),
]

fn listed(committees: [CommitteeId]) -> Text {
  committees.map(id => desk.council.committee_name(id)).join(", ")
}

fn line_for(id: MemberId, member: Member) -> Line {
  Line {
    id: Int(id),
    name: member.name,
    party: member.party.map(party => desk.council.party_name(party)) else "No party",
    wishes: listed(member.wishes),
    committees: listed(desk.council.committees_of(id)),
    seats: desk.council.voting_seats_of(id),
    has_vote: member.has_vote,
  }
}

pub view MembersScreen() {
  var is_adding = false
  var editing: MemberId? = none

  live lines = desk.council.members.map((id, member) => line_for(id, member))
  live table = data_table.table(@lines, line => "{line.id}", columns, is_paged: false)
  live unnamed = desk.council.parties.values()
    .filter(it => it.unnamed > 0)
    .map(it => "{it.unnamed} for {it.name}")

  <div class="sheet">
    <Panel
      title="Members"
      note="Everyone who can sit on a committee. Those without a vote never count toward a party's share."
    >
      view buttons() {
        <button class="primary" on.click={@is_adding = true}>
          <Icon name={icons.plus}/>"Add members"
        </button>
      }
      if not @unnamed.is_empty() {
        <p class="alert">"Names still to enter: {@unnamed.join(", ")}."</p>
      }
      <DataTable
        table={@table}
        label="Members"
        class="member-table"
        empty="Nobody has been named yet."
      >
        view cell(line, field) {
          match field {
            "name" => {
              <MemberName member={MemberId(line.id)}/>
              if not line.has_vote { " "<span class="badge">"no vote"</span> }
            }
            "actions" => <IconButton
              icon={icons.pencil}
              label="Edit {line.name}"
              on.click={@editing = MemberId(line.id)}
            />
            else => "{@table.cell_text(line, field)}"
          }
        }
      </DataTable>
    </Panel>
  </div>
  if @editing is some(id) and desk.council.members.get(id) is some(member) {
    <MemberForm id={id} member={member} on.close={@editing = none}/>
  }
  if @is_adding { <NewMembers on.close={@is_adding = false}/> }
}
