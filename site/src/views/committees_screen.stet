// The committees, their sizes and when they meet.
import fields
import icons { Icon }
import extra/data_table
import ../desk
import ../rules/council { Committee, CommitteeId }
import ../rules/workload
import ./calendar { Calendar }
import ./committee_form { CommitteeForm }
import ./parts { IconButton, Panel }

data Line { id: Int, name: Text, size: Int, meets: Text, clashes: Text }
pub Line is fields.Fields

const columns = [
  data_table.column("name", "Committee", cell_class: "wrap"),
  data_table.column("size", "Voting seats", width: 130),
  data_table.column("meets", "Meets", sortable: false, width: 300, cell_class: "wrap"),
  data_table.column("clashes", "Clashes with", cell_class: "wrap"),
  data_table.actions_column("Change", width: 100),
]

fn line_for(id: CommitteeId, committee: Committee) -> Line {
  Line {
    id: Int(id),
    name: committee.name,
    size: committee.size,
    meets: committee.meeting?.text() else "no set time",
    clashes: workload.clashing_committees(desk.council, id)
      .map(it => desk.council.committee_name(it))
      .join(", "),
  }
}

pub view CommitteesScreen() {
  var is_adding = false
  var editing: CommitteeId? = none

  live lines = desk.council.committees.map((id, committee) => line_for(id, committee))
  live table = data_table.table(@lines, line => "{line.id}", columns, is_paged: false)

  <div class="sheet">
    <Panel
      title="Committees"
      note="Anyone who sits without a vote is in addition to a committee's voting seats."
    >
      view buttons() {
        <button class="primary" on.click={@is_adding = true}>
          <Icon name={icons.plus}/>"Add a committee"
        </button>
      }
      <data_table.Table
        table={@table}
        label="Committees"
        class="committee-table"
        empty="There are no committees yet."
      >
        view cell(line, field) {
          id = CommitteeId(line.id)
          if field == "actions" {
            <span class="row-buttons">
              <IconButton icon={icons.pencil} label="Edit {line.name}" on.click={@editing = id}/>
              <IconButton
                icon={icons.trash_2}
                label="Remove {line.name}"
                on.click={await remove(id)}
              />
            </span>
          } else {
            "{@table.cell_text(line, field)}"
          }
        }
      </data_table.Table>
    </Panel>
    <Panel
      title="A month of meetings"
      note="The 4th of a weekday is often the last too, so meetings on those two can clash."
    >
      <Calendar/>
    </Panel>
  </div>
  if @editing is some(id) and desk.council.committees.get(id) is some(committee) {
    <CommitteeForm id={id} committee={committee} on.close={@editing = none}/>
  }
  if @is_adding {
    <CommitteeForm id={none} committee={none} on.close={@is_adding = false}/>
  }
}

fn remove(id: CommitteeId) {
  question = "Remove {desk.council.committee_name(id)} and its appointments?"
  await desk.remove_if_confirmed(question, council => council.remove_committee(id))
}
