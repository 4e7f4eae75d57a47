// The page is open twice, and one tab has a dialog open while the other changes the council.
import json
import test_tabs { role }
import ./rules/council { CommitteeId, Member, PartyId }
import ./rules/helpers { change_member }
import ./views/steps { open_screen, saved_in }

with test_tabs

table Dialog       | screen: Str  | opener: Str        | accept: Str {
  edit_member      | "Members"    | "Edit Colin Ames"  | "Save"
  remove_member    | "Members"    | "Edit Colin Ames"  | "Remove from the council"
  edit_committee   | "Committees" | "Edit Ethics"      | "Save"
  remove_committee | "Committees" | "Remove Ethics"    | "Remove"
  remove_party     | "Parties"    | "Remove Riverside" | "Remove"
}

const ethics = CommitteeId(8)
const riverside = PartyId(4)

// Changes what the dialog is about, or puts something else under its id.
fn changed_behind(dialog: Dialog, is_replaced: Bool) -> Council {
  var town = example.town()
  match dialog {
    :edit_member | :remove_member => change_member(edit town, "Colin Ames", it => {
      if is_replaced { it.name = "Ada Finn" } else { it.barred_from = [ethics] }
    })
    :edit_committee | :remove_committee => {
      if is_replaced {
        town.remove_committee(ethics)
        town.add_committee("Harbor", 3)
      } else {
        town.change_committee(ethics, "Ethics", 5, none)
      }
    }
    :remove_party => {
      if is_replaced {
        town.remove_party(riverside)
        town.add_party(council.Party { name: "Harbor", initials: "HAR", color: :red })
      } else {
        town.add_member(Member { name: "Ada Finn", party: riverside })
      }
    }
  }

  town
}

test "no dialog changes or removes something that's no longer as it was when the dialog opened" {
  set_time_limit(120s)
  dialog = each(Dialog.all)
  newer = changed_behind(dialog, each(false, true))
  tab = open_screen(dialog.screen)
  tab.click(dialog.opener)
  tab.store(:local, "council", json.encode(newer))
  tab.click(role(:button, dialog.accept))
  expect saved_in(tab) == newer
  expect tab.is_visible("That has been changed or removed in the meantime.")
}

test "a form is still saved after another tab has changed something else, and both changes stay" {
  var newer = example.town()
  newer.clear_seats()
  change_member(edit newer, "Tom Hallworth", it => it.barred_from = [ethics])
  (dialog, field) = each((Dialog.edit_member, "Full name"), (Dialog.edit_committee, "Name"))
  tab = open_screen(dialog.screen)
  tab.click(dialog.opener)
  tab.store(:local, "council", json.encode(newer))
  tab.type(field, "Renamed")
  tab.click("Save")
  old_name = dialog.opener.replace("Edit ", "")
  expect json.encode(saved_in(tab)) == json.encode(newer).replace(old_name, "Renamed")
}
