// The page is open twice, and one tab changes the council while the clerk is busy in the other.
import json
import test_tabs { BrowserTab, css, open_tab, role }
import ../example
import ../rules/council { CommitteeId, Council, Member, Party, PartyId }
import ../rules/helpers {
  allot, allotted, board_of, change_member, change_rules, council_of, id_of, meet_at,
  unnamed_council_of,
}
import ./steps {
  checks, go_to, move_seat, open_allotment, open_board, open_screen, propose_for, saved_in,
}

with test_tabs

test "Undo never erases what another tab has done" {
  (tab, other) = (open_tab("/"), open_tab("/"))
  tab.click("Tom Hallworth on Licensing")
  tab.click("Take off the committee")
  other.click("Helen Voss on Licensing")
  other.click("Take off the committee")
  expect tab.is_disabled("Undo")
  expect tab.texts(css("#committee-5 .badge")) == ["2 vacant"]
}

test "two tabs can each move a seat, but not the same last one" {
  tab = propose_for(unnamed_council_of([4, 2], [3, 3]))
  other = open_screen("Allotment")
  move_seat(tab, "Committee 1", "B", "A")
  move_seat(other, "Committee 2", "A", "B")
  move_seat(other, "Committee 1", "B", "A")
  expect allotted(saved_in(tab)) == "3 0; 1 2"
}

test "the seats are kept as another tab has left them" {
  set_time_limit(120s)
  town = board_of([4, 2], [("Planning", 3, "A1 A2 A3"), ("Finance", 3, "A4 B1 B2")])
  (tab, other) = (open_allotment(town), open_tab("/"))
  other.click("Clear seats")
  expect tab.is_disabled("Keep the seats as they stand")
    and tab.is_visible("No table can be made from the board, since a voting seat is still vacant.")
  other.click("Fill vacant seats")
  tab.click("Keep the seats as they stand")
  expect allotted(saved_in(other)) == "2 1; 2 1" and checks(other).allotment == "No faults"
}

// The other tab changes what a dialog was opened on.

table Dialog       | screen: Str  | opener: Str        | accept: Str {
  edit_member      | "Members"    | "Edit Colin Ames"  | "Save"
  remove_member    | "Members"    | "Edit Colin Ames"  | "Remove from the council"
  edit_committee   | "Committees" | "Edit Ethics"      | "Save"
  remove_committee | "Committees" | "Remove Ethics"    | "Remove"
  remove_party     | "Parties"    | "Remove Riverside" | "Remove"
}

const ethics = CommitteeId(8)
const riverside = PartyId(4)

// Changes what the dialog is about, or puts something else under its id.
fn changed_behind(dialog: Dialog, is_replaced: Bool) -> Council {
  var town = example.town()
  match dialog {
    :edit_member | :remove_member => change_member(edit town, "Colin Ames", it => {
      if is_replaced { it.name = "Ada Finn" } else { it.barred_from = [ethics] }
    })
    :edit_committee | :remove_committee => {
      if is_replaced {
        town.remove_committee(ethics)
        town.add_committee("Harbor", 3)
      } else {
        town.change_committee(ethics, "Ethics", 5, none)
      }
    }
    :remove_party => {
      if is_replaced {
        town.remove_party(riverside)
        town.add_party(Party { name: "Harbor", initials: "HAR", color: :red })
      } else {
        town.add_member(Member { name: "Ada Finn", party: riverside })
      }
    }
  }

  town
}

test "no dialog changes or removes something that's no longer as it was when the dialog opened" {
  set_time_limit(120s)
  dialog = each(Dialog.all)
  newer = changed_behind(dialog, each(false, true))
  tab = open_screen(dialog.screen)
  tab.click(dialog.opener)
  tab.store(:local, "council", json.encode(newer))
  tab.click(role(:button, dialog.accept))
  expect saved_in(tab) == newer
  expect tab.is_visible("That has been changed or removed in the meantime.")
}

test "a form is still saved after another tab has changed something else, and both changes stay" {
  var newer = example.town()
  newer.clear_seats()
  change_member(edit newer, "Tom Hallworth", it => it.barred_from = [ethics])
  (dialog, field) = each((Dialog.edit_member, "Full name"), (Dialog.edit_committee, "Name"))
  tab = open_screen(dialog.screen)
  tab.click(dialog.opener)
  tab.store(:local, "council", json.encode(newer))
  tab.type(field, "Renamed")
  tab.click("Save")
  old_name = dialog.opener.replace("Edit ", "")
  expect json.encode(saved_in(tab)) == json.encode(newer).replace(old_name, "Renamed")
}

test "saving a member doesn't erase a bar that another tab has entered meanwhile" {
  (tab, other) = (open_screen("Members"), open_screen("Members"))
  tab.click("Edit Tom Hallworth")
  other.click("Edit Tom Hallworth")
  other.type("May not sit on", "lic")
  other.click(role(:option, "Licensing"))
  other.click("Save")
  tab.click("Ask for Ethics")
  tab.click("Save")
  go_to(other, "Seats")
  expect other.texts(css(".about-rules li")) == ["Tom Hallworth may not sit on Licensing."]
}

// The other tab changes a party or a committee that has been chosen in a form.

test "a wish isn't saved for a committee that another tab has removed meanwhile" {
  (tab, other) = (open_screen("Members"), open_screen("Committees"))
  tab.click("Edit Tom Hallworth")
  tab.click("Ask for Ethics")
  other.click("Remove Ethics")
  other.click(role(:button, "Remove"))
  tab.click("Save")
  expect tab.is_visible("That has been changed or removed in the meantime.")
  expect tab.is_disabled("Undo")
}

fn about_to_add_ada_to_b() -> BrowserTab {
  tab = open_board(council_of([4, 2], []))
  go_to(tab, "Members")
  tab.click("Add members")
  tab.type(css("dialog select"), "B")
  tab.type("Names, one on each line", "Ada")
  tab
}

// The name and the strength of Ada's party.
fn party_of_ada(tab: BrowserTab) -> (Text, Int)? {
  town = saved_in(tab)
  party = try town.party_of(id_of(town, "Ada"))
  (town.party_name(party), town.strength(party))
}

test "names aren't added to a party that has taken the chosen one's place, until it's chosen" {
  set_time_limit(120s)
  name = each("Z", "B")
  (tab, other) = (about_to_add_ada_to_b(), open_screen("Parties"))
  other.click("Remove B")
  other.click(role(:button, "Remove"))
  other.type("New party", name)
  other.type("Councilors with a vote", "3")
  other.click("Add party")
  newer = saved_in(other)

  tab.click("Add")
  expect saved_in(tab) == newer and tab.value("Names, one on each line") == "Ada"
  expect tab.is_visible("That has been changed or removed in the meantime.")
  tab.type(css("dialog select"), name)
  tab.click("Add")
  expect party_of_ada(tab) == (name, 3)
}

test "names are still added after another tab has added a committee" {
  set_time_limit(120s)
  (tab, other) = (about_to_add_ada_to_b(), open_screen("Committees"))
  other.click("Add a committee")
  other.type("Name", "Harbor")
  other.type("Seats with a vote", "3")
  other.click("Save")
  tab.click("Add")
  expect party_of_ada(tab) == ("B", 3) and saved_in(tab).committees.size == 1
}

table Field     | screen: Str | accept: Str {
  offered_party | "Members"   | "Add"
  new_party     | "Members"   | "Add"
  member_party  | "Members"   | "Save"
  wish          | "Members"   | "Save"
  bar           | "Members"   | "Save"
  pair          | "Rules"     | "Keep apart"
  move_on       | "Allotment" | "Move a seat"
  move_to       | "Allotment" | "Move a seat"
}

// Each of these has the last id, so whatever is entered after it has gone gets the same one.
const oak = PartyId(2)
const harbor = CommitteeId(2)

fn oak_and_harbor() -> Council {
  var made = board_of([2, 0], [("Parks", 2, ""), ("Harbor", 2, "")])
  made.change_party(oak, Party { name: "Oak", initials: "O", color: :red, unnamed: 2 })
  allot(edit made, "1 1; 1 1")
  made
}

fn Field.is_party(self) -> Bool {
  self is :offered_party | :new_party | :member_party | :move_to
}

fn Field.chosen(self) -> Str {
  if @is_party() { "Oak" } else { "Harbor" }
}

fn choose(tab: BrowserTab, field: Field, name: Str) {
  match field {
    :offered_party | :new_party | :member_party => tab.type(css("dialog select"), name)
    :wish => tab.click("Ask for {name}")
    :bar => {
      tab.type("May not sit on", name)
      tab.press("enter")
    }
    :pair => tab.type("The other", name)
    :move_on => tab.type("On committee", name)
    :move_to => tab.type("To party", name)
  }
}

fn filled_in(field: Field) -> BrowserTab {
  tab = open_board(oak_and_harbor())
  go_to(tab, field.screen)
  match field {
    :offered_party | :new_party => {
      tab.click("Add members")
      tab.type("Names, one on each line", "Ada")
      if field == :offered_party { return tab }
      tab.type(css("dialog select"), "A")
    }
    :member_party | :wish | :bar => tab.click("Edit A1")
    :pair => tab.type("One committee", "Parks")
    :move_on | :move_to => for (label, name) in [
      ("On committee", "Parks"), ("From party", "A"), ("To party", "Oak"),
    ] {
      tab.type(label, name)
    }
  }

  choose(tab, field, field.chosen())
  tab
}

// What the form is meant to do.
fn accepted(field: Field, take before: Council) -> Council {
  match field {
    :offered_party | :new_party => { before.add_member(Member { name: "Ada", party: oak }) }
    :member_party => change_member(edit before, "A1", it => it.party = oak)
    :wish => change_member(edit before, "A1", it => it.wishes = [harbor])
    :bar => change_member(edit before, "A1", it => it.barred_from = [harbor])
    :pair => change_rules(edit before, it => it.kept_apart = [(CommitteeId(1), harbor)])
    :move_on => before.move_allotted_seat(harbor, PartyId(1), oak)
    :move_to => before.move_allotted_seat(CommitteeId(1), PartyId(1), oak)
  }

  before
}

fn with_name(before: Council, was: Str, now: Str) -> Council {
  json.decode<Council>(json.encode(before).replace(was, now))
}

test "a form is refused once its choice has another name, until that's chosen" {
  set_time_limit(120s)
  field = each(Field.all)
  is_heard = each(true, false)
  tab = filled_in(field)
  newer = with_name(oak_and_harbor(), field.chosen(), "Elm")
  tab.store(:local, "council", json.encode(newer), is_heard: is_heard)
  tab.click(field.accept)
  expect saved_in(tab) == newer
  expect tab.is_visible("That has been changed or removed in the meantime.")

  choose(tab, field, "Elm")
  tab.click(field.accept)
  expect saved_in(tab) == accepted(field, newer)
}

test "a form is refused once its choice has gone, even if another has its name and its id" {
  set_time_limit(120s)

  // Under a table that has gone out of date, the form for moving a seat goes too.
  field = each(Field.all.filter(it => it.screen != "Allotment"))
  tab = filled_in(field)
  var without = oak_and_harbor()
  if field.is_party() { without.remove_party(oak) } else { without.remove_committee(harbor) }
  tab.hide()
  for newer in [without, oak_and_harbor()] { tab.store(:local, "council", json.encode(newer)) }
  tab.show()
  tab.click(field.accept)
  expect saved_in(tab) == oak_and_harbor()
  expect tab.is_visible("That has been changed or removed in the meantime.")
}

test "a form is saved after any other change, even to what it has chosen" {
  set_time_limit(120s)
  field = each(Field.all)
  tab = filled_in(field)
  var newer = with_name(oak_and_harbor(), `"red"`, `"teal"`)

  // A1's own party came with her, and wasn't chosen in the form.
  if field.accept == "Save" { newer = with_name(newer, `"A"`, `"Ash"`) }
  newer.add_member(Member { name: "Bo", party: oak })
  meet_at(edit newer, 2, 18)
  tab.store(:local, "council", json.encode(newer))
  tab.click(field.accept)
  expect saved_in(tab) == accepted(field, newer)
}
