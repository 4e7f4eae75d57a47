// A party or a committee is chosen in a form, and another tab then changes the council.
import json
import test_tabs { BrowserTab, css }
import ../rules/council { CommitteeId, Council, Member, PartyId }
import ../rules/helpers { allot, board_of, change_member }
import ./steps { go_to, open_board, saved_in }

with test_tabs

table Field     | screen: Str | accept: Str {
  offered_party | "Members"   | "Add"
  new_party     | "Members"   | "Add"
  member_party  | "Members"   | "Save"
  wish          | "Members"   | "Save"
  bar           | "Members"   | "Save"
  pair          | "Rules"     | "Keep apart"
  move_on       | "Allotment" | "Move a seat"
  move_to       | "Allotment" | "Move a seat"
}

// Each of these has the last id, so whatever is entered after it has gone gets the same one.
const party = PartyId(2)
const committee = CommitteeId(2)

fn town() -> Council {
  var made = board_of([2, 0], [("Parks", 2, ""), ("Harbor", 2, "")])
  made.change_party(party, council.Party { name: "Oak", initials: "O", color: :red, unnamed: 2 })
  allot(edit made, "1 1; 1 1")
  made
}

fn Field.is_party(self) -> Bool {
  self is :offered_party | :new_party | :member_party | :move_to
}

fn Field.chosen(self) -> Str {
  if @is_party() { "Oak" } else { "Harbor" }
}

fn choose(tab: BrowserTab, field: Field, name: Str) {
  match field {
    :offered_party | :new_party | :member_party => tab.type(css("dialog select"), name)
    :wish => tab.click("Ask for {name}")
    :bar => {
      tab.type("May not sit on", name)
      tab.press("enter")
    }
    :pair => tab.type("The other", name)
    :move_on => tab.type("On committee", name)
    :move_to => tab.type("To party", name)
  }
}

fn filled_in(field: Field) -> BrowserTab {
  tab = open_board(town())
  go_to(tab, field.screen)
  match field {
    :offered_party | :new_party => {
      tab.click("Add members")
      tab.type("Names, one on each line", "Ada")
      if field == :offered_party { return tab }
      tab.type(css("dialog select"), "A")
    }
    :member_party | :wish | :bar => tab.click("Edit A1")
    :pair => tab.type("One committee", "Parks")
    :move_on | :move_to => for (label, name) in [
      ("On committee", "Parks"), ("From party", "A"), ("To party", "Oak"),
    ] {
      tab.type(label, name)
    }
  }

  choose(tab, field, field.chosen())
  tab
}

// What the form is meant to do.
fn accepted(field: Field, take before: Council) -> Council {
  match field {
    :offered_party | :new_party => { before.add_member(Member { name: "Ada", party }) }
    :member_party => change_member(edit before, "A1", it => it.party = party)
    :wish => change_member(edit before, "A1", it => it.wishes = [committee])
    :bar => change_member(edit before, "A1", it => it.barred_from = [committee])
    :pair => helpers.change_rules(edit before, it => it.kept_apart = [(CommitteeId(1), committee)])
    :move_on => before.move_allotted_seat(committee, PartyId(1), party)
    :move_to => before.move_allotted_seat(CommitteeId(1), PartyId(1), party)
  }

  before
}

fn with_name(before: Council, was: Str, now: Str) -> Council {
  json.decode<Council>(json.encode(before).replace(was, now))
}

test "a form is refused once its choice has another name, until that's chosen" {
  set_time_limit(120s)
  field = each(Field.all)
  is_heard = each(true, false)
  tab = filled_in(field)
  newer = with_name(town(), field.chosen(), "Elm")
  tab.store(:local, "council", json.encode(newer), is_heard: is_heard)
  tab.click(field.accept)
  expect saved_in(tab) == newer
  expect tab.is_visible("That has been changed or removed in the meantime.")

  choose(tab, field, "Elm")
  tab.click(field.accept)
  expect saved_in(tab) == accepted(field, newer)
}

test "a form is refused once its choice has gone, even if another has its name and its id" {
  set_time_limit(120s)

  // Under a table that has gone out of date, the form for moving a seat goes too.
  field = each(Field.all.filter(it => it.screen != "Allotment"))
  tab = filled_in(field)
  var without = town()
  if field.is_party() { without.remove_party(party) } else { without.remove_committee(committee) }
  tab.hide()
  for newer in [without, town()] { tab.store(:local, "council", json.encode(newer)) }
  tab.show()
  tab.click(field.accept)
  expect saved_in(tab) == town()
  expect tab.is_visible("That has been changed or removed in the meantime.")
}

test "a form is saved after any other change, even to what it has chosen" {
  set_time_limit(120s)
  field = each(Field.all)
  tab = filled_in(field)
  var newer = with_name(town(), `"red"`, `"teal"`)

  // A1's own party came with her, and wasn't chosen in the form.
  if field.accept == "Save" { newer = with_name(newer, `"A"`, `"Ash"`) }
  newer.add_member(Member { name: "Bo", party })
  helpers.meet_at(edit newer, 2, 18)
  tab.store(:local, "council", json.encode(newer))
  tab.click(field.accept)
  expect saved_in(tab) == accepted(field, newer)
}
