// Nothing is removed that the clerk didn't aim at, though the next thing moves under the pointer.
import test_tabs { BrowserTab, css, wait }
import ../rules/council { Council, Party }
import ../rules/helpers { allot, board_of, change_member, change_rules }
import ./steps { click_twice, go_to, open_board, saved_in }

with test_tabs

// Each removal is a row of clicks, of which the one with a star is doubled.
table Removal    | screen: Str  | clicks: Str {
  pair           | "Rules"      | "*Allow both Arts and Docks"
  empty_party    | "Parties"    | "*Remove X"
  party          | "Parties"    | "*Remove A; Remove"
  party_answer   | "Parties"    | "Remove A; *Remove"
  committee      | "Committees" | "*Remove Arts; Remove"
  answer         | "Committees" | "Remove Arts; *Remove"
  member         | "Members"    | "Edit A1; *Remove from the council"
  first_wish     | "Members"    | "Edit A1; *Withdraw Arts; Save"
  last_wish      | "Members"    | "Edit A1; *Withdraw Parks; Save"
  bar            | "Members"    | "Edit A1; *Remove: Docks; Save"
  seat           | "Seats"      | "A1 on Arts; *Take off the committee"
  allotted_seats | "Allotment"  | "*Remove the table"
}

// Every list has several things in it, with names of about one width.
fn crowded() -> Council {
  var town = board_of(
    [3, 3],
    [("Arts", 3, "A1 A2 A3"), ("Docks", 2, "B1 B2"), ("Locks", 2, "B2 B3"), ("Parks", 1, "B3")],
  )
  for name in ["X", "Y", "Z"] {
    town.add_party(Party { name, initials: name, color: :red, unnamed: 1 })
  }

  ids = town.committees.keys()
  change_rules(edit town, it => it.kept_apart = ids[1..].map(other => (ids[0], other)))
  change_member(edit town, "A1", it => {
    it.wishes = ids
    it.barred_from = ids[1..]
  })

  allot(edit town, "3 0 0 0 0; 0 2 0 0 0; 0 2 0 0 0; 0 1 0 0 0")
  town
}

// The browser calls a `double` a double click, and takes `twice` for two single ones.
type Press = once | double | twice(Duration)

fn after(tab: BrowserTab, removal: Removal, press: Press) -> Council {
  for click in removal.clicks.split_text("; ") {
    target = click.replace("*", "")
    match if click.starts_with("*") { press } else { Press.once } {
      :once => tab.click(target)
      :double => tab.double_click(target)
      :twice(gap) => click_twice(tab, target, gap)
    }

    wait(1s)
  }

  saved_in(tab)
}

test "in every list, a double click removes just what a single click does, as one step" {
  set_time_limit(120s)
  removal = each(Removal.all)
  tab = open_board(crowded())
  go_to(tab, removal.screen)
  once = after(tab, removal, :once)
  expect once != crowded()
  for press in [Press.double, Press.twice(80ms), Press.twice(400ms)] {
    tab.click("Undo")
    expect saved_in(tab) == crowded()
    expect after(tab, removal, press) == once
  }
}

test "quick clicks on two different bins remove both things" {
  set_time_limit(120s)
  tab = open_board(crowded())
  go_to(tab, "Rules")
  for pair in ["Arts and Parks", "Arts and Locks"] { tab.click("Allow both {pair}") }
  expect tab.texts(css(".list div")) == ["Arts and Docks"]
}

test "a second Enter doesn't fall on the next pair's bin" {
  tab = open_board(crowded())
  go_to(tab, "Rules")
  tab.press_in("Allow both Arts and Docks", "enter")
  tab.press("enter")
  expect tab.texts(css(".list div")) == ["Arts and Locks", "Arts and Parks"]
}

fn with_two_pairs() -> BrowserTab {
  tab = open_board(
    board_of(
      [4, 2],
      [("Planning", 1, "A1"), ("Finance", 1, "A2"), ("Audit", 1, "B1"), ("Works", 1, "B1")],
    )
  )
  go_to(tab, "Rules")
  for (one, other) in [("Planning", "Finance"), ("Audit", "Works")] {
    tab.type("One committee", one)
    tab.type("The other", other)
    tab.click("Keep apart")
  }

  tab
}

test "a double click on a pair's bin removes that pair alone" {
  set_time_limit(120s)
  tab = with_two_pairs()
  click_twice(tab, "Allow both Planning and Finance", each(80ms, 400ms))
  expect tab.texts(css(".list div")) == ["Audit and Works"]
  go_to(tab, "Report")
  expect tab.is_visible("B1 may not sit on both Audit and Works.")
  go_to(tab, "Rules")
  tab.click("Undo")
  expect tab.texts(css(".list div")) == ["Planning and Finance", "Audit and Works"]
}

test "two separate clicks on one spot remove two pairs" {
  set_time_limit(120s)
  tab = with_two_pairs()
  click_twice(tab, "Allow both Planning and Finance", 2s)
  expect tab.texts(css(".list div")) == []
}
