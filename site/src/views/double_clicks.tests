// Nothing is removed that the clerk didn't aim at, though the next thing moves under the pointer.
import test_tabs { BrowserTab, css, wait }
import ../rules/council { CommitteeId, Council, Party }
import ../rules/helpers { allot, board_of, change_member, change_rules }
import ./steps { click_twice, go_to, open_board, saved_in }

with test_tabs

// Each removal is a row of clicks, of which the one with a star is doubled.
table Removal    | screen: Str  | clicks: Str {
  pair           | "Rules"      | "*Allow both Arts and Docks"
  empty_party    | "Parties"    | "*Remove X"
  party          | "Parties"    | "*Remove A; Remove"
  party_answer   | "Parties"    | "Remove A; *Remove"
  committee      | "Committees" | "*Remove Arts; Remove"
  answer         | "Committees" | "Remove Arts; *Remove"
  member         | "Members"    | "Edit A1; *Remove from the council"
  first_wish     | "Members"    | "Edit A1; *Withdraw Arts; Save"
  last_wish      | "Members"    | "Edit A1; *Withdraw Parks; Save"
  bar            | "Members"    | "Edit A1; *Remove Docks; Save"
  seat           | "Seats"      | "A1 on Arts; *Take off the committee"
  allotted_seats | "Allotment"  | "*Remove the table"
}

// Every list has several things in it, with names of about one width.
fn crowded() -> Council {
  var town = board_of(
    [3, 3],
    [("Arts", 3, "A1 A2 A3"), ("Docks", 2, "B1 B2"), ("Locks", 2, "B2 B3"), ("Parks", 1, "B3")],
  )
  for name in ["X", "Y", "Z"] {
    town.add_party(Party { name, initials: name, color: :red, unnamed: 1 })
  }

  ids = town.committees.keys()
  change_rules(edit town, it => it.kept_apart = ids[1..].map(other => (ids[0], other)))
  change_member(edit town, "A1", it => {
    it.wishes = ids
    it.barred_from = ids[1..]
  })

  allot(edit town, "3 0 0 0 0; 0 2 0 0 0; 0 2 0 0 0; 0 1 0 0 0")
  town
}

fn after(tab: BrowserTab, removal: Removal, gap: Duration?) -> Council {
  for click in removal.clicks.split_text("; ") {
    if click.strip_prefix("*") is some(target) and gap is some(time) {
      click_twice(tab, target, time)
    } else {
      tab.click(click.replace("*", ""))
    }
  }

  saved_in(tab)
}

test "in every list, a double click removes just what a single click does, as one step" {
  set_time_limit(120s)
  removal = each(Removal.all)
  tab = open_board(crowded())
  go_to(tab, removal.screen)
  once = after(tab, removal, none)
  expect once != crowded()
  for gap in [80ms, 400ms] {
    tab.click("Undo")
    expect saved_in(tab) == crowded()
    expect after(tab, removal, gap) == once
  }
}
