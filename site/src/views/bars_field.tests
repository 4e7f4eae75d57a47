// The field "May not sit on" saves just what it shows, or says why not and saves nothing.
import random
import test_tabs { BrowserTab, css, role }
import unicode
import ../rules/council { CommitteeId, Council, MemberId }
import ../rules/helpers { board_of, change_member, fair_board, id_of }
import ./steps { checks, go_to, open_board, open_screen, saved_in }

with test_tabs

const bars = "May not sit on"

fn edit_in(town: Council, name: Str) -> BrowserTab {
  tab = open_board(town)
  go_to(tab, "Members")
  tab.click("Edit {name}")
  tab
}

fn saved_bars(tab: BrowserTab, name: Str) -> List<Text> {
  town = saved_in(tab)
  town.members[id_of(town, name)].barred_from.map(id => town.committee_name(id))
}

test "barring someone from a committee that they sit on is reported" {
  tab = open_screen("Members")
  tab.click("Edit Tom Hallworth")
  tab.type(bars, "lic")
  tab.click(role(:option, "Licensing"))
  tab.click("Save")
  go_to(tab, "Seats")
  expect tab.texts(css(".about-rules li")) == ["Tom Hallworth may not sit on Licensing."]
}

test "a bar that's typed and not picked is saved, once" {
  set_time_limit(120s)
  town = fair_board()
  (tab, presses_tab) = (edit_in(town, "A1"), each(false, true))
  for _ in 0..2 {
    tab.type(bars, "Planning")
    if presses_tab { tab.press("tab") }
    tab.click("Save")
    expect saved_bars(tab, "A1") == ["Planning"]
    go_to(tab, "Seats")
    expect checks(tab).rules == "1 breach"
    go_to(tab, "Report")
    expect tab.is_visible("A1 may not sit on Planning.")
    go_to(tab, "Members")
    tab.click("Edit A1")
  }

  tab.click("Close")
  tab.click("Undo")
  expect saved_in(tab) == town
}

fn two_plannings() -> Council {
  board_of([4, 2], [("Planning Appeals", 3, ""), ("Planning", 3, "")])
}

test "a committee's whole name is taken before a longer one, unless the clerk moves to that" {
  set_time_limit(120s)
  (keys, barred) = each(("", "Planning"), ("enter", "Planning"), ("down enter", "Planning Appeals"))
  tab = edit_in(two_plannings(), "A1")
  tab.type(bars, " planning ")
  for key in keys.words() { tab.press(key) }
  tab.click("Save")
  expect saved_bars(tab, "A1") == [barred]
}

test "a committee that has a chip isn't offered again, unless its whole name is typed" {
  var town = two_plannings()
  change_member(edit town, "A1", it => it.barred_from = [CommitteeId(2)])
  tab = edit_in(town, "A1")
  tab.type(bars, "plan")
  expect tab.texts(css(".bars [role=option]")) == ["Planning Appeals"]
  tab.type(bars, "planning")
  expect tab.texts(css(".bars [role=option]")) == ["Planning", "Planning Appeals"]
}

test "part of a committee's name stops the save, until the field is emptied" {
  set_time_limit(120s)
  tab = edit_in(two_plannings(), "A2")
  tab.type("Full name", "Ada")
  tab.type(bars, "Plan")
  tab.click("Save")
  expect tab.texts(css("dialog [role=alert]"))
    == ["No committee is called “Plan”. Choose one for “May not sit on”, or empty that field."]
  expect saved_in(tab) == two_plannings()
  tab.type(bars, "")
  tab.click("Save")
  expect saved_bars(tab, "Ada") == []
}

// Each name is part of one that comes before it, and A1 is barred from the last.
fn look_alikes() -> Council {
  var town = board_of(
    [2, 1],
    [("École Appeals", 1, ""), ("Ecole", 1, ""), ("École", 1, ""), ("Cole", 1, "")],
  )
  change_member(edit town, "A1", it => it.barred_from = [CommitteeId(4)])
  town
}

fn names_of(town: Council, ids: [CommitteeId]) -> List<Text> {
  ids.map(id => town.committee_name(id))
}

// A committee's name, which may be in other capitals, among spaces or cut short. Or it's no name.
fn text_to_type(edit rng: random.Rng, town: Council) -> Text {
  name = town.committees.values()[rng.below(town.committees.size)].name
  match rng.below(8) {
    0 => name.replace("le", "")
    1 => "{name}, Harbor"
    2 => " ".repeat(rng.below(3))
    3 | 4 => " {unicode.upper(name)}\u{a0}"
    else => unicode.lower(name)
  }
}

fn whole_name(town: Council, typed: Str) -> Text? {
  names_of(town, town.committees.keys())
    .first_where(name => unicode.lower(name) == unicode.lower(unicode.trim(typed)))
}

fn chips(tab: BrowserTab) -> Set<Text> {
  Set.of(tab.texts(css(".chip")).map(it => it.replace("×", "").trim().text()))
}

fn use_the_bars(edit rng: random.Rng, tab: BrowserTab, town: Council) {
  typed = text_to_type(edit rng, town)
  tab.type(bars, typed)
  match rng.below(6) {
    0 => tab.press("tab")
    1 => tab.press("down")
    2 | 3 => if whole_name(town, typed) is some(name) {
      var expected = chips(tab)
      expected.add(name)
      tab.press("enter")
      expect chips(tab) == expected and tab.value(bars) == ""
    }
    4 if not chips(tab).is_empty() => {
      tab.press("tab")
      tab.click(css(".chip:first-child .chip-remove"))
    }
    else => {}
  }
}

test "whatever is done in a member's form, Save keeps what it shows or else says why not" {
  set_time_limit(120s)
  var rng = random.new(each(0..4))
  tab = open_board(look_alikes())
  go_to(tab, "Members")
  for round in 0..8 {
    before = saved_in(tab)
    tab.click("Edit {before.member_name(MemberId(1))}")
    tab.type("Full name", "Ada {round}")
    if tab.is_visible("Ask for Ecole") { tab.click("Ask for Ecole") }
    for _ in 0..=rng.below(3) { use_the_bars(edit rng, tab, before) }

    (typed, wishes) = (tab.value(bars), tab.texts(css(".wish span")))
    var barred = chips(tab)
    if whole_name(before, typed) is some(name) { barred.add(name) }
    tab.click("Save")
    if whole_name(before, typed) is none and not unicode.trim(typed).is_empty() {
      expect tab.is_visible(css("dialog [role=alert]")) and saved_in(tab) == before
      tab.click("Close")
      continue
    }

    saved = saved_in(tab).members[MemberId(1)]
    expect (saved.name, names_of(before, saved.wishes)) == ("Ada {round}", wishes)
    expect Set.of(names_of(before, saved.barred_from)) == barred
    expect saved.barred_from.size == barred.size and not tab.is_visible("Save")
  }
}
