import random
import test_tabs { css, open_tab }
import ../rules/council { CommitteeId, Member, Seat }
import ../rules/helpers { board_of, change_member, change_rules, unnamed_council_of }
import ../rules/towns
import ./steps { checks, go_to, open_board, open_copy, propose_for, saved_in }

with test_tabs

test "a saved copy opens in another browser" {
  tab = open_tab("/")
  tab.click("Clear seats")
  tab.click("File")
  tab.click("Save a copy")
  other = open_tab("/", browser: "laptop")
  open_copy(other, tab.downloads()[0].body)
  expect checks(other).filled == "0 of 53"
}

test "a file that isn't a council changes nothing" {
  tab = open_tab("/")
  open_copy(tab, each("\{}", "minutes of the last meeting").bytes)
  expect tab.is_visible("That isn't a council that was saved from this page.")
    and tab.is_disabled("Undo")
}

test "a copy doesn't open if its pair names a missing committee, or the same one twice" {
  tab = open_tab("/")
  edited = json.encode(example.town()).replace("[[2,6]]", each("[[2,9]]", "[[2,2]]"))
  open_copy(tab, edited)
  expect tab.is_visible("That isn't a council that was saved from this page.")
    and tab.is_disabled("Undo")
}

test "a copy is refused if its table doesn't add up, or has a negative figure" {
  set_time_limit(120s)
  tab = propose_for(unnamed_council_of([10, 7, 5, 3], [11, 9, 8, 7, 6, 5, 4, 3]))
  town = saved_in(tab)
  edited = json.encode(town).replace("[[1,5],[2,3]", each("[[1,6],[2,3]", "[[1,9],[2,-1]"))
  open_copy(tab, edited)
  expect tab.is_visible("That isn't a council that was saved from this page.")
  expect saved_in(tab) == town
}

test "a copy that repeats a wish or a pair lists it once" {
  tab = open_tab("/")
  edited = json.encode(example.town())
    .replace("[[2,6]]", "[[2,6],[6,2]]")
    .replace(`"wishes":[1,3]`, `"wishes":[1,3,1]`)
  open_copy(tab, edited)
  go_to(tab, "Rules")
  expect tab.texts(css(".list div")) == ["Finance and Audit"]
  go_to(tab, "Members")
  tab.click("Edit Tom Hallworth")
  expect tab.texts(css(".wish span")) == ["Planning", "Public Works"]
}

// Says about half of them again, at the end.
fn with_repeats<T: Copy + Owned>(edit rng: random.Rng, items: [T], again: fn(T) -> T) -> List<T> {
  items.list() + items.filter(_ => rng.below(2) == 0).map(again)
}

test "however a copy repeats its wishes, bars and pairs, it opens as it would without that" {
  set_time_limit(120s)
  var rng = random.new(each(0..8))
  town = towns.draft(edit rng, 5)
  var edited = copy town
  for member in town.members.values() {
    change_member(edit edited, member.name, it => {
      it.wishes = with_repeats(edit rng, member.wishes, id => id)
      it.barred_from = with_repeats(edit rng, member.barred_from, id => id)
    })
  }

  pairs = with_repeats(edit rng, town.rules.kept_apart, pair => (pair.1, pair.0))
  change_rules(edit edited, it => it.kept_apart = with_repeats(edit rng, pairs, pair => pair))
  tab = open_tab("/")
  open_copy(tab, json.encode(edited))
  expect saved_in(tab) == town
}

// There's no committee 9.
const first_version = `{"name":"Elmby","rules":{"most_seats":2,"kept_apart":[[1,9],[1,2],[2,2]]},`
  + `"parties":[[1,{"name":"Oak","initials":"O","color":"green"}]],`
  + `"members":[[1,{"name":"Ann","party":1,"wishes":[2,9,1],"barred_from":[9,1]}]],`
  + `"committees":[[1,{"name":"Parks","size":1,"seats":[[1,{}]]}],[2,{"name":"Roads","size":1}]]}`

test "a council from the first version opens, without what it says of a missing committee" {
  tab = open_tab("/")
  if each("file", "browser") == "file" {
    open_copy(tab, first_version)
  } else {
    tab.store(:local, "council", first_version)
    tab.reload()
  }

  expect tab.texts(css(".about-rules li")) == ["Ann may not sit on Parks."]
  go_to(tab, "Members")
  expect tab.is_visible("Roads, Parks")
  go_to(tab, "Report")
  expect tab.texts(css(".own-rules li"))
    == ["No councilor may have more than 2 seats.", "Nobody may sit on both Parks and Roads."]
}

test "the spreadsheet has a row for each seat, and says who has no vote" {
  tab = open_tab("/")
  tab.click("File")
  tab.click("Export for a spreadsheet")
  text = tab.downloads()[0].text()
  expect text.lines().size == 1 + 50 + 3
  expect text.contains("Finance,Mayor Edith Marsh,Civic Alliance,no")
}

test "the spreadsheet quotes a name with a comma, and leaves out a party that a member lacks" {
  var town = board_of([2, 1], [("Planning", 3, "A1 B1")])
  change_member(edit town, "A1", it => it.name = "Lee, Ann")
  youth = town.add_member(Member { name: "Youth", party: none, has_vote: false })
  town.appoint(CommitteeId(1), youth, seat: Seat { has_vote: false })
  tab = open_board(town)
  tab.click("File")
  tab.click("Export for a spreadsheet")
  text = tab.downloads()[0].text()
  expect text.lines()[1..]
    == [`Planning,"Lee, Ann",A,yes`, "Planning,B1,B,yes", "Planning,Youth,,no"]
}

test "the spreadsheet is marked as UTF-8, so that Excel keeps the accents in a name" {
  tab = open_tab("/")
  tab.click("File")
  tab.click("Export for a spreadsheet")
  expect tab.downloads()[0].body.starts_with("\u{feff}Committee,")
}

test "the clerk is told if what was saved can't be read" {
  tab = open_tab("/")
  tab.store(:local, "council", "damaged")
  tab.reload()
  expect tab.has_text(css(".alert"), "couldn't be read")
}
