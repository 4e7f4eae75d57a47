// Random councils like a clerk's own: eight committees, councilors who haven't been named yet,
// members without a vote, and a board that may be partly filled.
import random
import ./council { Council, Member, Rules, Seat }
import ./filling
import ./helpers { change_member, council_of, meet_at }
import ./meeting { Day, Meeting, Week }
import ./plain
import ./proposal
import ./workload

// It has no rules or meetings, and nobody is seated. Each party has named enough councilors to take
// its share of any committee.
pub fn without_rules(edit rng: random.Rng, largest_committee: Int) -> Council {
  named = List.filled_by(2 + rng.below(4), _ => 1 + rng.below(largest_committee))
  sizes = List.filled_by(8, _ => 1 + rng.below(min(named.sum(), largest_committee)))
  var town = council_of(named, sizes)
  for at, party in town.parties.keys() {
    strength = named[at] + rng.below(3)
    if sizes.all(size => size * strength <= named[at] * named.sum()) {
      town.set_strength(party, strength)
    }
  }

  town.add_member(Member { name: "Mayor", party: town.parties.keys()[0], has_vote: false })
  town.add_member(Member { name: "Youth", party: none, has_vote: false })
  for member in town.members.values() {
    wishes = some_of(edit rng, town.committees.keys(), 0, 3)
    change_member(edit town, member.name, it => it.wishes = wishes)
  }

  town
}

pub fn add_rules(edit town: Council, edit rng: random.Rng) {
  // Limits near the average are the ones that get in the way.
  average = town.seat_count() / town.members.count((_, it) => it.has_vote)
  apart = some_of(edit rng, town.committees.keys(), 1, 3)
  town.set_rules(Rules {
    fewest_seats: max(average + 1 - rng.below(3), 0),
    most_seats: if rng.below(3) == 0 { none } else { average + 1 + rng.below(2) },
    majority_keeps_control: rng.below(2) == 0,
    minutes_between_meetings: 30 * rng.below(3),
    kept_apart: apart[1..].map(other => (apart[0], other)),
  })

  for member in some_of(edit rng, town.members.values(), 0, 4) {
    bars = some_of(edit rng, town.committees.keys(), 1, 2)
    change_member(edit town, member.name, it => it.barred_from = bars)
  }

  for id, committee in copy town.committees {
    starts = 15 * 60 + 30 * rng.below(10)
    meeting = Meeting {
      day: Day.all[rng.below(2)],
      weeks: some_of(edit rng, Week.all, 1, 2),
      starts,
      ends: starts + 60,
    }

    if rng.below(8) > 0 {
      town.change_committee(id, committee.name, committee.size, meeting)
    }
  }
}

// Some of those who are seated without a vote have one in council.
pub fn add_observers(edit town: Council, edit rng: random.Rng) {
  for id in town.committees.keys() {
    for member in some_of(edit rng, town.members.keys(), 0, 2) {
      if town.seat(id, member) is none { town.appoint(id, member, seat: Seat { has_vote: false }) }
    }
  }
}

// The proposed table, in which the clerk may have moved several seats, in range or not.
pub fn with_allotment(take town: Council, edit rng: random.Rng) -> Council {
  town.set_allotment(proposal.of(town))
  for _ in 0..rng.below(3) * 4 {
    parties = some_of(edit rng, town.parties.keys(), 2, 2)
    id = town.committees.keys()[rng.below(town.committees.size)]
    town.move_allotted_seat(id, parties[0], parties[1]) catch :no_seat_to_move { continue }
  }

  town
}

// A town with rules, in which from a quarter to all of the seats are filled with no regard to them.
pub fn draft(edit rng: random.Rng, largest_committee: Int) -> Council {
  var town = without_rules(edit rng, largest_committee)
  add_rules(edit town, edit rng)
  quarters_filled = 1 + rng.below(4)
  voters = town.parties.keys().flat_map(party => town.voters_in(party))
  for id, committee in copy town.committees {
    for member in some_of(edit rng, voters, committee.size, committee.size) {
      if rng.below(4) < quarters_filled {
        town.appoint(id, member, seat: Seat { is_pinned: rng.below(6) == 0 })
      }
    }
  }

  add_observers(edit town, edit rng)
  town
}

// A town whose clerk has taken most of the committees in turn, and placed names on them for as long
// as no party was out of its range. She hasn't looked ahead, so there may be no fair finish.
pub fn shortsighted(edit rng: random.Rng, largest_committee: Int) -> Council {
  var town = without_rules(edit rng, largest_committee)
  if rng.below(2) == 0 { add_rules(edit town, edit rng) }
  voters = town.parties.keys().flat_map(party => town.voters_in(party))
  for id in some_of(edit rng, town.committees.keys(), 5, 7) {
    // Going down the roll favors the parties that come first.
    for member in if rng.below(3) == 0 {
      some_of(edit rng, voters, 0, voters.size)
    } else {
      voters
    } {
      town.appoint(id, member, seat: Seat { is_pinned: rng.below(6) == 0 }) catch _ { break }
      if plain.judge(town).has_party_out() { town.unseat(id, member) }
    }
  }

  town
}

// A town with rules, in which names have been placed at random for as long as they did no harm. So
// several seats may be left that no name fits. Some of the names that were there first do harm.
pub fn nearly_full(edit rng: random.Rng, largest_committee: Int) -> Council {
  var town = draft(edit rng, largest_committee)
  if rng.below(3) > 0 { town.clear_seats() }
  if rng.below(3) == 0 {
    late = town.parties.keys()[rng.below(town.parties.size)]
    strength = town.strength(late)
    for id in town.voters_in(late)[rng.below(2)..] { town.remove_member(id) }
    town.set_strength(late, strength)
  }

  var judged = plain.judge(town)
  for _ in 0..town.seat_count() * (2 + rng.below(10)) {
    id = town.committees.keys()[rng.below(town.committees.size)]
    member = town.members.keys()[rng.below(town.members.size)]
    if town.seat(id, member) is not none { continue }
    town.appoint(id, member) catch _ { continue }
    now = plain.judge(town)
    if now.is_no_worse_than(judged) { judged = now } else { town.unseat(id, member) }
  }

  town
}

// A faultless slate for up to 40 councilors, nearly all of whom are needed on some evening. The
// names are dealt out, and the rules then drawn tight around them, so no search has had to find it.
pub fn busy(edit rng: random.Rng) -> Council {
  loop {
    var town = dealt_out(edit rng, with_busy_evenings(edit rng)) else continue
    loads = town.members.keys().map(id => town.voting_seats_of(id))
    town.set_rules(Rules { fewest_seats: loads.min() else 0, most_seats: loads.max() else 0 })
    for id, member in copy town.members {
      elsewhere = town.committees.keys().filter(it => town.seat(it, id) is none)
      bars = if rng.below(4) == 0 { some_of(edit rng, elsewhere, 1, 2) } else { [] }
      change_member(edit town, member.name, it => it.barred_from = bars)
    }

    return town
  }
}

fn with_busy_evenings(edit rng: random.Rng) -> Council {
  strengths = List.filled_by(3 + rng.below(5), _ => 1 + rng.below(14))
  if not 15 <= strengths.sum() <= 40 { return with_busy_evenings(edit rng) }

  // There are three evenings. A committee meets on one or two, or now and then has no set meeting.
  evenings = [Week.first, Week.second, Week.third]
  weeks = List.filled_by(
    8,
    _ => some_of(edit rng, evenings, 1, 1 + rng.below(2)).filter(_ => rng.below(8) > 0),
  )
  var sizes = List.filled(8, 2)
  for _ in 0..200 {
    at = rng.below(8)
    is_full = weeks[at].any(
      week => List.filled_by(8, it => if weeks[it].has(week) { sizes[it] } else { 0 }).sum()
        >= strengths.sum()
    )
    if not is_full and sizes[at] < 15 { sizes[at] += 1 }
  }

  var town = council_of(strengths, sizes)
  for member in town.members.values() {
    wishes = some_of(edit rng, town.committees.keys(), 0, 3)
    change_member(edit town, member.name, it => it.wishes = wishes)
  }

  // It's filled before it has any meetings, just for a fair number of seats for each party.
  town = filling.filled(town)
  for at, own in weeks {
    if not own.is_empty() { meet_at(edit town, at + 1, 18, day: :tuesday, weeks: own) }
  }

  town
}

// Gives each seat to a councilor of the same party who's free, or returns none if there isn't one.
fn dealt_out(edit rng: random.Rng, shared: Council) -> Council? {
  var town = shared
  town.clear_seats()
  for id in shared.committees.keys()
      .sorted_by(it => -(shared.committees.get(it)?.meeting?.weeks.size else 0)) {
    for holder in shared.committees.get(id)?.seats.keys() else [] {
      free = some_of(edit rng, town.voters_in(try town.party_of(holder)), 40, 40).filter(
        member => town.committees_of(member)
          .all(it => it != id and not workload.meet_together(town, it, id))
      )
      town.appoint(id, try free.min_by(member => town.voting_seats_of(member)))
    }
  }

  town
}

fn some_of<T: Copy>(edit rng: random.Rng, items: [T], fewest: Int, most: Int) -> List<T> {
  var chosen = items.list()
  rng.shuffle(edit chosen)
  chosen.truncate(fewest + rng.below(most - fewest + 1))
  chosen
}

test "the drafts have every kind of fault, and are both full and partly filled" {
  var rng = random.new(1)
  drafts = List.filled_by(40, _ => draft(edit rng, 5))
  expect 5 <= drafts.count(it => it.vacancies() == 0) <= 20
  expect drafts.count(it => it.parties.any((_, party) => party.unnamed > 0)) >= 20

  faults = drafts.flat_map(it => plain.judge(it).faults.keys())
  expect faults.any(it => it is :unfair_on(_, _)) and faults.any(it => it is :unfair_overall(_))
  expect faults.any(it => it is :clash(_, _, _)) and faults.any(it => it is :no_control(_, _))
  expect faults.any(it => it is :barred(_, _)) and faults.any(it => it is :kept_apart(_, _, _))
  expect faults.any(it => it is :too_many(_)) and faults.any(it => it is :too_few(_))
}

test "a shortsighted clerk often leaves a fair finish, and often doesn't" {
  var rng = random.new(1)
  expect 10 <= List.filled_by(40, _ => shortsighted(edit rng, 5)).count(plain.has_fair_finish) <= 30
}
