// Where the appointments depart from the council's own rules.
import ./allotment { Allotment }
import ./balance
import ./council { Committee, CommitteeId, Council, MemberId, PartyId }
import ./quotas
import ./workload { Workload }

part breaches_meaning, breaches_needs

pub type Breach =
  | barred(member: MemberId, committee: CommitteeId)
  | kept_apart(member: MemberId, first: CommitteeId, second: CommitteeId)
  | too_many(member: MemberId, extra: Int)
  | too_few(member: MemberId, lacking: Int)
  | no_control(party: PartyId, committee: CommitteeId, lacking: Int)

// How many seats would have to change hands to mend it.
pub fn Breach.seats(self) -> Int {
  match self {
    :barred(_, _) | :kept_apart(_, _, _) => 1
    :too_many(_, count) | :too_few(_, count) | :no_control(_, _, count) => count
  }
}

// Whether it's this very seat that breaks the rule.
pub fn Breach.is_about(self, member: MemberId, committee: CommitteeId) -> Bool {
  match self {
    :barred(who, barred) => who == member and committee == barred
    :kept_apart(who, first, second) => who == member and (committee == first or committee == second)
    else => false
  }
}

// Whether `other` is the same breach, and no worse.
pub fn Breach.covers(self, other: Breach) -> Bool {
  claim result == (@subject() == other.subject() and other.extent() <= @extent())

  is_same = match (self, other) {
    (:too_many(a, _), :too_many(b, _)) | (:too_few(a, _), :too_few(b, _)) => a == b
    (:no_control(a, here, _), :no_control(b, there, _)) => a == b and here == there
    else => self == other
  }

  is_same and other.seats() <= @seats()
}

// A rule that asks for seats isn't broken while the vacant ones could still satisfy it.
pub fn all(council: Council) -> List<Breach> {
  claim every breach: Breach { result.has(breach) == breach.is_real(council) }

  // No finished slate is passed while it breaks a rule, or faulted while it keeps them all.
  claim if council.vacancies() == 0 { result.is_empty() == keeps_every_rule(council) } by {
    no_breach_means_rules_kept(council)
  }

  // Whatever a table allots, a full board reports every councilor who has too few seats.
  claim every id, member in council.members {
    if council.vacancies() == 0
        and member.has_vote
        and votes_held(council, id) < council.rules.fewest_seats {
      result.has(:too_few(id, council.rules.fewest_seats - votes_held(council, id)))
    }
  } by {
    nobody_waits_on_a_full_board(council, id)
  }

  var found = List<Breach>()
  for id, committee in council.committees {
    invariant every breach: Breach {
      found.has(breach)
        == (breach is :no_control(_, place, _) and not _rest.has(place) and breach.is_real(council))
    }

    if of_control(council, id, committee) is some(breach) { found.push(breach) }
  }

  needed = needs(council)
  for member, details in council.members {
    invariant every breach: Breach {
      found.has(breach)
        == (breach.is_real(council) and not (breach.member() is some(who) and _rest.has(who)))
    }

    load = workload.of(council, member)
    found.append(of_workload(council, load))
    if seats_lacking(council, load) > 0 and needed.is_short(details.party) {
      found.push(:too_few(member, seats_lacking(council, load)))
    }
  }

  found
}

// The breaches that warnings, fills and exchanges have to avoid.
pub fn binding(council: Council) -> List<Breach> {
  claim every breach: Breach { result.has(breach) == breach.is_binding(council) }

  found = all(council)
  if council.is_allotted() { found.filter(it => it is not :no_control(_, _, _)) } else { found }
}

// The rules that one member breaks by the seats that they have.
pub fn of_workload(council: Council, load: Workload) -> List<Breach> {
  claim if is_current(council, load) {
    every breach: Breach {
      result.has(breach)
        == (breach.member() == load.member
          and breach is not :too_few(_, _)
          and breach.is_real(council))
    }
  }

  member = council.members.get(load.member) else return []
  var found = List<Breach>()
  for at, committee in load.committees {
    invariant every breach: Breach {
      found.has(breach)
        == (breach is :barred(who, id)
          and who == load.member
          and load.committees[..at].has(id)
          and member.barred_from.has(id))
    }

    if member.barred_from.has(committee) { found.push(:barred(load.member, committee)) }
  }

  spec bars = found
  for at, (first, second) in council.rules.kept_apart {
    invariant every breach: Breach {
      found.has(breach)
        == (bars.has(breach)
          or (breach is :kept_apart(who, a, b)
            and who == load.member
            and council.rules.kept_apart[..at].has((a, b))
            and load.committees.has(a)
            and load.committees.has(b)))
    }

    if load.committees.has(first) and load.committees.has(second) {
      found.push(:kept_apart(load.member, first, second))
    }
  }

  if council.rules.most_seats is some(most) and load.voting_seats > most {
    found.push(:too_many(load.member, load.voting_seats - most))
  }

  found
}

// How many more voting seats a councilor needs, to have the fewest that the rules allow.
pub fn seats_lacking(council: Council, load: Workload) -> Int {
  if council.members.get(load.member)?.has_vote != true { return 0 }
  max(council.rules.fewest_seats - load.voting_seats, 0)
}

// The party that's to have a majority on every committee, if the rules say so and there is one.
pub fn controlling_party(council: Council) -> PartyId? {
  claim every party: PartyId { (result == party) == is_to_control(council, party) }

  if not council.rules.majority_keeps_control { return none }
  prove every one, _ in council.parties {
    every other, _ in council.parties {
      one == other or council.strength(one) + council.strength(other) <= council.voters()
    }
  } by {
    strengths_fit(council, one, other)
  }

  voters = council.voters()
  council.parties.keys().first_where(party => 2 * council.strength(party) > voters)
}

pub fn majority_of(size: Size) -> Int {
  claim 2 * (result - 1) <= size < 2 * result

  size / 2 + 1
}

// How far the party would be from a majority, even if it were given every vacant seat.
pub fn short_of_majority(council: Council, committee: Committee, party: PartyId) -> Int {
  majority_of(committee.size) - balance.held_on(council, committee, party) - committee.vacancies()
}

fn of_control(council: Council, id: CommitteeId, committee: Committee) -> Breach? {
  party = try controlling_party(council)
  lacking = short_of_majority(council, committee, party)
  if lacking > 0 { :no_control(party, id, lacking) } else { none }
}
