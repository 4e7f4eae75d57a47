// What the council's rules mean, for the claims. None of this calls the code that finds breaches,
// so a slip there can't change the rules too.
part of breaches

pub spec fn Breach.is_real(self, council: Council) -> Bool {
  match self {
    :barred(member, committee) => sits(council, member, committee)
      and council.members.get(member) is some(it)
      and it.barred_from.has(committee)
    :kept_apart(member, first, second) => sits(council, member, first)
      and sits(council, member, second)
      and council.rules.kept_apart.has((first, second))
    :too_many(member, extra) => extra > 0
      and council.members.has(member)
      and council.rules.most_seats is some(most)
      and votes_held(council, member) == most + extra
    :too_few(member, lacking) =>
      lacking > 0 and lacking == votes_lacking(council, member) and not can_wait(council, member)
    :no_control(party, id, lacking) => lacking > 0
      and is_to_control(council, party)
      and council.committees.get(id) is some(committee)
      and committee.size
        < 2 * (within_reach(council, committee, party) + lacking)
        <= committee.size + 2
  }
}

// The rules as the report prints them, for the named members of a council whose seats are all
// filled.
pub spec fn keeps_every_rule(council: Council) -> Bool {
  rules = council.rules
  (every id, member in council.members {
    (every committee in member.barred_from { not sits(council, id, committee) })
      and (every pair in rules.kept_apart {
        not (sits(council, id, pair.0) and sits(council, id, pair.1))
      })
      and (if member.has_vote { votes_held(council, id) >= rules.fewest_seats })
      and (if rules.most_seats is some(most) { votes_held(council, id) <= most })
  })
    and (every party, _ in council.parties {
      if is_to_control(council, party) {
        every _, committee in council.committees {
          2 * party_votes(council, committee, party) > committee.size
        }
      }
    })
}

// A table of allotted seats takes the place of the majority rule, and of no other.
pub spec fn Breach.is_binding(self, council: Council) -> Bool {
  @is_real(council) and not (council.is_allotted() and self is :no_control(_, _, _))
}

pub spec fn are_no_worse(before: Council, after: Council) -> Bool {
  every now: Breach {
    if now.is_binding(after) {
      any was: Breach {
        was.is_real(before) and was.subject() == now.subject() and now.extent() <= was.extent()
      }
    }
  }
}

// The rule that's broken, and by whom and where, but not how badly.
pub spec fn Breach.subject(self) -> Breach {
  match self {
    :too_many(member, _) => :too_many(member, 0)
    :too_few(member, _) => :too_few(member, 0)
    :no_control(party, committee, _) => :no_control(party, committee, 0)
    else => self
  }
}

pub spec fn Breach.extent(self) -> Int {
  match self {
    :too_many(_, seats) | :too_few(_, seats) | :no_control(_, _, seats) => seats
    else => 1
  }
}

spec fn sits(council: Council, member: MemberId, committee: CommitteeId) -> Bool {
  council.committees.get(committee) is some(it) and it.seats.has(member)
}

spec fn votes_held(council: Council, member: MemberId) -> Int {
  council.committees.values().count(it => it.seats.get(member)?.has_vote == true)
}

spec fn votes_lacking(council: Council, member: MemberId) -> Int {
  if council.members.get(member)?.has_vote != true { return 0 }
  max(council.rules.fewest_seats - votes_held(council, member), 0)
}

spec fn vacant_on(committee: Committee) -> Int {
  committee.size - committee.seats.count((_, seat) => seat.has_vote)
}

// Whether the vacant seats could still give a councilor their fewest. Under a table, their party
// has to have room for all that it lacks, and what another has no room for doesn't count.
spec fn can_wait(council: Council, member: MemberId) -> Bool {
  vacant = council.committees.values().sum(committee => vacant_on(committee))
  if council.allotment_in_force() is some(allotment) {
    council.members.get(member)?.party is some(own)
      and party_lacking(council, own) <= party_room(council, allotment, own)
      and council.parties.keys()
          .sum(party => min(party_lacking(council, party), party_room(council, allotment, party)))
        <= vacant
  } else {
    council.members.keys().sum(other => votes_lacking(council, other)) <= vacant
  }
}

spec fn party_lacking(council: Council, party: PartyId) -> Int {
  council.members.keys()
    .sum(id => if council.members.get(id)?.party == party { votes_lacking(council, id) } else { 0 })
}

// The vacant seats that the table still allows a party.
spec fn party_room(council: Council, allotment: Allotment, party: PartyId) -> Int {
  council.committees.keys().sum(id => if council.committees.get(id) is some(committee) {
    min(
      vacant_on(committee),
      max(allotment.seats(id, party) - party_votes(council, committee, party), 0),
    )
  } else {
    0
  })
}

spec fn is_to_control(council: Council, party: PartyId) -> Bool {
  council.rules.majority_keeps_control
    and council.parties.has(party)
    and 2 * council.strength(party) > council.voters()
}

// The seats that a party would hold if it were given every vacant one.
spec fn within_reach(council: Council, committee: Committee, party: PartyId) -> Int {
  vacant_on(committee) + party_votes(council, committee, party)
}

spec fn party_votes(council: Council, committee: Committee, party: PartyId) -> Int {
  committee.seats.count((id, seat) => seat.has_vote and council.members.get(id)?.party == party)
}

spec fn Breach.member(self) -> MemberId? {
  match self {
    :barred(who, _) | :kept_apart(who, _, _) | :too_many(who, _) | :too_few(who, _) => who
    :no_control(_, _, _) => none
  }
}

// Whether this is what the member has now, and not a seat that's being considered.
spec fn is_current(council: Council, load: Workload) -> Bool {
  load.voting_seats == votes_held(council, load.member)
    and every id: CommitteeId { load.committees.has(id) == sits(council, load.member, id) }
}

// No councilor counts for two parties, so only one can have a majority.
proof fn strengths_fit(council: Council, one: PartyId, other: PartyId) {
  claim one == other or council.strength(one) + council.strength(other) <= council.voters()

  prove one == other
    or council.named_voters(one) + council.named_voters(other)
      <= council.members.count((_, it) => it.has_vote)
}

proof fn nobody_waits_on_a_full_board(council: Council, member: MemberId) {
  claim if council.vacancies() == 0 and votes_lacking(council, member) > 0 {
    not can_wait(council, member)
  }
}

proof fn no_breach_means_rules_kept(council: Council) {
  require council.vacancies() == 0

  claim keeps_every_rule(council) == every breach: Breach { not breach.is_real(council) }

  prove every _, committee in council.committees { vacant_on(committee) == 0 }
  prove every id, member in council.members {
    every committee in member.barred_from {
      sits(council, id, committee) == Breach.barred(id, committee).is_real(council)
    }
  }

  prove every id, _ in council.members {
    every pair in council.rules.kept_apart {
      (sits(council, id, pair.0) and sits(council, id, pair.1))
        == Breach.kept_apart(id, pair.0, pair.1).is_real(council)
    }
  }

  prove every id, _ in council.members {
    if votes_lacking(council, id) > 0 {
      Breach.too_few(id, votes_lacking(council, id)).is_real(council)
    }
  }

  prove every id, _ in council.members {
    if council.rules.most_seats is some(most) and votes_held(council, id) > most {
      Breach.too_many(id, votes_held(council, id) - most).is_real(council)
    }
  }

  prove every party, _ in council.parties {
    every id, committee in council.committees {
      if is_to_control(council, party)
          and 2 * party_votes(council, committee, party) <= committee.size {
        Breach.no_control(
          party,
          id,
          committee.size / 2 + 1 - party_votes(council, committee, party),
        ).is_real(council)
      }
    }
  }
}
