// Suggests exchanges of seats. Each is tried on a copy of the council before it's offered.
import ./council { CommitteeId, Council, Handover, MemberId }
import ./exchange_search { Exchange }
import ./review

// The council after these handovers, or none if one is impossible or would take a pinned seat.
pub fn made(take council: Council, handovers: [Handover]) -> Council? {
  claim if result is some(after) {
    every id, was in old council.committees {
      after.committees.get(id) is some(now)
        and now.filled() == was.filled()
        and (every member, seat in was.seats {
          if seat.is_pinned and seat.has_vote { now.seats.get(member) == seat }
        })
    }
  }

  claim if result is some(after) { after.has_setup_of(old council) }

  // Everyone who isn't named stays put, and so does everyone who sits without a vote.
  claim if result is some(after) {
    every id: CommitteeId {
      every member: MemberId {
        if (old council).seat(id, member)?.has_vote == false
            or not handovers.any(it => it.names(id, member)) {
          after.seat(id, member) == (old council).seat(id, member)
        }
      }
    }
  }

  // Each seat goes to the member named, unless a later handover is on the same committee.
  claim if result is some(after) {
    every at in 0..handovers.size {
      is_done(after, handovers[at]) or any later in at + 1..handovers.size {
        handovers[later].committee == handovers[at].committee
      }
    }
  }

  for handover in handovers {
    if (try council.seat(handover.committee, handover.from)).is_pinned { return none }
    council.hand_over(handover) catch _ { return none }
  }

  council
}

spec fn is_done(council: Council, handover: Handover) -> Bool {
  council.seat(handover.committee, handover.to)?.has_vote == true
    and council.seat(handover.committee, handover.from) is none
}

// No two suggestions take away the same seat, so that they aren't all ways to mend one problem.
pub fn suggest(council: Council, limit: Size) -> List<Exchange> {
  claim every exchange in result {
    made(council, exchange.handovers) is some(after)
      and review.of(after).is_no_worse_than(review.of(council))
      and exchange.benefit == review.of(after).benefit_over(review.of(council))
      and exchange.benefit.is_worthwhile()
  }

  claim every exchange in result {
    made(council, exchange.handovers) is some(after) and review.does_no_harm(council, after)
  }

  before = review.of(council)
  var chosen = List<Exchange>()
  for proposal in exchange_search.promising(council) {
    if chosen.size == limit { break }
    if chosen.any(it => take_the_same_seat(it, proposal)) { continue }

    changed = made(copy council, proposal.handovers) else continue
    after = review.of(changed)
    benefit = after.benefit_over(before)
    if after.is_no_worse_than(before) and benefit.is_worthwhile() {
      proof review.passing_means_no_harm(council, changed)
      chosen.push(Exchange { handovers: proposal.handovers, benefit })
    }
  }

  chosen
}

fn take_the_same_seat(one: Exchange, other: Exchange) -> Bool {
  one.handovers.any(a => other.handovers.any(b => a.committee == b.committee and a.from == b.from))
}
