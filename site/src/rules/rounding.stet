// What a party has gained or lost by rounding, committee by committee.
import ./balance
import ./council { Committee, CommitteeId, Council, PartyId }
import ./fraction { Fraction }
import ./share { Share }

// `running` is the sum of this gain and those before it.
pub data Rounding { key committee: CommitteeId, gain: Fraction, running: Fraction }

// The seats that a party holds less its exact share, times the councilors with a vote.
spec fn surplus(council: Council, committee: Committee, party: PartyId) -> Int {
  balance.held_on(council, committee, party) * max(council.voters(), 1)
    - council.strength(party) * committee.size
}

spec fn is_settled(council: Council, id: CommitteeId, party: PartyId) -> Bool {
  council.committees.get(id) is some(committee)
    and (committee.vacancies() == 0 or surplus(council, committee, party) >= 0)
}

// A committee is left out while its vacant seats could still round the party up.
pub fn of(council: Council, party: PartyId) -> List<Rounding> {
  spec voters = max(council.voters(), 1)
  claim result.map(it => it.committee)
    == council.committees.keys().filter(it => is_settled(council, it, party))
  claim every step in result {
    council.committees.get(step.committee) is some(committee)
      and step.gain.numerator == surplus(council, committee, party)
      and step.gain.denominator == voters
      and step.running.denominator == voters
  }

  claim every at in 0..result.size {
    result[at].running.numerator == result[..at + 1].sum(it => it.gain.numerator)
  }

  // On a full board, each committee is shown once, and the gains add up to the overall difference.
  claim if council.vacancies() == 0 { result.map(it => it.committee) == council.committees.keys() }
  claim if council.vacancies() == 0 {
    every standing in balance.overall(council).standings {
      if standing.party == party {
        standing.share.gain(standing.held).numerator == result.sum(it => it.gain.numerator)
          and standing.share.gain(standing.held).denominator == voters
      }
    }
  }

  var found = List<Rounding>(), seats_so_far = 0, held_so_far = 0
  spec var done = 0
  for id, committee in council.committees {
    invariant done == council.committees.size - _rest.size()
    invariant found.map(it => it.committee)
      == council.committees.keys()[..done].filter(it => is_settled(council, it, party))
    invariant found.sum(it => it.gain.numerator)
      == held_so_far * voters - council.strength(party) * seats_so_far
    invariant if council.vacancies() == 0 {
      seats_so_far == council.committees.values()[..done].sum(it => Int(it.size))
        and held_so_far
          == council.committees.values()[..done].sum(it => balance.held_on(council, it, party))
    }

    invariant every at in 0..found.size {
      found[at].running.numerator == found[..at + 1].sum(it => it.gain.numerator)
    }

    spec done += 1
    share = balance.share_of(council, party, committee.size)
    held = balance.held_on(council, committee, party)
    gain = share.gain(held)
    prove gain.numerator == surplus(council, committee, party)
    prove is_settled(council, id, party) == (committee.vacancies() <= 0 or gain.numerator >= 0)
    if committee.vacancies() > 0 and gain.numerator < 0 { continue }

    seats_so_far += committee.size
    held_so_far += held
    running = Share { ..share, seats: seats_so_far }.gain(held_so_far)
    prove running.numerator == found.sum(it => it.gain.numerator) + gain.numerator
    found.push(Rounding { committee: id, gain, running })
  }

  found
}
