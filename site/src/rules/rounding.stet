// What a party has gained or lost by rounding, committee by committee.
import ./balance
import ./council { CommitteeId, Council, PartyId }
import ./fraction { Fraction }
import ./share { Share }

// `running` is the sum of this gain and those before it.
pub data Rounding { key committee: CommitteeId, gain: Fraction, running: Fraction }

// A committee is left out while its vacant seats could still round the party up.
pub fn of(council: Council, party: PartyId) -> List<Rounding> {
  var found = List<Rounding>(), seats_so_far = 0, held_so_far = 0
  for id, committee in council.committees {
    share = balance.share_of(council, party, committee.size)
    held = balance.held_on(council, committee, party)
    if committee.vacancies() > 0 and held < share.fair_range().high { continue }

    seats_so_far += committee.size
    held_so_far += held
    running = Share { ..share, seats: seats_so_far }.gain(held_so_far)
    found.push(Rounding { committee: id, gain: share.gain(held), running })
  }

  found
}

// The gain on two lots of seats together is exactly the sum of the gains on each.
pub proof fn gains_add_up(share: Share, more_seats: Size, held: Size, more_held: Size) {
  require 0 <= share.seats <= 1 << 56

  spec more = Share { ..share, seats: more_seats }
  spec both = Share { ..share, seats: share.seats + more_seats }
  claim both.gain(held + more_held).numerator
    == share.gain(held).numerator + more.gain(more_held).numerator
}
