// What the Allotment screen points out about a table, in sentences.
import ./rules/allotment { Allotment }
import ./rules/balance
import ./rules/breaches
import ./rules/council { Council, PartyId }
import ./rules/remarks { Remark }
import ./rules/workload
import ./words

pub fn all(council: Council) -> List<Text> {
  allotment = council.allotment_in_force() else return []
  remarks.on(council, allotment).map(remark => describe(council, allotment, remark))
}

fn describe(council: Council, allotment: Allotment, remark: Remark) -> Text {
  match remark {
    :figure_out(party, id) => {
      (seats, committee) = (allotment.seats(id, party), council.committees[id])
      "{has(council, party, seats)} on {committee.name}, {outside(council, party, seats, committee.size)}."
    }
    :total_out(party) => {
      seats = allotment.total(party)
      "{has(council, party, seats)} in all, {outside(council, party, seats, council.seat_count())}."
    }
    :no_majority(party, id) => {
      committee = council.committees[id]
      "{has(council, party, allotment.seats(id, party))} on {committee.name}, "
        + "but the majority rule requires {breaches.majority_of(committee.size)}."
    }
    :unequal(parties) => {
      names = words.list(parties.map(it => council.party_name(it)), "and")
      others = parties[1..].map(it => "{allotment.total(it)}")
      totals = words.list([words.seats(allotment.total(parties[0]))] + others, "and")
      "{names} are equally strong, but have {totals}."
    }
    :too_few_in_all(party) =>
      "{has(council, party, allotment.total(party))} in all, but its councilors' fewest seats "
        + "come to {council.strength(party) * council.rules.fewest_seats}."
    :too_weak(party, id) =>
      "{has(council, party, allotment.seats(id, party))} on {council.committee_name(id)}, "
        + "and a strength of {council.strength(party)}."
    :too_weak_for_both(party, one, other) => {
      seats = allotment.seats(one, party) + allotment.seats(other, party)
      why = if workload.meet_together(council, one, other) { "clash" } else { "are kept apart" }
      "{has(council, party, seats)} on {council.committee_name(one)} and "
        + "{council.committee_name(other)}, which {why}, and a strength of {council.strength(party)}."
    }
  }
}

fn has(council: Council, party: PartyId, seats: Int) -> Text {
  "{council.party_name(party)} has {words.seats(seats)}"
}

fn outside(council: Council, party: PartyId, seats: Int, out_of: Int) -> Text {
  range = balance.share_of(council, party, out_of).fair_range()
  "{if seats > range.high { "above" } else { "below" }} its fair range of {range.text()}"
}
