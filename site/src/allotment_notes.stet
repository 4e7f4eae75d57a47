// What the Allotment screen points out about a table, in sentences.
import ./rules/allotment { Allotment }
import ./rules/balance
import ./rules/breaches
import ./rules/council { CommitteeId, Council, PartyId }
import ./rules/remarks { Remark }
import ./rules/workload
import ./words

pub fn all(council: Council) -> List<Text> {
  allotment = council.allotment_in_force() else return []
  remarks.on(council, allotment).map(remark => describe(council, allotment, remark))
}

fn describe(council: Council, allotment: Allotment, remark: Remark) -> Text {
  match remark {
    :figure_out(party, id) => describe_range(council, party, allotment.seats(id, party), id)
    :total_out(party) => describe_range(council, party, allotment.total(party), none)
    :no_majority(party, id) => "{words.holding(council, party, allotment.seats(id, party), id)}, "
      + "but the majority rule requires {breaches.majority_of(council.committees[id].size)}."
    :unequal(parties) => {
      names = words.list(parties.map(it => council.party_name(it)), "and")
      others = parties[1..].map(it => "{allotment.total(it)}")
      totals = words.list([words.seats(allotment.total(parties[0]))] + others, "and")
      "{names} are equally strong, but have {totals}."
    }
    :too_few_in_all(party) =>
      "{words.holding(council, party, allotment.total(party), none)}, but its councilors' fewest "
        + "seats come to {council.strength(party) * council.rules.fewest_seats}."
    :too_weak(party, id) => "{words.holding(council, party, allotment.seats(id, party), id)}, "
      + "and a strength of {council.strength(party)}."
    :too_weak_for_both(party, one, other) => {
      seats = allotment.seats(one, party) + allotment.seats(other, party)
      why = if workload.meet_together(council, one, other) { "clash" } else { "are kept apart" }
      "{words.holding(council, party, seats, one)} and {council.committee_name(other)}, "
        + "which {why}, and a strength of {council.strength(party)}."
    }
  }
}

fn describe_range(council: Council, party: PartyId, seats: Int, committee: CommitteeId?) -> Text {
  out_of: Int = if committee is some(id) {
    council.committees[id].size
  } else {
    council.seat_count()
  }

  range = balance.share_of(council, party, out_of).fair_range()
  "{words.out_of_range(council, party, seats, committee, range)}."
}
