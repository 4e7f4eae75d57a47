// What's wrong with the appointments, in sentences. The board and the printed report share these.
import ./rules/balance { Standing }
import ./rules/breaches { Breach }
import ./rules/council { CommitteeId, Council, PartyId }
import ./rules/finish
import ./rules/quotas { Quota }
import ./rules/rounding
import ./rules/workload { Clash }
import ./words

pub table Topic | title: Str          | all_clear: Str {
  committees    | "Committee balance" | "Every party is within its range on every committee."
  overall       | "Overall balance"   | "Every party is within its range across all the seats."
  clashes       | "Meetings"          | "Nobody has clashing meetings."
  rules         | "Council's rules"   | "None of the council's rules is broken."
  allotment     | "Allotment"         | "No party holds more seats than it's allotted."
}

// The allotment is only checked while a table is in force.
pub fn topics(council: Council) -> List<Topic> {
  Topic.all.filter(topic => topic != :allotment or council.is_allotted())
}

// What each topic's `all_clear` tells the reader.
spec fn is_well(council: Council, topic: Topic) -> Bool {
  match topic {
    :committees => every _, committee in council.committees {
      balance.on_committee(council, committee).is_fair()
    }
    :overall => balance.overall(council).is_fair()
    :clashes => workload.all_clashes(council).is_empty()
    // Whatever the rules promise a councilor, they promise to one who hasn't been named too.
    :rules => breaches.keeps_every_rule(council)
      and (council.rules.fewest_seats == 0
        or every _, party in council.parties { party.unnamed == 0 })
    :allotment => if council.allotment_in_force() is some(allotment) {
      every id, committee in council.committees {
        every party, _ in council.parties {
          balance.held_on(council, committee, party) <= allotment.seats(id, party)
        }
      }
    }
  }
}

pub fn about(council: Council, topic: Topic) -> List<Text> {
  // A finished report says that all is well just when it is.
  claim if council.vacancies() == 0 { result.is_empty() == is_well(council, topic) }

  // A party that's above its allotted seats is reported at once.
  claim if topic == :allotment { result.is_empty() == is_well(council, topic) }

  // While seats are vacant, a balance is only passed if the rest can still be filled fairly.
  claim if topic == :overall and result.is_empty() and council.vacancies() > 0 {
    if about_committees(council) returns faults {
      if finish.misplaced_at_best(council) returns misplaced {
        misplaced == 0 or not faults.is_empty()
      }
    }
  }

  match topic {
    :committees => about_committees(council)
    :overall => about_overall(council) + about_finish(council)
    :clashes => workload.all_clashes(council).map(clash => describe_clash(council, clash))
    :rules =>
      breaches.all(council).map(breach => describe_breach(council, breach)) + about_unnamed(council)
    :allotment => quotas.exceeded(council).map(quota => describe_excess(council, quota))
  }
}

// What to say if nothing is found. A party or a councilor may still be waiting for a vacant seat.
pub fn all_clear(council: Council, topic: Topic) -> Text {
  claim (result == topic.all_clear) == (council.vacancies() == 0)

  if council.vacancies() == 0 { return topic.all_clear }
  "Nothing to report so far, but some seats are vacant."
}

fn about_committees(council: Council) -> List<Text> {
  claim result.is_empty() == every committee in council.committees.values() {
    balance.on_committee(council, committee).out_of_range().is_empty()
  }

  council.committees.keys().flat_map(id => {
    standings = balance.on_committee(council, council.committees[id]).out_of_range()
    standings.map(standing => describe_standing(council, standing, id))
  })
}

fn about_overall(council: Council) -> List<Text> {
  claim result.size == balance.overall(council).out_of_range().size

  balance.overall(council)
    .out_of_range()
    .map(
      standing => "{describe_standing(council, standing, none)} {describe_rounding(council, standing.party)}"
    )
}

fn about_finish(council: Council) -> List<Text> {
  if not finish.is_dead_end(council) { return [] }
  if council.voters() == 0 {
    return ["No councilor has a vote, so there's no fair way to fill the seats."]
  }

  ["The seats already given leave no fair way to fill the rest."]
}

// Nobody can be seated without a name. No exchange could mend that, so it isn't a Breach.
fn about_unnamed(council: Council) -> List<Text> {
  if council.vacancies() > 0 or council.rules.fewest_seats == 0 { return [] }
  council.parties.values()
    .filter(party => party.unnamed > 0)
    .map(
      party => "{party.name} has {party.unnamed.with_noun("councilor", "councilors")} still to be named, and so without a seat."
    )
}

fn describe_standing(council: Council, standing: Standing, committee: CommitteeId?) -> Text {
  sentence = words.out_of_range(council, standing.party, standing.held, committee, standing.range())
  "{sentence}{mark(council, standing.party, committee)}."
}

// What's added to a fault of balance or of the majority rule, on one committee or else overall.
pub fn mark(council: Council, party: PartyId, committee: CommitteeId?) -> Str {
  if quotas.is_as_allotted(council, party, committee) { words.as_allotted } else { "" }
}

fn describe_excess(council: Council, quota: Quota) -> Text {
  "{council.party_name(quota.party)} holds {words.seats(quota.held)} on "
    + "{council.committee_name(quota.committee)}, and is allotted {quota.allotted}."
}

pub fn describe_rounding(council: Council, party: PartyId) -> Text {
  steps = rounding.of(council, party)
  ups = steps.count(step => step.gain.numerator > 0)
  downs = steps.count(step => step.gain.numerator < 0)
  "It's rounded up on {ups.with_noun("committee", "committees")} and down on {downs}."
}

pub fn describe_clash(council: Council, clash: Clash) -> Text {
  "{council.member_name(clash.member)} sits on {council.committee_name(clash.first)} and "
    + "{council.committee_name(clash.second)}, whose meetings clash."
}

pub fn describe_breach(council: Council, breach: Breach) -> Text {
  match breach {
    :barred(member, committee) =>
      "{council.member_name(member)} may not sit on {council.committee_name(committee)}."
    :kept_apart(member, first, second) =>
      "{council.member_name(member)} may not sit on both {council.committee_name(first)} and "
        + "{council.committee_name(second)}."
    :too_many(member, extra) => "{council.member_name(member)} has {words.seats(extra)} too many."
    :too_few(member, lacking) => "{council.member_name(member)} has {words.seats(lacking)} too few."
    :no_control(party, committee, lacking) =>
      "{council.party_name(party)} is {words.seats(lacking)} short of a majority on "
        + "{council.committee_name(committee)}{mark(council, party, committee)}."
  }
}
