// Why no name fits a vacant seat, in two sentences for each committee. The board and the printed
// report share these.
import ./rules/council { CommitteeId, Council, PartyId }
import ./rules/unfillable { Contender, Stop }
import ./words

pub fn without_a_fit(council: Council) -> List<Text> {
  unfillable.all(council).map(
    it => "{council.committee_name(it.committee)} has a vacant seat that no name fits. "
      + describe_contenders(council, it.committee, it.contenders)
  )
}

fn describe_contenders(council: Council, id: CommitteeId, contenders: [Contender]) -> Text {
  if contenders.is_empty() { return "No party has room for it." }

  with_room = contenders.map(it => it.party)
  stopped = contenders.filter(it => not it.stops.is_empty()).map(it => it.party)
  seated = with_room.filter(it => not stopped.has(it) and council.named_voters(it) > 0)
  unnamed = with_room.filter(it => council.strength(it) > council.named_voters(it))
  voteless = with_room.filter(it => council.strength(it) == 0)

  only = if contenders.size < council.parties.size { "Only " } else { "" }
  var clauses: List<Text> = ["{only}{parties_have(council, with_room)} room"]
  if not stopped.is_empty() {
    reasons = describe_stops(council, id, contenders.flat_map(it => it.stops))
    clauses.push("{councilors_of(council, stopped, with_room)} are stopped {reasons}")
  }

  if not seated.is_empty() {
    clauses.push("{councilors_of(council, seated, with_room)} are on the committee already")
  }

  if not unnamed.is_empty() {
    clauses.push("{those_have(council, unnamed, with_room)} names still to enter")
  }

  // A table may allot a seat to such a party.
  if not voteless.is_empty() {
    clauses.push("{those_have(council, voteless, with_room)} no councilor with a vote")
  }

  "{clauses.join(", and ")}."
}

fn party_names(council: Council, parties: [PartyId]) -> Text {
  words.list(parties.map(it => council.party_name(it)), "and")
}

fn parties_have(council: Council, parties: [PartyId]) -> Text {
  "{party_names(council, parties)} {if parties.size == 1 { "has" } else { "have" }}"
}

fn those_have(council: Council, parties: [PartyId], just_named: [PartyId]) -> Text {
  if parties != just_named { return parties_have(council, parties) }
  if parties.size == 1 { "it has" } else { "they have" }
}

fn councilors_of(council: Council, parties: [PartyId], just_named: [PartyId]) -> Text {
  if parties != just_named { return "the councilors of {party_names(council, parties)}" }
  if parties.size == 1 { "its councilors" } else { "their councilors" }
}

// Each kind of stop is given once, however many councilors it stops.
fn describe_stops(council: Council, id: CommitteeId, stops: [Stop]) -> Text {
  clashing = council.committees.keys()
    .filter(it => stops.has(:clash(it)))
    .map(it => council.committee_name(it))
  apart = council.committees.keys()
    .filter(it => stops.has(:kept_apart(it)))
    .map(it => council.committee_name(it))

  var found = List<Text>()
  if not clashing.is_empty() { found.push("by a clash with {words.list(clashing, "or")}") }
  if stops.has(:bar) { found.push("by a bar") }
  if not apart.is_empty() {
    found.push(
      "by the rule that {council.committee_name(id)} is kept apart from {words.list(apart, "and")}"
    )
  }

  if stops.has(:most_seats) { found.push("by having the most seats allowed") }
  if stops.has(:others_fewest_seats) { found.push("by the need to give others their fewest seats") }
  for party, it in council.parties {
    if stops.has(:majority(party)) { found.push("by the need to give {it.name} a majority") }
  }

  words.list(found, "and")
}
