// The sentences that the page and the printed report use for what the rules find.
import ./rules/council { Committee, CommitteeId, Council, PartyId, Refusal }
import ./rules/placement { Warning }
import ./rules/share { Bounds }

pub table refusal(reason: Refusal) -> Str {
  :unknown             => "That has been changed or removed in the meantime."
  :needs_party         => "A councilor with a vote has to be in a party."
  :impossible_strength => "A strength can't be less than the councilors who are named, or over 999."
  :committee_full      => "That committee's seats are all filled. Take someone off it first."
  :already_seated      => "Nobody can have two seats on one committee."
  :has_no_vote         => "A member without a vote can't hold a voting seat."
  :same_committee      => "A committee can't be kept apart from itself."
  :no_seat_to_move     => "That party has no seat there to give to another."
  :no_voters           => "No table can be made, since no councilor has a vote."
  :no_committees       => "No table can be made, since there are no committees."
  :vacant_seats        => "No table can be made from the board, since a voting seat is still vacant."
}

pub const outdated_allotment = "The allotment is out of date, and binds nothing. It was made for other parties, committees, strengths or sizes."

pub const as_allotted = ", as allotted"

pub fn seats(count: Int) -> Text { count.with_noun("seat", "seats") }

// Writes, for example, "A has 3 seats on Planning", or with no committee "A has 3 seats in all".
pub fn holding(council: Council, party: PartyId, count: Int, committee: CommitteeId?) -> Text {
  place = if committee is some(id) { "on {council.committee_name(id)}" } else { "in all" }
  "{council.party_name(party)} has {seats(count)} {place}"
}

// The same, for seats that are out of range. The caller ends the sentence.
pub fn out_of_range(
  council: Council,
  party: PartyId,
  count: Int,
  committee: CommitteeId?,
  range: Bounds,
) -> Text {
  side = if count > range.high { "above" } else { "below" }
  "{holding(council, party, count, committee)}, {side} its fair range of {range.text()}"
}

// Writes, for example, "A, B and C".
pub fn list(items: [Text], last_joint: Str) -> Text {
  if items.size < 2 { return items.join("") }
  "{items[..items.size - 1].join(", ")} {last_joint} {items[items.size - 1]}"
}

// Names a place in someone's wishes, where the first is 0.
pub fn choice(position: Int) -> Text {
  number = position + 1
  ending = match (number % 10, number % 100) {
    (_, 11..=13) => "th"
    (1, _) => "st"
    (2, _) => "nd"
    (3, _) => "rd"
    else => "th"
  }

  "{number}{ending} choice"
}

expect [0, 1, 2, 3, 10, 20].map(choice).join(", ")
  == "1st choice, 2nd choice, 3rd choice, 4th choice, 11th choice, 21st choice"

pub fn warning(council: Council, found: Warning) -> Text {
  match found {
    :upset(:committee_balance) => "Upsets committee balance"
    :upset(:overall_balance) => "Upsets overall balance"
    :upset(:no_fair_finish) => "Leaves no fair way to finish"
    :upset(:over_allotment) => "Takes a party over its allotment"
    :clash(other) => "Clashes with {council.committee_name(other)}"
    :clash_for(member) => "Gives {council.member_name(member)} a clash"
    :breach(:barred(_, committee)) => "Barred from {council.committee_name(committee)}"
    :breach(:kept_apart(_, first, second)) =>
      "{council.committee_name(first)} and {council.committee_name(second)} are kept apart"
    :breach(:too_many(_, _)) => "Too many seats"
    :breach(:too_few(member, _)) => "Leaves {council.member_name(member)} too few seats"
    :breach(:no_control(party, _, _)) => "Costs {council.party_name(party)} its majority"
  }
}

pub fn size_and_time(committee: Committee) -> Text {
  "{seats(committee.size)} · {committee.meeting?.text() else "no set time"}"
}

// A sentence for each of the council's own rules.
pub fn rules(council: Council) -> List<Text> {
  own = council.rules
  var found = List<Text>()
  if own.fewest_seats > 0 {
    found.push("Each councilor is to have at least {seats(own.fewest_seats)}.")
  }

  if own.most_seats is some(most) { found.push("No councilor may have more than {seats(most)}.") }
  if own.majority_keeps_control {
    found.push("A party with a majority of the council is to have one on every committee.")
  }

  if own.minutes_between_meetings > 0 {
    found.push(
      "A member's meetings are to be at least {own.minutes_between_meetings.with_noun("minute", "minutes")} apart."
    )
  }

  for (one, other) in own.kept_apart {
    found.push(
      "Nobody may sit on both {council.committee_name(one)} and {council.committee_name(other)}."
    )
  }

  found
}
