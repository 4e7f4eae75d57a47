// The appointments as CSV, with a row for each seat.
import csv
import ./rules/council { Council }

pub fn of(council: Council) -> Text {
  var out = csv.Writer.for_people(',')
  out.write_row(["Committee", "Member", "Party", "Has a vote"])
  for _, committee in council.committees {
    for id, member in council.members {
      seat = committee.seats.get(id) else continue
      party = member.party.map(it => council.party_name(it)) else ""
      out.write_row([committee.name, member.name, party, if seat.has_vote { "yes" } else { "no" }])
    }
  }

  // Excel needs the byte-order mark to read the file as UTF-8.
  "\u{feff}{out.take_text()}"
}
