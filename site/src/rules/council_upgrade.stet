// Reading a council that an earlier version of the page saved.
part of council

// The first version could save a pair, a wish or a bar that named a committee which had just gone.
type CouncilV1 {
  name: Text = "",
  rules: Rules = Rules {},
  parties: Map<PartyId, Party>,
  members: Map<MemberId, Member>,
  committees: Map<CommitteeId, Committee>,
}
  claim every _, member in @members { has_known_party(member, @parties) }
  claim every _, committee in @committees { committee.filled() <= committee.size }
  claim every _, committee in @committees {
    every id, seat in committee.seats { may_hold(@members, id, seat) }
  }

pub CouncilV1 is Json

// Those are dropped, since refusing the council would cost the clerk all her work.
fn upgraded(take saved: CouncilV1) -> Council {
  claim identical(result.committees, old saved.committees)
  claim identical(result.parties, old saved.parties)

  CouncilV1 { name, rules, parties, members, committees } = take saved
  kept_apart = rules.kept_apart.filter(pair => is_real_pair(pair, committees))
  var mended = members
  for _, edit member in mended {
    member.wishes.retain(id => committees.has(id))
    member.barred_from.retain(id => committees.has(id))
  }

  Council { name, rules: Rules { ..rules, kept_apart }, parties, members: mended, committees }
}
