// A copy that was edited by hand may list a wish, a bar or a pair twice, which the page never does.
import ./council { CommitteeId, Council, Member, Rules }

// Keeps the first of each.
pub fn dropped(take council: Council) -> Council {
  for id, member in copy council.members {
    (wishes, barred_from) = (once_each(member.wishes), once_each(member.barred_from))
    council.change_member(id, Member { ..member, wishes, barred_from })
  }

  var rules = Rules { ..council.rules, kept_apart: [] }
  for (one, other) in council.rules.kept_apart { rules.add_pair(one, other) }
  council.set_rules(rules)
  council
}

fn once_each(ids: [CommitteeId]) -> List<CommitteeId> {
  var found = List<CommitteeId>()
  for id in ids { found.push_unique(id) }
  found
}
