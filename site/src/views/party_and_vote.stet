// The fields for a member's party, and whether they have a vote.
import ../desk
import ../rules/council { PartyId }
import ./choice { Choice }
import ./choice_field { ChoiceField }

pub view PartyAndVote(edit party: Choice<PartyId>?, edit has_vote: Bool) {
  <ChoiceField
    label="Party"
    ids={desk.council.parties.keys()}
    chosen={edit @party}
    optional="No party"
  />
  <label><input type="checkbox" checked={edit @has_vote}/>"Has a vote in council"</label>
}
