// What the clerk is in the middle of on the board, and the changes that she can make there.
import ../desk
import ../rules/council { CommitteeId, Handover, MemberId, Refusal }
import ../rules/exchanges
import ../rules/placement { Placement }

// A seat that she's choosing someone for.
pub data Opening { committee: CommitteeId, has_vote: Bool = true, replacing: MemberId? = none }

pub var opening: Opening? = none

pub fn choose_for(chosen: Opening?) { @opening = chosen }

pub fn place(placement: Placement) {
  desk.change(council => council = placement.applied_to(copy council))
  @opening = none
}

// The next suggestion moves up under the pointer, so a double click mustn't accept that one too.
pub action exchange(handovers: List<Handover>) {
  skip if running

  desk.change(
    council => council = exchanges.made(copy council, handovers) else fail Refusal.unknown
  )
  await sleep(400ms)
}
