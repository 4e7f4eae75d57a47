// What the clerk is in the middle of on the board, and the changes that she can make there.
import widgets/toasts
import ../desk
import ../rules/council { CommitteeId, Handover, MemberId, Refusal }
import ../rules/exchanges
import ../rules/filling
import ../rules/placement { Placement }
import ../words
import ./double_clicks

// A seat that she's choosing someone for.
pub data Opening { committee: CommitteeId, has_vote: Bool = true, replacing: MemberId? = none }

pub var opening: Opening? = none

pub fn choose_for(chosen: Opening?) { @opening = chosen }

pub fn place(placement: Placement) {
  desk.change(council => council = placement.applied_to(copy council))
  @opening = none
}

// The next suggestion moves up under the pointer, so a double click mustn't accept that one too.
pub action exchange(handovers: List<Handover>) {
  skip if running

  desk.change(
    council => council = exchanges.made(copy council, handovers) else fail Refusal.unknown
  )
  await sleep(double_clicks.longest_gap)
}

pub fn fill_vacancies() {
  before = desk.overall.vacancies
  desk.change(council => council = filling.filled(council))
  left = desk.overall.vacancies
  filled = "Filled {words.seats(before - left)}."
  if left == 0 {
    toasts.show(filled, kind: :success)
  } else {
    shares = if desk.allotment is none { "ranges" } else { "allotment" }
    toasts.show(
      "{filled} No name that fits the {shares}, rules and meetings was found for {left} more.",
      kind: :warning,
      duration: 10s,
    )
  }
}
