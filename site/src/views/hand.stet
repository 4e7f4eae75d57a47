// The name that the clerk has picked up, either by dragging it or by choosing it in the roster.
import browser
import page
import extra/sortable/dragging
import ../desk
import ../rules/council { CommitteeId, MemberId, Refusal }
import ../rules/placement { Placement, Preview }
import ../screens
import ../words
import ./parts { MemberName }
import ./picker { Notes }
import ./seating

// `leaving` is the committee that the name was dragged from, if it wasn't from the roster.
pub data Hand { member: MemberId, leaving: CommitteeId? = none }

type Landing = nowhere | off(CommitteeId) | onto(Placement)

pub var chosen: MemberId? = none
var dragged: Hand? = none
var landing = Landing.nowhere

live drag = dragging.drag<Hand>(
  on.lift: lift(value),
  on.follow: @landing = find_landing(),
  on.drop: drop(),
  on.cancel: let_go(),
)

pub live member: MemberId? = if @dragged is some(hand) { hand.member } else { @chosen }
pub live aimed_at: Placement? = if @landing is :onto(placement) { placement } else { none }
pub live is_dragging = @dragged is not none

pub fn choose(id: MemberId?) { @chosen = id }

pub fn press(hand: Hand, handle: EventHandle) { @drag.begin(hand, handle) }

// A name takes the kind of seat that it replaces, or else the kind that it came from.
pub fn Hand.placed_on(self, committee: CommitteeId, replacing: MemberId? = none) -> Placement {
  replaced = if replacing is some(other) { desk.council.seat(committee, other) } else { none }
  left = if @leaving is some(origin) { desk.council.seat(origin, @member) } else { none }
  has_vote = replaced?.has_vote
    else left?.has_vote
    else desk.council.members.get(@member)?.has_vote
    else false
  Placement { member: @member, committee, has_vote, replacing, leaving: @leaving }
}

fn lift(hand: Hand) {
  @dragged = hand
  @landing = find_landing()
}

fn find_landing() -> Landing {
  hand = @dragged else return :nowhere
  if hand.leaving is some(origin) and is_over("#roster") { return :off(origin) }

  for id, committee in desk.council.committees {
    if hand.leaving == id or not is_over("#committee-{Int(id)}") { continue }
    replacing = committee.seats.keys().first_where(other => is_over("#seat-{Int(id)}-{Int(other)}"))
    return :onto(hand.placed_on(id, replacing: replacing))
  }

  :nowhere
}

fn is_over(selector: Str) -> Bool {
  box = page.rect(selector) else return false
  box.x <= @drag.pointer.x <= box.x + box.width and box.y <= @drag.pointer.y <= box.y + box.height
}

fn drop() {
  member_id = @dragged?.member else return
  match find_landing() {
    :nowhere => {}
    :off(committee) => { desk.change(council => council.unseat(committee, member_id)) }
    :onto(placement) => seating.place(placement)
  }

  let_go()
}

fn let_go() {
  @dragged = none
  @landing = :nowhere
}

task put_back_on_leaving_the_board {
  restart on screens.current

  @chosen = none
}

task put_back_on_escape {
  run while @member is not none

  await Window.wait_for_key("Escape")
  @drag.stop()
  let_go()
  @chosen = none
}

task scroll_while_dragging {
  run while @is_dragging

  var last_frame = await Window.next_frame()
  loop {
    now = await Window.next_frame()
    @drag.scroll_near_edges(document.body, now - last_frame)
    last_frame = now
  }
}

// Follows the pointer, and says what a drop would do.
pub view DraggedName() {
  hand = @dragged else return

  <div class="dragged" style.left="{@drag.pointer.x}px" style.top="{@drag.pointer.y}px">
    <MemberName member={hand.member}/>
    match @landing {
      :nowhere => {}
      :off(committee) => <small>"Take off {desk.council.committee_name(committee)}"</small>
      :onto(placement) => {
        if placement.replacing is some(other) {
          verb = if placement.leaving is none { "Replaces" } else { "Trades places with" }
          <small>"{verb} {desk.council.member_name(other)}"</small>
        }
        <Outlook placement={placement}/>
      }
    }
  </div>
}

pub view Outlook(placement: Placement) {
  match try_out(placement) {
    :allowed(preview) => <Notes preview={preview}/>
    :refused(refusal) => <small>{words.refusal(refusal)}</small>
  }
}

type Trial = allowed(Preview) | refused(Refusal)

fn try_out(placement: Placement) -> Trial {
  :allowed(placement.preview(desk.council) catch refusal { return :refused(refusal) })
}
