// A name on a committee, with its menu.
import icons { Icon }
import widgets/menus { Menu, MenuItem }
import ../desk
import ../findings
import ../rules/council { CommitteeId, MemberId, Seat }
import ./hand { Hand }
import ./parts { color_class }
import ./seating { Opening }

pub view SeatChip(committee: CommitteeId, member: MemberId) {
  fn change_to(seat: Seat) {
    desk.change(council => council.appoint(committee, member, seat: seat))
  }

  seat = desk.council.seat(committee, member) else return
  holder = desk.council.members.get(member) else return

  problems = problems_with(committee, member)

  <Menu
    id="seat-{Int(committee)}-{Int(member)}"
    class.in-hand={hand.member == member}
    class.replaced={
      hand.aimed_at is some(aim) and aim.committee == committee and aim.replacing == member
    }
    on.pointerdown={hand.press(Hand { member, leaving: committee }, event.handle)}
    class.flagged={not problems.is_empty()}
    data-tip={problems.first()}
    class="seat {color_class(holder.party)}"
    aria-label="{holder.name} on {desk.council.committee_name(committee)}"
  >
    view label() {
      if not problems.is_empty() { <Icon name={icons.triangle_alert}/> }
      {holder.name}
      if seat.is_pinned { <Icon name={icons.pin} class="pin"/> }
    }
    if hand.chosen is some(other)
        and desk.council.members.has(other)
        and desk.council.seat(committee, other) is none {
      <MenuItem
        on.click={seating.place(Hand { member: other }.placed_on(committee, replacing: member))}
      >
        <Icon name={icons.user_check}/>"Give this seat to {desk.council.member_name(other)}"
      </MenuItem>
    }
    <MenuItem
      on.click={seating.choose_for(Opening {
        committee,
        has_vote: seat.has_vote,
        replacing: member,
      })}
    >
      <Icon name={icons.arrow_left_right}/>"Replace…"
    </MenuItem>
    if seat.has_vote {
      <MenuItem on.click={change_to(Seat { is_pinned: not seat.is_pinned })}>
        <Icon name={icons.pin}/>
        if seat.is_pinned { "Unpin" } else { "Pin, so suggestions leave it" }
      </MenuItem>
    }
    if holder.has_vote {
      <MenuItem on.click={change_to(Seat { has_vote: not seat.has_vote })}>
        <Icon name={icons.vote}/>
        if seat.has_vote { "Sit without a vote" } else { "Sit with a vote" }
      </MenuItem>
    }
    <MenuItem on.click={desk.change(council => council.unseat(committee, member))}>
      <Icon name={icons.user_minus}/>"Take off the committee"
    </MenuItem>
  </Menu>
}

fn problems_with(committee: CommitteeId, member: MemberId) -> List<Text> {
  clashes = desk.clashes.filter(
    it => it.member == member and (it.first == committee or it.second == committee)
  )
  broken = desk.broken_rules.filter(it => it.is_about(member, committee))
  clashes.map(it => findings.describe_clash(desk.council, it))
    + broken.map(it => findings.describe_breach(desk.council, it))
}
