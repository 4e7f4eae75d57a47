// One committee on the board, with a row of names for each party.
import icons { Icon }
import ../desk
import ../rules/balance { Tally }
import ../rules/council { Committee, CommitteeId, MemberId }
import ../rules/quotas
import ../words
import ./hand { Hand }
import ./parts { Allotted, Held, IconButton, PartyTag }
import ./seat_chip { SeatChip }
import ./seating { Opening }

pub view CommitteeCard(id: CommitteeId, committee: Committee) {
  live tally = balance.on_committee(desk.council, committee)
  live observers = desk.council.observers_on(committee)

  <section
    class="committee"
    class.aimed-at={hand.aimed_at?.committee == id}
    id="committee-{Int(id)}"
    aria-label={committee.name}
    tabindex="-1"
  >
    <header>
      <h3>{committee.name}</h3>
      <Status id={id} tally={@tally}/>
      <IconButton
        icon={icons.user_plus}
        class="small"
        label="Add someone to {committee.name} without a vote"
        on.click={seating.choose_for(Opening { committee: id, has_vote: false })}
      />
      <p>{words.size_and_time(committee)}</p>
    </header>
    for standing in @tally.standings {
      <div class="party-row">
        <div class="count">
          <PartyTag party={standing.party}/>
          if desk.allotment is some(allotment) {
            <Allotted held={standing.held} allotted={allotment.seats(id, standing.party)}/>
          } else {
            <Held standing={standing} verdict={@tally.verdict(standing)}/>
          }
        </div>
        <Names committee={id} members={desk.council.voters_on(committee, standing.party)}/>
      </div>
    }
    if not @observers.is_empty() {
      <div class="party-row observers">
        <span class="muted">"No vote"</span>
        <Names committee={id} members={@observers}/>
      </div>
    }
    if @tally.vacancies > 0 { <Vacancy id={id} committee={committee}/> }
  </section>
}

view Status(id: CommitteeId, tally: Tally) {
  if tally.misplaced() > 0 {
    <span class="badge danger">
      "Out of balance"
      if tally.out_of_range().all(it => quotas.is_as_allotted(desk.council, it.party, id)) {
        {words.as_allotted}
      }
    </span>
  } else if tally.vacancies > 0 {
    <span class="badge">"{tally.vacancies} vacant"</span>
  } else {
    <span class="badge success"><Icon name={icons.check}/>"Balanced"</span>
  }
}

// The vacant seat is offered to whoever is chosen in the roster, or else opens the list of names.
view Vacancy(id: CommitteeId, committee: Committee) {
  if hand.chosen is some(member)
      and desk.council.members.has(member)
      and not committee.seats.has(member) {
    placement = Hand { member }.placed_on(id)
    <button class="vacancy" on.click={seating.place(placement)}>
      "Seat {desk.council.member_name(member)} on {committee.name}"
    </button>
    <hand.Outlook placement={placement}/>
  } else {
    <button
      class="vacancy"
      aria-label="Fill a seat on {committee.name}"
      on.click={seating.choose_for(Opening { committee: id })}
    >
      <Icon name={icons.plus}/>"Fill a seat"
    </button>
  }
}

view Names(committee: CommitteeId, members: [MemberId]) {
  <ul>
    for member in members {
      <li><SeatChip committee={committee} member={member}/></li>
    }
  </ul>
}
