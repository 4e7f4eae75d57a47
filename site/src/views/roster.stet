// The council's roll beside the board, under each party's overall count.
import ../desk
import ../rules/council { MemberId }
import ../words
import ./gauge { Gauge }
import ./hand { Hand }
import ./parts { Allotted, Held, PartyTag, color_class }

pub view Roster() {
  live without_vote =
    desk.council.members.keys().filter(id => desk.council.members.get(id)?.has_vote == false)

  <div class="roster" id="roster">
    <section class="panel">
      <hgroup>
        <h2>"Overall seats"</h2>
        <p class="muted">
          if desk.allotment is none {
            "Seats held, and the fair range."
          } else {
            "Seats held, and the number allotted."
          }
        </p>
      </hgroup>
      for standing in desk.overall.standings {
        allotted = desk.allotment?.total(standing.party)
        <div>
          <span class="tagged">
            <PartyTag party={standing.party}/>
            if allotted is some(total) {
              <Allotted held={standing.held} allotted={total}/>
            } else {
              <Held standing={standing} verdict={desk.overall.verdict(standing)}/>
            }
          </span>
          <Gauge standing={standing} allotted={allotted}/>
        </div>
      }
    </section>
    <section class="panel" id="roll">
      <hgroup>
        <h2>"Members"</h2>
        <p class="muted">"Drag a name onto a committee, or onto another name."</p>
      </hgroup>
      <div class="parties">
        for id, party in desk.council.parties key id {
          <div>
            <h3 class="eyebrow">{party.name}</h3><Roll members={desk.council.voters_in(id)}/>
          </div>
        }
        if not @without_vote.is_empty() {
          <div><h3 class="eyebrow">"Without a vote"</h3><Roll members={@without_vote}/></div>
        }
      </div>
    </section>
  </div>
}

view Roll(members: [MemberId]) {
  <ul>
    for member in members { <li><Entry member={member}/></li> }
  </ul>
}

view Entry(member: MemberId) {
  found = desk.council.members.get(member) else return
  seats = desk.council.voting_seats_of(member)
  wishes = found.wishes.map(id => desk.council.committee_name(id)).join(", ")

  <button
    class="plain entry {color_class(found.party)}"
    aria-label="{found.name}, {words.seats(seats)}"
    aria-pressed={hand.chosen == member}
    data-tip={if not wishes.is_empty() { "Asked for {wishes}" }}
    on.click={hand.choose(if hand.chosen == member { none } else { member })}
    on.pointerdown={hand.press(Hand { member }, event.handle)}
  >
    <span>{found.name}</span>
    <span class="dots">{"●".repeat(seats)}</span>
  </button>
}
