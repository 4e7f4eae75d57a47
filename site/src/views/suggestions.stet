// The exchanges that the page suggests, beside the board.
import icons { Icon }
import ../desk
import ../rules/council { Handover }
import ../rules/exchange_search { Exchange }
import ../rules/exchanges
import ../rules/review { Benefit }
import ../words
import ./parts { color_class }
import ./seating

const most_shown = 3

pub view Suggestions() {
  live suggested = exchanges.suggest(desk.council, most_shown)

  <section class="panel suggestions" tabindex="-1">
    <h2>"Suggested exchanges"</h2>
    for exchange in @suggested key exchange.handovers { <Suggestion exchange={exchange}/> }
    if @suggested.is_empty() {
      <p class="muted">"None was found that helps without causing a problem."</p>
      if desk.has_faults_to_mend {
        <p class="muted">
          "Pin the seats that matter, clear the rest and fill them again, which can rearrange many at once."
        </p>
      }
    }
  </section>
}

view Suggestion(exchange: Exchange) {
  <article class="suggestion">
    for index, handover in exchange.handovers key index { <HandoverLine handover={handover}/> }
    <footer>
      <p class="effect">{effects(exchange.benefit).join(" ")}</p>
      <button
        class="small"
        aria-label={label(exchange)}
        on.click={seating.exchange(exchange.handovers)}
      >
        "Exchange"
      </button>
    </footer>
  </article>
}

view HandoverLine(handover: Handover) {
  <div class="handover">
    <h3 class="eyebrow">{desk.council.committee_name(handover.committee)}</h3>
    for member in [handover.from, handover.to] {
      found = desk.council.members.get(member) else continue
      party = desk.council.parties.get(found.party else continue) else continue
      if member == handover.to {
        <Icon name={icons.arrow_right} role="img" aria-label="gives the seat to"/>
      }
      <div class="person {color_class(found.party)}">
        <span class="name">{found.name}</span>
        <small>
          {party.initials}
          if found.wishes.find(handover.committee) is some(wish) { " · {words.choice(wish)}" }
        </small>
      </div>
    }
  </div>
}

fn label(exchange: Exchange) -> Text {
  parts = exchange.handovers.map(
    it => "{desk.council.member_name(it.from)} for {desk.council.member_name(it.to)} on "
      + desk.council.committee_name(it.committee)
  )
  "Exchange {parts.join(", and ")}"
}

fn effects(benefit: Benefit) -> List<Text> {
  var found = List<Text>()
  if benefit.committees > 0 { found.push("Helps committee balance.") }
  if benefit.overall > 0 { found.push("Helps overall balance.") }
  if benefit.finish > 0 {
    found.push(
      if benefit.reopens_finish { "Reopens a fair finish." } else { "Brings a fair finish closer." }
    )
  }

  if benefit.allotment > 0 { found.push("Helps to keep to the allotment.") }
  if benefit.clashes > 0 {
    found.push("Ends {benefit.clashes.with_noun("clash", "clashes")}.")
  }

  if benefit.rules > 0 { found.push("Helps to keep a rule.") }
  if benefit.wishes > 0 { found.push("Suits preferences better.") }
  if benefit.wishes < 0 { found.push("Suits preferences less.") }
  found
}
