// The appointments as they're printed, with the arithmetic behind them.
import icons { Icon }
import locale
import ../desk
import ../findings
import ../rules/allotment { Allotment }
import ../rules/balance
import ../rules/council { Committee, CommitteeId }
import ../vacancies
import ../words
import ./allotment_table { AllotmentTable }
import ./parts { MemberName }
import ./rounding_chart { RoundingCharts }
import ./share_table { ShareTable }

// A wider table would lose columns on paper.
const parties_across_a_sheet = 4

pub view Report() {
  var today = locale.local_date(Clock.now())

  <div class="report-tools">
    <button class="primary" on.click={Window.print()}><Icon name={icons.printer}/>"Print"</button>
  </div>
  <article class="report">
    <header>
      <p class="eyebrow">{desk.council.name}</p>
      <h2>"Appointments to committees"</h2>
      if @today is some(day) { <p class="muted">"Prepared on {locale.date(day, :long)}"</p> }
    </header>
    <Checks/>
    <Method/>
    if desk.allotment is some(allotment) { <AllottedSeats allotment={allotment}/> }
    <h3>"Appointments and committee balance"</h3>
    for id, committee in desk.council.committees key id {
      <Appointments id={id} committee={committee}/>
    }
    <section id="report-overall">
      <h3>"Overall balance"</h3>
      <ShareTable tally={desk.overall} label="Overall balance"/>
    </section>
    <section><h3>"Gains and losses from rounding"</h3><RoundingCharts/></section>
    <footer><span>"Clerk"</span><span>"Date adopted"</span></footer>
  </article>
}

view Checks() {
  <section>
    <h3>"Summary of checks"</h3>
    <dl class="checks">
      <dt>"Seats"</dt>
      <dd class.danger={desk.overall.vacancies > 0}>
        "{desk.council.seat_count() - desk.overall.vacancies} of {words.seats(desk.council.seat_count())} filled."
      </dd>
      if desk.council.members.any((_, member) => member.has_vote) {
        for at, entry in vacancies.without_a_fit(desk.council) key at {
          <dd class="danger no-fit">{entry}</dd>
        }
      } else {
        <dd>"No councilor has been named yet."</dd>
      }
      for topic in findings.topics(desk.council) {
        sentences = findings.about(desk.council, topic)
        <dt>{topic.title}</dt>
        for at, sentence in sentences key at { <dd class="danger">{sentence}</dd> }
        if sentences.is_empty() { <dd>{findings.all_clear(desk.council, topic)}</dd> }
      }
    </dl>
  </section>
}

view Method() {
  strengths = desk.council.parties.map((id, party) => "{party.name} {desk.council.strength(id)}")

  <section class="method">
    <h3>"How the shares are worked out"</h3>
    <p class="strengths">
      "The council has {desk.council.voters().with_noun("member", "members")} with a vote"
      if strengths.is_empty() { "." } else { ": {strengths.join(", ")}." }
    </p>
    <p>
      "A party's exact share is the number of seats, times its strength, divided by that total. "
      "Its fair range is the whole numbers just below and above that share. "
      "This is checked for each committee, and separately for all the seats together. "
      "Members who sit without a vote aren't counted."
    </p>
    <ul class="own-rules">
      for at, sentence in words.rules(desk.council) key at { <li>{sentence}</li> }
    </ul>
  </section>
}

view AllottedSeats(allotment: Allotment) {
  live parties = allotment.strengths.keys()

  <section id="report-allotment">
    <h3>"Seats allotted to the parties"</h3>
    for at, across in @parties.chunks(parties_across_a_sheet).list() key at {
      <AllotmentTable allotment={allotment} parties={across} shows_working/>
    }
  </section>
}

view Appointments(id: CommitteeId, committee: Committee) {
  live voters =
    desk.council.parties.keys().flat_map(party => desk.council.voters_on(committee, party))
  live observers =
    desk.council.observers_on(committee).map(member => desk.council.member_name(member))

  <section class="appointments" id="report-{Int(id)}">
    <hgroup>
      <h4>{committee.name}</h4>
      <p>{words.size_and_time(committee)}</p>
    </hgroup>
    <ul class="names">
      for member in @voters { <li><MemberName member={member}/></li> }
      for number in 0..committee.vacancies() { <li><em class="name">"Vacant"</em></li> }
    </ul>
    if not @observers.is_empty() {
      <p class="no-vote">"Without a vote: {@observers.join(", ")}"</p>
    }
    <ShareTable
      tally={balance.on_committee(desk.council, committee)}
      label="Shares of {committee.name}"
      committee={id}
    />
  </section>
}
