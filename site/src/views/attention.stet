// The list of what's wrong, beside the board.
import ../desk
import ../findings { Topic }
import ../obstacles
import ../vacancies
import ../words

pub view Attention() {
  live found = Topic.all.map(topic => (topic, findings.about(desk.council, topic)))
  live is_outdated = desk.council.has_outdated_allotment()
  live in_the_way = obstacles.all(desk.council)
  live without_a_fit = vacancies.without_a_fit(desk.council)

  <section class="panel attention">
    <h2>"Needs attention"</h2>
    if @is_outdated { <Outdated/> }
    if not @in_the_way.is_empty() {
      <h3 class="eyebrow">"No exchange can mend this"</h3>
      <ul class="obstacles">
        for index, sentence in @in_the_way key index { <li>{sentence}</li> }
      </ul>
    }
    for (topic, sentences) in @found if not sentences.is_empty() key topic {
      <h3 class="eyebrow">{topic.title}</h3>
      <ul class="about-{topic.name}">
        for index, sentence in sentences key index { <li>{sentence}</li> }
      </ul>
    }
    if not @without_a_fit.is_empty() {
      <h3 class="eyebrow">"Vacant seats"</h3>
      <ul class="no-fit">
        for index, entry in @without_a_fit key index { <li>{entry}</li> }
      </ul>
    }
    if not @is_outdated
        and @in_the_way.is_empty()
        and @without_a_fit.is_empty()
        and @found.all(((_, sentences)) => sentences.is_empty()) {
      <p class="muted">
        if desk.overall.vacancies > 0 {
          "Nothing so far, with {words.seats(desk.overall.vacancies)} still to fill."
        } else {
          "Nothing. Every seat is filled, and the report is ready to print."
        }
      </p>
    }
  </section>
}

// Until there are names and committees there's no board, but a table can already be out of date.
pub view EarlyAttention() {
  if desk.council.has_outdated_allotment() {
    <section class="panel attention early"><h2>"Needs attention"</h2><Outdated/></section>
  }
}

view Outdated() {
  <h3 class="eyebrow">{Topic.allotment.title}</h3>
  <ul class="outdated"><li>{words.outdated_allotment}</li></ul>
}
