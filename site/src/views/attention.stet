// The list of what's wrong, beside the board.
import ../desk
import ../findings { Topic }
import ../words

pub view Attention() {
  live found = Topic.all.map(topic => (topic, findings.about(desk.council, topic)))

  <section class="panel attention">
    <h2>"Needs attention"</h2>
    for (topic, sentences) in @found if not sentences.is_empty() key topic {
      <h3 class="eyebrow">{topic.title}</h3>
      <ul class="about-{topic.name}">
        for index, sentence in sentences key index { <li>{sentence}</li> }
      </ul>
    }
    if @found.all(((_, sentences)) => sentences.is_empty()) {
      <p class="muted">
        if desk.overall.vacancies > 0 {
          "Nothing so far, with {words.seats(desk.overall.vacancies)} still to fill."
        } else {
          "Nothing. Every seat is filled, and the report is ready to print."
        }
      </p>
    }
  </section>
}
