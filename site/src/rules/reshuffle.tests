import random
import ./plain
import ./towns

// The review would drop a harmful name, so a slip here would only show as a seat left vacant.
test "a slate that's proposed fills every seat and does no harm, even on a board that has faults" {
  set_time_limit(120s)
  has_table = each(false, true)
  var proposed = 0
  for seed in 0..150 {
    var rng = random.new(seed)
    var town = towns.draft(edit rng, 7)
    if seed % 2 == 0 { town.clear_seats() }
    if has_table { town = towns.with_allotment(town, edit rng) }
    (before, nominations) = (plain.judge(town), propose(town))
    if nominations.is_empty() { continue }

    proposed += 1
    for it in nominations { town.appoint(it.committee, it.member) }
    expect town.vacancies() == 0 and plain.judge(town).is_no_worse_than(before)
  }

  expect proposed >= 20
}
