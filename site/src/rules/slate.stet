// Fill's first search, which proposes names for the vacant seats.
//
// A flow can't say "either of these committees, but not both", so it may give someone two that
// clash. This search rules some of those out and solves it again, and backs up if that costs a
// seat.
import ./council { Council }
import ./review
import ./seat_flow { Nomination, Solution, can_join }
import ./workload

// After this many flows the search settles for the best that it has, so that the page never hangs.
const most_tries = 60

pub fn propose(council: Council) -> List<Nomination> {
  edges = seat_flow.all_edges(council)
  ideal = merit(seat_flow.solve(edges, []))
  var best: Solution? = none, tries = 0
  var untried: List<List<Nomination>> = [[]]
  while untried.pop() is some(ruled_out) {
    if best is some(found) and (merit(found) == ideal or tries >= most_tries) { break }
    tries += 1
    solution = seat_flow.solve(edges, ruled_out)
    if best is some(found) and merit(solution) <= merit(found) { continue }

    ways = ways_out(council, solution.nominations)
    if ways.is_empty() { best = solution }
    for way in ways { untried.push(ruled_out + way) }
  }

  best?.nominations else []
}

fn merit(solution: Solution) -> (Int, Int) { (solution.nominations.size, solution.owed) }

// What could be ruled out next, which is nothing if there's no conflict. The last way is tried
// first, and is usually enough. The others are each of one member's seats, since one has to go.
fn ways_out(council: Council, chosen: [Nomination]) -> List<List<Nomination>> {
  unwanted = conflicts(council, chosen)
  member = unwanted.first()?.member else return []
  var ways = List<List<Nomination>>()
  for nomination in chosen {
    if nomination.member == member { ways.push([nomination]) }
  }

  ways.push(unwanted)
  ways
}

// The nominations that don't go with another that their member wants more.
fn conflicts(council: Council, chosen: [Nomination]) -> List<Nomination> {
  by_wish = chosen.sorted_by(it => -review.wish_points(council, it.member, it.committee))
  var found = List<Nomination>()
  for member, nominations in by_wish.group_by(it => it.member) {
    var load = workload.of(council, member)
    for nomination in nominations {
      if can_join(council, load, nomination.committee) {
        load = load.joining(nomination.committee)
      } else {
        found.push(nomination)
      }
    }
  }

  found
}
