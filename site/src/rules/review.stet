// Judges a change to the appointments. The searches only propose changes, and this decides.
import ./allotment { Allotment }
import ./balance { Tally }
import ./breaches { Breach }
import ./council { CommitteeId, Council, MemberId }
import ./finish
import ./quotas { Quota }
import ./workload { Clash }

pub data Ranges { committees: List<Tally>, overall: Tally, misplaced_at_best: Int }

// What the parties' seats are held to. A table in force takes the place of the ranges.
pub type Sharing = by_ranges(Ranges) | by_allotment(exceeded: List<Quota>)

pub data Review {
  sharing: Sharing,
  clashes: List<Clash>,
  broken_rules: List<Breach>,
  wish_points: Int,
}

pub fn of(council: Council) -> Review {
  Review {
    sharing: if council.is_allotted() {
      :by_allotment(quotas.exceeded(council))
    } else {
      :by_ranges(ranges_of(council))
    },
    clashes: workload.all_clashes(council),
    broken_rules: breaches.binding(council),
    wish_points: total_wish_points(council),
  }
}

fn ranges_of(council: Council) -> Ranges {
  Ranges {
    committees: council.committees.values()
      .map(committee => balance.on_committee(council, committee)),
    overall: balance.overall(council),
    misplaced_at_best: finish.misplaced_at_best(council),
  }
}

pub const first_choice_points = 4

// A first choice is worth 4 points, a second 2, and any later one 1.
pub fn wish_points(council: Council, member: MemberId, committee: CommitteeId) -> Int {
  match council.members.get(member)?.wishes.find(committee) {
    none => 0
    some(0) => first_choice_points
    some(1) => 2
    else => 1
  }
}

fn total_wish_points(council: Council) -> Int {
  var total = 0
  for id, committee in council.committees {
    for member, seat in committee.seats {
      if seat.has_vote { total += wish_points(council, member, id) }
    }
  }

  total
}

// Whether the change has brought no new problem, and made none worse.
pub fn Review.is_no_worse_than(self, before: Review) -> Bool {
  claim if result {
    (every clash in @clashes { before.clashes.has(clash) })
      and @sharing.is_no_worse_than(before.sharing)
      and (every breach in @broken_rules {
        any known in before.broken_rules { known.covers(breach) }
      })
  }

  @sharing.is_no_worse_than(before.sharing)
    and @clashes.all(clash => before.clashes.has(clash))
    and @broken_rules.all(breach => before.broken_rules.any(known => known.covers(breach)))
}

fn Sharing.is_no_worse_than(self, before: Sharing) -> Bool {
  match (before, self) {
    (:by_ranges(was), :by_ranges(now)) => now.is_no_worse_than(was)
    (:by_allotment(was), :by_allotment(now)) => quotas.are_no_worse(was, now)
    else => false
  }
}

fn Ranges.is_no_worse_than(self, before: Ranges) -> Bool {
  claim if result {
    @overall.is_no_worse_than(before.overall)
      and @misplaced_at_best <= before.misplaced_at_best
      and @committees.size == before.committees.size
      and (every at in 0..@committees.size {
        @committees[at].is_no_worse_than(before.committees[at])
      })
  }

  if @committees.size != before.committees.size { return false }
  for at, tally in @committees {
    if not tally.is_no_worse_than(before.committees[at]) { return false }
  }

  @overall.is_no_worse_than(before.overall) and @misplaced_at_best <= before.misplaced_at_best
}

// What's promised of a fill or an exchange. It doesn't speak of a Review, which could leave
// something out.
pub spec fn does_no_harm(before: Council, after: Council) -> Bool {
  (if before.allotment_in_force() is some(allotment) {
    keeps_to(allotment, before, after)
  } else {
    keeps_balance(before, after)
  })
    and (every clash in workload.all_clashes(after) { workload.all_clashes(before).has(clash) })
    and breaches.are_no_worse(before, after)
}

// No party is taken above its allotted seats, or further above.
spec fn keeps_to(allotment: Allotment, before: Council, after: Council) -> Bool {
  every id, was in before.committees {
    after.committees.get(id) is some(now)
      and (every party, _ in before.parties {
        balance.held_on(after, now, party)
          <= max(allotment.seats(id, party), balance.held_on(before, was, party))
      })
  }
}

spec fn keeps_balance(before: Council, after: Council) -> Bool {
  (every id, was in before.committees {
    after.committees.get(id) is some(now)
      and balance.on_committee(after, now).wrongs_no_party(balance.on_committee(before, was))
  })
    and balance.overall(after).wrongs_no_party(balance.overall(before))
    and finish.misplaced_at_best(after) <= finish.misplaced_at_best(before)
}

pub proof fn passing_means_no_harm(before: Council, after: Council) {
  require after.has_setup_of(before) and of(after).is_no_worse_than(of(before))

  claim does_no_harm(before, after)

  prove every was in breaches.binding(before) { was.is_real(before) }
  prove every now: Breach {
    if now.is_binding(after) { breaches.binding(after).has(now) }
  }

  prove every now in breaches.binding(after) {
    any was in breaches.binding(before) {
      was.subject() == now.subject() and now.extent() <= was.extent()
    }
  }

  prove breaches.are_no_worse(before, after)

  if before.allotment_in_force() is some(allotment) {
    prove every id, _ in before.committees {
      every party, _ in before.parties {
        quotas.of(after, allotment, id, party).held
          <= max(allotment.seats(id, party), quotas.of(before, allotment, id, party).held)
      }
    } by {
      quotas.no_worse_means_no_further_above(before, after, allotment, id, party)
    }
  }
}

// How much of each kind of problem a change mends, and the wish points that it gains or loses.
pub data Benefit {
  committees: Int = 0,
  overall: Int = 0,
  // Seats that are no longer bound to end up misplaced, and whether that's the last of them.
  finish: Int = 0,
  reopens_finish: Bool = false,
  allotment: Int = 0,
  clashes: Int = 0,
  rules: Int = 0,
  wishes: Int = 0,
}

// What it mends to bring down the seats that would be misplaced at best.
pub fn toward_a_finish(before: Int, after: Int) -> Benefit {
  Benefit { finish: before - after, reopens_finish: before > 0 and after == 0 }
}

pub fn Review.benefit_over(self, before: Review) -> Benefit {
  for_parties = match (before.sharing, @sharing) {
    (:by_ranges(was), :by_ranges(now)) => now.benefit_over(was)
    (:by_allotment(was), :by_allotment(now)) => Benefit {
      allotment: was.sum(it => it.excess()) - now.sum(it => it.excess()),
    }
    else => panic("a change of names can't put a table in force, or out of it")
  }

  Benefit {
    ..for_parties,
    clashes: before.clashes.size - @clashes.size,
    rules: before.broken_rules.sum(it => it.seats()) - @broken_rules.sum(it => it.seats()),
    wishes: @wish_points - before.wish_points,
  }
}

fn Ranges.benefit_over(self, before: Ranges) -> Benefit {
  // Once a party is out of its range, that's the fault, and it isn't counted twice.
  has_party_out = before.overall.misplaced() > 0 or before.committees.any(it => it.misplaced() > 0)
  ahead = if has_party_out {
    Benefit {}
  } else {
    toward_a_finish(before.misplaced_at_best, @misplaced_at_best)
  }

  Benefit {
    ..ahead,
    committees: before.committees.sum(it => it.misplaced()) - @committees.sum(it => it.misplaced()),
    overall: before.overall.misplaced() - @overall.misplaced(),
  }
}

pub fn Benefit.plus(self, other: Benefit) -> Benefit {
  Benefit {
    committees: @committees + other.committees,
    overall: @overall + other.overall,
    finish: @finish + other.finish,
    reopens_finish: @reopens_finish or other.reopens_finish,
    allotment: @allotment + other.allotment,
    clashes: @clashes + other.clashes,
    rules: @rules + other.rules,
    wishes: @wishes + other.wishes,
  }
}

pub fn Benefit.mended(self) -> Int {
  @committees + @overall + @finish + @allotment + @clashes + @rules
}

// Mending a problem comes before anyone's wishes.
pub fn Benefit.is_worthwhile(self) -> Bool { (@mended(), @wishes) > (0, 0) }
