// The council chamber: a dot for each councilor with a vote, in a wedge for each party.
import ../desk
import ./parts { color_class }

const half_turn = 3.141592653589793
const inner_radius = 45.0
const outer_radius = 90.0

data Chair { angle: F64, radius: F64 }

fn row_count(chairs: Int) -> Int { (F64(chairs) / 3.5).sqrt().ceil().to_int_clamped(1, 1000) }

// Each row has chairs in proportion to its length. They're listed from left to right.
fn arrange(count: Int) -> List<Chair> {
  rows = row_count(count)
  radii = List.filled_by(
    rows,
    row => outer_radius - (outer_radius - inner_radius) * F64(row) / F64(max(rows - 1, 2)),
  )
  var chairs = List<Chair>()
  for row, radius in radii {
    left = count - chairs.size
    in_row = (F64(left) * radius / radii[row..].sum()).round().to_int_clamped(0, left)
    for place in 0..in_row {
      chairs.push(Chair { angle: half_turn * (F64(place) + 0.5) / F64(in_row), radius })
    }
  }

  chairs.sort_with((a, b) => a.angle < b.angle)
  chairs
}

test "there's a chair for every councilor" {
  count = each(0..120)
  expect arrange(count).size == count
}

pub view Chamber() {
  live parties =
    desk.council.parties.keys().flat_map(id => List.filled(desk.council.strength(id), id))
  live dot_radius = min(8.0, 21.0 / F64(row_count(@parties.size)))

  <svg class="chamber" viewBox="-100 -100 200 104" role="img" aria-label="The council chamber">
    for at, chair in arrange(@parties.size) key at {
      <circle
        class={color_class(@parties.get(at))}
        cx={-chair.radius * chair.angle.cos()}
        cy={-chair.radius * chair.angle.sin()}
        r={@dot_radius}
      />
    }
    <text class="total" y="-11">"{@parties.size}"</text>
    <text y="-1">"with a vote"</text>
  </svg>
}
