// The membership as a bunch of grapes, with one grape for each vote.
import ../../src/roll { Headcount }
import ../../src/sheet { Standing }

// A grape's center, in radiuses from the tip of the bunch.
data Spot { x: F64, y: F64 }

const row_height = 1.75

pub view Bunch(count: Headcount) {
  live grapes = spots(count.members)
  live top = (@grapes.first()?.y else 0.0) - 1.0
  live reach = max(4.0, (@grapes.map(spot => spot.x.abs()).max() else 0.0) + 1.5)

  <svg
    viewBox="{-@reach} {@top - 3.5} {2.0 * @reach} {5.0 - @top}"
    role="img"
    aria-label="A bunch of grapes, with one for each member"
  >
    <path class="stem" d="M 0 {@top} q 0 -1.8 -1 -2.8"/>
    <path class="leaf" d="M 0 {@top - 1.0} q 1 -2.6 3.6 -1.6 q -1 2.6 -3.6 1.6"/>
    for index, spot in @grapes key index {
      <circle class={standing_at(index, count).name} cx={spot.x} cy={spot.y} r="0.92"/>
    }
  </svg>
}

fn standing_at(index: Int, count: Headcount) -> Standing {
  if index < count.in_person { return :in_person }
  if index < count.in_person + count.by_proxy { :by_proxy } else { :unrepresented }
}

// The top grape comes first. Rows widen from the tip, and every fourth narrows, as a real bunch
// does.
fn spots(total: Int) -> List<Spot> {
  var placed = List<Spot>(), row = 0
  while placed.size < total {
    width = 1 + row - 2 * (row / 4)
    in_row = min(width, total - placed.size)
    first = (width - in_row) / 2
    for column in first..first + in_row {
      placed.push(Spot { x: F64(width - 1 - 2 * column), y: -row_height * F64(row) })
    }

    row += 1
  }

  placed.reversed()
}

test "every member has a grape, and none overlap" {
  total = each(0, 1, 2, 37, 300)
  grapes = spots(total)
  expect grapes.size == total
  for index, one in grapes {
    expect grapes[..index].all(other => (one.x - other.x).hypot(one.y - other.y) >= 2.0)
  }
}
