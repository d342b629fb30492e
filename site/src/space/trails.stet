// Where each clump has been. A new clump's trail branches off its parent's, so together they draw
// the family tree across the sky.
import shading { Vec2, smoothstep }
import ../rules/census { ClumpId }
import ./flight { Flight, steps_a_second }
import ./heap { Bulk }

const points_a_second = 4

// A clump's center jumps when it splits or merges. The jump is spread back over this many points.
const bend_points = 7 * points_a_second

pub type Trails { pub readonly of_clump: Map<ClumpId, List<Vec2>> }

pub fn Trails.new() -> Trails { Trails { of_clump: Map() } }

pub fn Trails.extend(edit self, flight: Flight) {
  if flight.is_over or flight.steps % (steps_a_second / points_a_second) != 0 { return }
  for track in flight.tracks {
    clump = track.clump else continue
    if not @of_clump.has(clump) {
      @of_clump[clump] = @fork_from(flight.census.clumps[clump].parent)
    }

    bend_toward(edit @of_clump.get_or_insert(clump, []), track.bulk)
  }
}

fn Trails.fork_from(self, parent: ClumpId?) -> List<Vec2> {
  if parent is some(id) and @of_clump.get(id) is some(trail) {
    return trail[max(trail.size - bend_points - 2, 0)..trail.size - 1]
  }

  []
}

fn bend_toward(edit trail: List<Vec2>, bulk: Bulk) {
  jump = bulk.at - bulk.velocity / F32(points_a_second) - (trail.last() else bulk.at)
  bent = min(trail.size, bend_points)
  for k in 0..bent {
    trail[trail.size - bent + k] += jump * smoothstep(0, F32(bent), F32(k + 1))
  }

  trail.push(bulk.at)
}
