import shading { vec2 }
import ./encounters

test "a fragment's trail begins on its parent's, and ends where it is now" {
  var flight = Flight(encounters.all[0]), trails = Trails()
  flight.send_tug(flight.tracks[0].bulk.at - vec2(0, 9))
  while trails.of_clump.size < 2 and not flight.is_over {
    flight.step()
    trails.extend(flight)
  }

  trunk = trails.of_clump.get(0) else panic("the asteroid has a trail")
  branch = trails.of_clump.get(1) else panic("a fragment broke off")
  expect trunk.has(branch[0])
  expect flight.track_of(1) is some(track) and branch.last() == track.bulk.at
}
