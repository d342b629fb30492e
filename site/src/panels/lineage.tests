import shading { vec2 }
import ../space/encounters

expect [name_of(0), name_of(1), name_of(17)] == ["Chicxulub", "Flint", "Flint 2"]

fn news_after(height: F32?) -> Text {
  var flight = Flight(encounters.all[0])
  if height is some(above) { flight.send_tug(flight.tracks[0].bulk.at - vec2(0, above)) }
  while not flight.is_over { flight.step() }
  stories(flight)[0].news
}

test "a clump that's gone is remembered by how it ended" {
  expect news_after(none) == "landed"
  expect news_after(32) == "partly landed"
  expect news_after(19) == "escaped"
}

test "at every step, a gone clump's row says that it landed just if the tally does" {
  set_time_limit(240s)
  var flight = Flight(encounters.all[each(0..encounters.all.size)])
  for _ in 0..20 * 60 { flight.step() }
  flight.send_tug(flight.tracks[0].bulk.at + each(vec2(-11, 0), vec2(0, 11)))
  while not flight.is_over {
    flight.step()
    rows = reckoning.rows(flight.census)
    for story in stories(flight) {
      if story.flying > 0 { continue }
      has_landed = rows.any(row => row.clump == story.id and row.moon + row.planet > 0)
      expect (story.news, story.news.contains("landed")) == (story.news, has_landed)
      if flight.census.clumps[story.id].joined is some(heir) {
        expect story.news
          == "{if has_landed { "partly landed, " } else { "" }}joined {name_of(heir)}"
      }
    }
  }
}

test "a new clump's story gives the second that it appeared in, and the clump that it left" {
  var flight = Flight(encounters.all[4])
  flight.send_tug(flight.tracks[0].bulk.at - vec2(0, 24))
  while not flight.is_over {
    before = copy flight.census
    flight.step()
    if flight.census.clumps.size == before.clumps.size { continue }
    for story in stories(flight)[before.clumps.size..] {
      expect F32(story.born_second) == (flight.time() + 0.001).floor()
      expect story.flying == flight.census.members(story.id).size

      // A clump may escape in the survey that it's born in, so its stones needn't be in flight.
      own = List
        .filled_by(180, stone => stone)
        .filter(stone => flight.census.entries[stone].family == story.id)
      expect own.any(stone => before.entries[stone].family == story.parent)
    }
  }

  expect stories(flight).any(story => story.parent is some(parent) and parent > 0)
}

fn news_of(outlook: forecast.Outlook, meets_tide: Bool) -> Text {
  // A path of ten points takes 2.25 seconds.
  describe(Forecast { path: List.filled(10, vec2(0, 0)), outlook, clearance: 0, meets_tide })
}

test news_of {
  :hits, true      => "hits in 3 s"
  :grazes, true    => "will graze"
  :hits_moon, true => "will hit a moon"
  :orbits, false   => "in orbit"
  :misses, true    => "will miss, via a tide"
  :misses, false   => "will miss"
}

// The tree reads 0, 1, 3, 2, 4, since 3 broke from 1.
fn next_of(threats: List<Int>, chosen: ClumpId?) -> ClumpId? {
  parents: List<ClumpId?> = [none, 0, 0, 1, 0]
  family = List.filled_by(5, id => Story {
    id,
    parent: parents[id],
    born_second: 0,
    flying: 4,
    news: "",
    is_threat: threats.has(id),
  })

  next_threat(family, chosen)
}

test next_of {
  [0, 2], none => 0
  [2, 3], none => 3
  [2, 3], 3    => 2
  [2, 3], 2    => 3
  [1, 4], 3    => 4
  [0, 1], 4    => 0
  [2], 2       => 2
  [], 2        => none
  [], none     => none
}
