// Each clump's story, in words.
import extra/viewers/trees
import ../rules/census { ClumpId }
import ../rules/reckoning
import ../rules/watch { surveys_a_second }
import ../space/flight { Flight }
import ../space/forecast { Forecast }

const names: List<Text> = [
  "Chicxulub", "Flint", "Jasper", "Amber", "Slate", "Beryl", "Coral", "Onyx", "Garnet", "Topaz",
  "Mica", "Opal", "Shale", "Gneiss", "Pumice", "Basalt",
]

pub fn name_of(clump: ClumpId) -> Text {
  (name, round) = (names[clump % names.size], clump / names.size)
  if round == 0 { name } else { "{name} {round + 1}" }
}

// `news` is its forecast, or what became of it.
pub data Story {
  key id: ClumpId,
  parent: ClumpId?,
  born_second: Int,
  flying: Int,
  news: Text,
  is_threat: Bool,
}

pub fn stories(flight: Flight) -> List<Story> {
  claim result.size == flight.census.clumps.size
  claim every id, story in result {
    story.id == id and story.parent == flight.census.clumps[id].parent
  }

  // There are ten surveys to a second, and the time is rounded down.
  claim every id, story in result {
    0 <= flight.census.clumps[id].born - story.born_second * 10 < 10
  }

  // A gone clump is said to have landed just when the tally has a landed stone under its name.
  claim every id, story in result {
    if story.flying == 0 {
      (story.news == "landed" or story.news.starts_with("partly landed"))
        == reckoning.rows(flight.census).any(row => row.clump == id and row.moon + row.planet > 0)
    }
  }

  List.filled_by(flight.census.clumps.size, id => {
    (clump, forecast) = (flight.census.clumps[id], flight.track_of(id)?.forecast)
    Story {
      id,
      parent: clump.parent,
      born_second: clump.born / surveys_a_second,
      flying: flight.census.members(id).size,
      news: forecast.map(describe) else ending_of(flight, id),
      is_threat: forecast is some(ahead) and ahead.outlook.is_threat(),
    }
  })
}

// The rows of the family tree, each under its parent.
pub fn outline(stories: [Story]) -> trees.Tree {
  trees.from_records(
    stories,
    story => trees.Item { id: "{story.id}", label: name_of(story.id) },
    story => story.parent.map(id => "{id}"),
  )
}

pub fn clump_in(row_id: Str) -> ClumpId { row_id.to_int() else panic("a row's id is its clump's") }

// The first clump that will hit or graze, going down the whole tree from the row after the chosen
// one, or from the top, and wrapping round.
pub fn next_threat(stories: [Story], chosen: ClumpId?) -> ClumpId? {
  rows = outline(stories).nodes.map(node => clump_in(node.value.id))
  start = rows.find_where(id => id == chosen).map(row => row + 1) else 0
  (rows[start..] + rows[..start]).first_where(id => stories[id].is_threat)
}

fn describe(forecast: Forecast) -> Text {
  match forecast.outlook {
    :hits => "hits in {forecast.seconds().ceil().to_fixed(0)} s"
    :grazes => "will graze"
    :hits_moon => "will hit a moon"
    :orbits => "in orbit"
    :misses if forecast.meets_tide => "will miss, via a tide"
    :misses => "will miss"
  }
}

fn ending_of(flight: Flight, id: ClumpId) -> Text {
  if flight.census.clumps[id].joined is some(other) { return "joined {name_of(other)}" }
  last_stones = flight.census.entries.filter(entry => entry.family == id and not entry.is_loose)
  escaped = last_stones.count(entry => entry.fate == :escaped)
  if escaped == 0 {
    "landed"
  } else if escaped == last_stones.size {
    "escaped"
  } else {
    "partly landed"
  }
}
