// Each clump's story, in words.
import extra/viewers/trees
import ../rules/census { ClumpId }
import ../rules/reckoning
import ../rules/watch { surveys_a_second }
import ../space/flight { Flight }
import ../space/forecast { Forecast }

const names: List<Text> = [
  "Chicxulub", "Flint", "Jasper", "Amber", "Slate", "Beryl", "Coral", "Onyx", "Garnet", "Topaz",
  "Mica", "Opal", "Shale", "Gneiss", "Pumice", "Basalt",
]

pub fn name_of(clump: ClumpId) -> Text {
  (name, round) = (names[clump % names.size], clump / names.size)
  if round == 0 { name } else { "{name} {round + 1}" }
}

// `news` is its forecast, or what became of it.
pub data Story {
  key id: ClumpId,
  parent: ClumpId?,
  born_second: Int,
  flying: Int,
  news: Text,
  is_threat: Bool,
}

pub fn stories(flight: Flight) -> List<Story> {
  claim result.size == flight.census.clumps.size
  claim every id, story in result {
    story.id == id and story.parent == flight.census.clumps[id].parent
  }

  // There are ten surveys to a second, and the time is rounded down.
  claim every id, story in result {
    0 <= flight.census.clumps[id].born - story.born_second * 10 < 10
  }

  claim every id, story in result { story.flying == flight.census.members(id).size }

  // A gone clump is said to have landed just when the tally has a landed stone under its name.
  claim every id, story in result {
    if story.flying == 0 {
      says_landed(story.news) == reckoning.counts_a_landing(flight.census, id)
    }
  }

  List.filled_by(flight.census.clumps.size, id => {
    (clump, flying) = (flight.census.clumps[id], flight.census.members(id).size)

    // A track lasts until the next survey, even if its stones have all landed.
    forecast = if flying == 0 { none } else { flight.track_of(id)?.forecast }
    Story {
      id,
      parent: clump.parent,
      born_second: clump.born / surveys_a_second,
      flying,
      news: forecast.map(describe) else ending_of(flight, id),
      is_threat: forecast is some(ahead) and ahead.outlook.is_threat(),
    }
  })
}

spec fn says_landed(news: Str) -> Bool { news == "landed" or news.starts_with("partly landed") }

// The rows of the family tree, each under its parent.
pub fn outline(stories: [Story]) -> trees.Tree {
  trees.from_records(
    stories,
    story => trees.Item { id: "{story.id}", label: name_of(story.id) },
    story => story.parent.map(id => "{id}"),
  )
}

pub fn clump_in(row_id: Str) -> ClumpId { row_id.to_int() else panic("a row's id is its clump's") }

// The first clump that will hit or graze, going down the whole tree from the row after the chosen
// one, or from the top, and wrapping round.
pub fn next_threat(stories: [Story], chosen: ClumpId?) -> ClumpId? {
  rows = outline(stories).nodes.map(node => clump_in(node.value.id))
  start = rows.find_where(id => id == chosen).map(row => row + 1) else 0
  (rows[start..] + rows[..start]).first_where(id => stories[id].is_threat)
}

fn describe(forecast: Forecast) -> Text {
  match forecast.outlook {
    :hits => "hits in {forecast.seconds().ceil().to_fixed(0)} s"
    :grazes => "will graze"
    :hits_moon => "will hit a moon"
    :orbits => "in orbit"
    :misses if forecast.meets_tide => "will miss, via a tide"
    :misses => "will miss"
  }
}

fn ending_of(flight: Flight, id: ClumpId) -> Text {
  claim says_landed(result) == reckoning.counts_a_landing(flight.census, id)

  proof reckoning.landings_are_counted(flight.census, id)
  last_stones = flight.census.entries.filter(entry => entry.family == id and not entry.is_loose)
  has_landed = last_stones.any(entry => entry.fate is :on_planet | :on_moon)
  if flight.census.clumps[id].joined is some(other) {
    if has_landed { "partly landed, joined {name_of(other)}" } else { "joined {name_of(other)}" }
  } else if not has_landed {
    "escaped"
  } else if last_stones.any(entry => entry.fate == :escaped) {
    "partly landed"
  } else {
    "landed"
  }
}
