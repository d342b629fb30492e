// Moves the stones, and tells the census what happens to them.
part of flight

fn Flight.move_stones(edit self) {
  claim identical(@tug.at, old @tug.at) and @tug.fuel.store == old @tug.fuel.store
  claim @tug.fuel.tank <= old @tug.fuel.tank

  now = @sky()
  heap.interact(edit @stones, step_seconds)
  for edit stone in @stones {
    stone.velocity += now.pull_at(stone.at) * step_seconds + @tug.pull_for(stone.at, step_seconds)
    stone.coast(step_seconds)
  }

  for edit track in @tracks { track.bulk.at += track.bulk.velocity * step_seconds }
}

fn Flight.land_stones(edit self) -> List<Event> {
  claim @census.surveys_taken == old @census.surveys_taken

  now = @sky()
  var events = List<Event>()
  for stone in @stones {
    invariant lists_flying(@stones, @census) and @census.surveys_taken == old @census.surveys_taken

    body = now.body_touching(stone.at, stone.radius) else continue
    @census.settle(stone.id, if body.ground == :planet { :on_planet } else { :on_moon })
    events.push(:landed(stone, body))
  }

  drop_settled(edit @stones, @census)
  events
}

// Stones that touch escape together. A clump with a gap in it waits until it has closed or split.
fn Flight.survey(edit self) -> List<Event> {
  claim @census.surveys_taken == old @census.surveys_taken + 1 and @stones.size <= old @stones.size
  claim if old @order is none { @order is none }

  touching = heap.survey(@stones, @census.original)
  @census.regroup(touching)
  var events = List<Event>()
  groups = touching.groups(id => @census.entries[id].fate == :flying)
  for group in groups {
    invariant lists_flying(@stones, @census) and @census.clumps_escape_whole()

    stones = @stones.filter(stone => touching.leaders[stone.id] == touching.leaders[group[0]])
    bulk = Bulk.of(stones)
    if not has_escaped(bulk.at, bulk.velocity) { continue }
    if not @census.release(stones.map(stone => stone.id)) { continue }
    for stone in stones {
      events.push(:escaped(Stone { ..stone, velocity: bulk.velocity }))
    }
  }

  drop_settled(edit @stones, @census)
  @follow_clumps()
  events
}

fn drop_settled(edit stones: List<Stone>, census: Census) {
  proved require lists_flying(stones, census)
  claim lists_flying(stones, census) and stones.size <= old stones.size
  claim every stone in stones { census.entries[stone.id].fate == :flying }

  stones.retain(stone => census.entries[stone.id].fate == :flying)
}

// If the tug's clump has gone, it stays with whichever swallowed it, or else goes home. The choice
// passes on in the same way, or is cleared.
fn Flight.follow_clumps(edit self) {
  claim if old @order is some(before) and before.clump is some(towed) and @track_of(towed) is none {
    if @census.clumps[towed].joined is some(heir) and @track_of(heir) is not none {
      identical(@order, some(Station { ..before, clump: heir }))
    } else {
      @order is none
    }
  } else {
    identical(@order, old @order)
  }

  claim @chosen
    == if old @chosen is some(before) and @track_of(before) is none {
      if @census.clumps[before].joined is some(heir) and @track_of(heir) is not none {
        some(heir)
      } else {
        none
      }
    } else {
      old @chosen
    }

  // The tug is never left keeping pace with nothing.
  claim if @order is some(station) and station.clump is some(towed) { @track_of(towed) is not none }

  @tracks = tracks.follow(@stones, @census, @moons, @time())
  if @order is some(station) and station.clump is some(towed) {
    @order = @carried_on(towed).map(clump => Station { ..station, clump })
  }

  if @chosen is some(chosen) { @chosen = @carried_on(chosen) }
}

// The clump itself while it's in flight, and then the one that swallowed it, if that is.
fn Flight.carried_on(self, clump: ClumpId) -> ClumpId? {
  if @track_of(clump) is not none { return clump }
  heir = try @census.clumps[clump].joined
  if @track_of(heir) is none { none } else { heir }
}
