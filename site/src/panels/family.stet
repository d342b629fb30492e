// The family tree of the clumps, and a name tag beside each one in the sky.
import shading { Vec2, vec2 }
import extra/tree_view
import extra/viewers/trees
import ../commands
import ../game
import ../rules/census { ClumpId }
import ../scene/paint { clump_color }
import ./lineage { Story, clump_in, name_of }

live chosen = game.world.flight.chosen
live chosen_row = @chosen.map(id => "{id}")

// A branch is open unless someone has closed it, so that a new clump shows at once.
var closed = List<Text>()

// Each pass gives the same ids to clumps of its own.
task forget_rows {
  restart on game.pass_number

  @closed = []
}

live stories = lineage.stories(game.world.flight)

// This counts the times that N has found a clump. It may be the one that was already chosen.
var finds = 0

pub fn choose_next_threat() {
  game.choose(lineage.next_threat(@stories, @chosen) else return)
  @finds += 1
}

pub view FamilyTree() {
  live outline = lineage.outline(@stories)
  live branches = @stories.filter_map(story => story.parent.map(id => "{id}"))
  live tree = tree_view.tree(
    @outline,
    selected: @chosen_row,
    open: @branches.filter(id => not @closed.has(id)),
    selects_branches: true,
    on.select: game.choose(clump_in(value)),
    on.open: @closed = @branches.filter(id => not value.has(id)),
  )
  live loose = game.world.flight.tracks.count(track => track.clump is none)

  task show_found_row {
    restart on @finds

    if @chosen_row is some(id) and trees.find(@outline, id) is some(position) {
      @tree.go_to(position)
    }
  }

  // Only the keyboard gives the tree the focus. A finger's tap is a mousedown too.
  <section class="panel family" on.mousedown.prevent={commands.take_back_keys()}>
    <h2>
      "Clumps"
      if @loose > 0 {
        <small>"and {@loose.with_noun("loose stone", "loose stones")}"</small>
      }
    </h2>
    <tree_view.Rows tree={@tree} label="Each clump, under the one that it broke from">
      view row(row) {
        <tree_view.TreeRow tree={@tree} row={row}>
          if @stories.first_where(story => "{story.id}" == row.id) is some(story) {
            <Entry story={story}/>
          }
        </tree_view.TreeRow>
      }
    </tree_view.Rows>
    if @chosen is not none {
      <button
        class="small"
        data-tip="Clear the choice"
        data-tip-keys="C"
        on.click={game.choose(none)}
      >
        "Tow nearest"
      </button>
    }
  </section>
}

view Entry(story: Story) {
  <span class="story" class.gone={story.flying == 0}>
    <Name clump={story.id}/>
    if story.flying > 0 { <span class="stones">"{story.flying}"</span> }
    if story.parent is not none { <small>"at {story.born_second} s"</small> }
    <span class="news" class.threat={story.is_threat}>{story.news}</span>
  </span>
}

view Name(clump: ClumpId) {
  color = clump_color(clump).to_srgb() * 255

  <b style.color="rgb({color.r.round()} {color.g.round()} {color.b.round()})">{name_of(clump)}</b>
}

// `at` runs from 0 to 100 across the window.
data Tag { key clump: ClumpId, at: Vec2 }

live tags = game.world.flight.tracks.filter_map(track => {
  below = game.world.camera.orient(vec2(0, F32(track.stone_count).sqrt() * 0.5))
  Tag { clump: try track.clump, at: game.world.camera.to_window(track.bulk.at + below) * 100 }
})

pub view NameTags() {
  <div class="tags" aria-hidden="true">
    for tag in @tags {
      <div
        class="tag"
        class.chosen={@chosen == tag.clump}
        style.left="{tag.at.x}%"
        style.top="{tag.at.y}%"
      >
        <Name clump={tag.clump}/>
      </div>
    }
  </div>
}
