// The tally at the end of a pass: what missed, and what became of each clump's stones.
import fields
import extra/data_table { column }
import widgets/dialog { Dialog }
import ../game
import ../life/herd { head_count }
import ../rules/census { Census }
import ./lineage { name_of }

data Row { name: Text, escaped: Int = 0, moon: Int = 0, planet: Int = 0, flying: Int = 0 }
Row is fields.Fields

// A stone is counted with the clump that it was last in.
fn rows_of(census: Census) -> List<Row> {
  var rows = Map<Text, Row>()
  for entry in census.entries.sorted_by(entry => (entry.is_loose, entry.family)) {
    name: Text = if entry.is_loose { "Loose" } else { name_of(entry.family) }
    edit row = rows.get_or_insert(name, Row { name })
    match entry.fate {
      :escaped => row.escaped += 1
      :on_moon => row.moon += 1
      :on_planet => row.planet += 1
      :flying => row.flying += 1
    }
  }

  rows.values()
}

pub view Tally() {
  live stones = game.world.flight.census
  live columns = [
    column("name", "Clump", sortable: false),
    column("escaped", "Escaped", sortable: false, numeric: true),
    column("moon", "Moon", sortable: false, numeric: true),
    column("planet", "Planet", sortable: false, numeric: true),
    column("flying", "In flight", sortable: false, numeric: true),
  ]
  live table = data_table.table(rows_of(@stones), row => row.name, @columns)

  <Dialog aria-label="Tally" class="tally" on.close={game.dismiss_tally()}>
    <h2>{game.verdict.title}</h2>
    <div class="stars" role="img" aria-label="{game.verdict.stars} of 3 stars">
      "{"★".repeat(game.verdict.stars)}{"☆".repeat(3 - game.verdict.stars)}"
    </div>
    <p>
      "{@stones.count(:escaped) + @stones.count(:on_moon)} of {@stones.original} stones missed the planet, and "
      "{game.world.herd.survivors()} of {head_count} dinosaurs lived."
    </p>
    <data_table.Table table={@table} label="Where each clump's stones went" cards={false}/>
    if game.will_go_on {
      <small>"The autopilot will take the next turn in a moment."</small>
    }
    <footer>
      <button on.click={game.begin(game.encounter)}>"Try again"</button>
      <button class="primary" autofocus on.click={game.begin_next()}>"Next asteroid"</button>
    </footer>
  </Dialog>
}
