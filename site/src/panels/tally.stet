// The tally at the end of a pass: what missed, and what became of each clump's stones.
import fields
import extra/data_table { column }
import ../game
import ../life/herd { head_count }
import ../rules/fuel { tanks_in_all }
import ../rules/reckoning
import ./lineage { name_of }
import ./modal { Modal }

data Row { name: Text, escaped: Int, moon: Int, planet: Int, flying: Int }
Row is fields.Fields

fn Row.of(counted: reckoning.Row) -> Row {
  reckoning.Row { clump, escaped, moon, planet, flying } = counted
  Row { name: clump.map(name_of) else "Loose", escaped, moon, planet, flying }
}

pub view Tally() {
  live stones = game.world.flight.census
  live tenths = game.world.flight.tug.fuel.tenths_burned()
  live columns = [
    column("name", "Clump", sortable: false),
    column("escaped", "Escaped", sortable: false, numeric: true),
    column("moon", "Moon", sortable: false, numeric: true),
    column("planet", "Planet", sortable: false, numeric: true),
    column("flying", "In flight", sortable: false, numeric: true),
  ]
  live table = data_table.table(reckoning.rows(@stones).map(Row.of), row => row.name, @columns)

  <Modal aria-label="Tally" class="tally" on.close={game.dismiss_tally()}>
    <h2>{game.verdict.title}</h2>
    <div class="stars" role="img" aria-label="{game.verdict.stars} of 3 stars">
      "{"★".repeat(game.verdict.stars)}{"☆".repeat(3 - game.verdict.stars)}"
    </div>
    <p>
      "{reckoning.missed(@stones)} of {@stones.original} stones missed the planet, and "
      "{game.world.herd.survivors()} of {head_count} dinosaurs lived."
    </p>
    <p>"The tug burned {@tenths / 10}.{@tenths % 10} of {tanks_in_all} tanks."</p>
    <data_table.Table table={@table} label="Where each clump's stones went" cards={false}/>
    if game.will_go_on {
      <small>"The autopilot will take the next turn in a moment."</small>
    }
    <footer>
      <button on.click={game.begin(game.encounter)}>"Try again"</button>
      <button class="primary" autofocus on.click={game.begin_next()}>"Next asteroid"</button>
    </footer>
  </Modal>
}
