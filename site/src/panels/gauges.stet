// The running count of stones and dinosaurs, and the tug's three dials.
import ../game
import ../life/herd { head_count }
import ../rules/fuel { in_tanks, tanks_in_store }

pub view Counts() {
  live totals = game.world.flight.census.totals()

  <section class="panel counts">
    <h2>
      "{game.world.flight.census.original} stones"
      <small>"{game.world.herd.survivors()} of {head_count} dinosaurs"</small>
    </h2>
    <div class="shares" aria-hidden="true">
      <div class="flying" style.flex-grow="{@totals.flying}"></div>
      <div class="landed" style.flex-grow="{@totals.landed}"></div>
      <div class="escaped" style.flex-grow="{@totals.escaped}"></div>
    </div>
    <dl>
      <div class="flying"><dt>"in flight"</dt><dd>"{@totals.flying}"</dd></div>
      <div class="landed"><dt>"landed"</dt><dd>"{@totals.landed}"</dd></div>
      <div class="escaped"><dt>"escaped"</dt><dd>"{@totals.escaped}"</dd></div>
    </dl>
  </section>
}

pub view Dials() {
  <div class="dials">
    <label for="fuel">"Fuel"</label>
    <meter
      id="fuel"
      low="0.15"
      high="0.35"
      optimum="1"
      value="{in_tanks(game.world.flight.tug.fuel.tank).to_fixed(2)}"
    ></meter>
    <label for="store">"Store"</label>
    <meter
      id="store"
      max="{tanks_in_store}"
      value="{in_tanks(game.world.flight.tug.fuel.store).to_fixed(2)}"
    ></meter>
    <label for="strain">"Strain"</label>
    <meter
      id="strain"
      max="1.4"
      low="0.75"
      high="1"
      optimum="0"
      value="{game.strain.to_fixed(2)}"
    ></meter>
  </div>
}
