import shading { vec2 }
import ../space/encounters

expect [name_of(0), name_of(1), name_of(17)] == ["Chicxulub", "Flint", "Flint 2"]

fn news_after(height: F32?) -> Text {
  var flight = Flight(encounters.all[0])
  if height is some(above) { flight.send_tug(flight.tracks[0].bulk.at - vec2(0, above)) }
  while not flight.is_over { flight.step() }
  stories(flight)[0].news
}

test "a clump that's gone is remembered by how it ended" {
  expect news_after(none) == "landed"
  expect news_after(32) == "partly landed"
  expect news_after(19) == "escaped"
}
