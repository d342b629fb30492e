fn hue_of(outlook: Outlook) -> Str {
  color = outlook_color(outlook)
  if color.b > color.r > color.g { return "violet" }
  if color.g > 2 * max(color.r, color.b) { return "green" }
  if color.r > 8 * max(color.g, color.b) { return "red" }
  if color.r > 2 * color.g > 8 * color.b { "orange" } else { "other" }
}

test hue_of {
  :hits      => "red"
  :grazes    => "orange"
  :misses    => "green"
  :hits_moon => "violet"
  :orbits    => "violet"
}
