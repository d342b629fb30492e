// The light, colors and shapes that all of the shaders share.
import shading {
  Rgb, Rgba, Vec2, Vec3, mix, noise, random, rgb, saturate, smoothstep, sqrt, vec2, vec3,
}
import ../rules/census { ClumpId }
import ../space/sky { planet_radius }

// What every shader needs to know about this frame. `pixel` is the width of one, in space.
pub data Exposure { time: F32, pixel: F32 }

// How much of a pixel a shape covers, given the distance to its edge, which is negative inside.
pub fn Exposure.coverage(self, distance: F32) -> F32 {
  smoothstep(@pixel * 0.7, @pixel * -0.7, distance)
}

// Paints a shape over a premultiplied color.
pub fn Exposure.lay(self, edit under: Rgba, distance: F32, color: Rgb) {
  under = under.mix(color.opaque(), @coverage(distance))
}

// The distance to a stroke with round ends, whose radius changes evenly from one end to the other.
pub fn limb(at: Vec2, from: Vec2, to: Vec2, from_radius: F32, to_radius: F32) -> F32 {
  along = saturate((at - from).dot(to - from) / (to - from).length_squared())
  (at - from.mix(to, along)).length() - mix(from_radius, to_radius, along)
}

pub const sunward: Vec3 = vec3(-0.56, -0.6, 0.57)
pub const sunlight: Rgb = rgb(1.25, 1.1, 0.9)
pub const starlight: Rgb = rgb(0.07, 0.09, 0.2)

pub fn light_on(normal: Vec3) -> Rgb { starlight + sunlight * saturate(normal.dot(sunward)) }

// The light under the planet's sky, as the sun's height goes from -1 at midnight to 1 at noon.
// Nights are bright enough to see by.
pub fn daylight(sun_height: F32) -> Rgb {
  rgb(0.16, 0.2, 0.45).mix(sunlight, smoothstep(-0.35, 0.45, sun_height))
}

// A place in space, as seen by something that stands on the planet with this direction for up. x is
// along the ground, and y is the height above it.
pub fn on_rim(at: Vec2, up: Vec2) -> Vec2 { vec2(up.cross(at), at.length() - planet_radius) }

// Which way a ball faces at this offset from its center, in radii.
pub fn ball_normal(offset: Vec2) -> Vec3 {
  Vec3.of(offset, sqrt(max(1 - offset.length_squared(), 0)))
}

pub const tide_color: Rgb = rgb(0.75, 0.5, 1)

// Neither red nor green is here, since those say whether a path hits.
const clump_colors: [Rgb; _] = [
  rgb(0.25, 0.6, 1),
  rgb(1, 0.35, 0.75),
  rgb(1, 0.85, 0.2),
  rgb(0.6, 0.4, 1),
  rgb(0.3, 0.95, 1),
  rgb(1, 0.6, 0.55),
]

pub fn clump_color(clump: ClumpId?) -> Rgb {
  match clump {
    none => rgb(0.55, 0.55, 0.6)
    some(0) => rgb(0.95, 0.62, 0.36)
    some(id) => clump_colors[(id - 1) % clump_colors.size]
  }
}

// Three random numbers from 0 to 1, which are always the same for the same seed.
pub fn dice(seed: Int) -> Vec3 {
  vec3(random(seed *% 3), random(seed *% 3 +% 1), random(seed *% 3 +% 2))
}

// Noise at four scales, from 0 to 1. Each is turned from the last, which hides the grid.
pub fn billows(at: Vec2) -> F32 {
  twist = vec2(1.7, 1.2)
  second = at.rotate(twist)
  third = second.rotate(twist)
  noise(at) * 0.52 + noise(second) * 0.26 + noise(third) * 0.14 + noise(third.rotate(twist)) * 0.08
}
