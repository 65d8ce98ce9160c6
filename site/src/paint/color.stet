import vectors { vec3 }
import ../geometry { Point }

// Each part runs from 0 to 255.
pub data Color { red: F64, green: F64, blue: F64 }
pub Color is vector

pub fn rgb(hex: u32) -> Color {
  Color { red: F64(hex >> 16), green: F64((hex >> 8) & 255), blue: F64(hex & 255) }
}

pub fn one_of(choices: [u32], variety: Size) -> Color { rgb(choices[variety % choices.size]) }

pub fn Color.mix(self, other: Color, share: F64) -> Color { self + (other - self) * share }

pub fn Color.css(self, opacity: F64 = 1.0) -> Text {
  "#" + byte(@red) + byte(@green) + byte(@blue) + byte(opacity * 255.0)
}

const bytes: List<Text> = List.filled_by(256, value => value.hex(2))

fn byte(value: F64) -> Text { bytes[value.to_int_clamped(0, 255)] }

// The direction of the sun, which is low and uphill, so that it lights the fronts of the houses.
pub const sun: Point = vec3(-0.48, 0.76, 0.44)

// How this color looks on a surface that faces this way: warm in the sun, and cool in the shade.
pub fn Color.lit(self, normal: Point) -> Color {
  direct = max(0.0, normal.dot(sun))
  sky = 1.0 + 0.12 * normal.z + 0.08 * normal.x
  Color {
    red: @red * (0.7 * sky + 0.74 * direct),
    green: @green * (0.69 * sky + 0.62 * direct),
    blue: @blue * (0.77 * sky + 0.33 * direct),
  }
}

pub type Era = past | present

pub data Palette {
  zenith: Color,
  haze: Color,
  hills: Color,
  grass: Color,
  ground: Color,
  road: Color,
  water: Color,
}

// The past is a morning in June, and the present is the end of a long, dry summer.
pub fn Era.palette(self) -> Palette {
  match self {
    :past => Palette {
      zenith: rgb(0x5b9bd8),
      haze: rgb(0xe2eef0),
      hills: rgb(0x5d8a72),
      grass: rgb(0x74a04e),
      ground: rgb(0x74a04e),
      road: rgb(0xd8c6a0),
      water: rgb(0x3d7f9c),
    }
    :present => Palette {
      zenith: rgb(0x5f93b0),
      haze: rgb(0xf3dfbd),
      hills: rgb(0x70707e),
      grass: rgb(0x8f8a52),
      ground: rgb(0xbb9d77),
      road: rgb(0xd9c4a2),
      water: rgb(0x2c5a63),
    }
  }
}

// A number from 0 to 1 that looks random, but is always the same for the same arguments.
pub fn scatter(a: Int, b: Int, c: Int = 0) -> F64 {
  var bits =
    (u32.wrap(a) *% 0x9e3779b1) ^ (u32.wrap(b) *% 0x85ebca6b) ^ (u32.wrap(c + 1) *% 0xc2b2ae35)
  bits = (bits ^ (bits >> 15)) *% 0x2c1b3c6d
  bits = (bits ^ (bits >> 12)) *% 0x297a2d39
  F64(bits >> 8) / 16_777_216.0
}

expect rgb(0x102030).mix(rgb(0x3040f0), 0.5).css() == "#203090ff"
