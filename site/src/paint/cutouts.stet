// The shapes of people and things, as SVG paths. They're in centimeters from the middle of the
// feet, with y running down.
import ../village/figure { Look }
import ./color { Color, one_of, rgb }
import ./shape { Shape }

pub type Ink = clothes | skin | hair | dark | white | hide | hay | rose

pub fn Ink.color(self, variety: Size) -> Color {
  match self {
    :clothes => one_of([0x9c3f3a, 0x3f6391, 0x56703f, 0xb98a3c, 0x6a4a72], variety)
    :hair => one_of([0x3a2a20, 0x7a4526, 0x54402e], variety)
    :skin => rgb(0xeec29c)
    :dark => rgb(0x2c2a30)
    :white => rgb(0xf8f4ea)
    :hide => rgb(0x70452a)
    :hay => rgb(0xdcb95e)
    :rose => rgb(0xd9526a)
  }
}

fn ball(ink: Ink, x: Int, y: Int, radius: Int) -> Shape<Ink> {
  :line(ink, radius * 2, "M{x} {y}v0.1")
}

fn wheel(x: Int, radius: Int) -> Shape<Ink> {
  :line(:dark, 3, "M{x} 0a{radius} {radius} 0 1 1 0.1 0")
}

fn head(y: Int) -> List<Shape<Ink>> {
  [
    ball(:hair, 0, y - 3, 11),
    :line(:skin, 7, "M0 {y}v14"),
    :line(:skin, 17, "M0 {y}v3"),
    :line(:dark, 2, "M-4 {y}v0.1M4 {y}v0.1"),
    :line(:hide, 1, "M-3 {y + 6}q3 2 6 0"),
  ]
}

pub fn shapes_of(look: Look) -> List<Shape<Ink>> {
  match look {
    :girl => head(-105) + [
      :line(:skin, 7, "M-6 -40V-6M6 -40V-6M-13 -85L-22 -56M13 -85L22 -56"),
      :line(:dark, 7, "M-6 -3h-4M6 -3h4"),
      :patch(:clothes, "M-14 -90Q0 -95 14 -90L11 -70L23 -34Q0 -28 -23 -34L-11 -70Z"),
      :patch(:white, "M-7 -86H7V-70L14 -39Q0 -35 -14 -39L-7 -70Z"),
      :line(:hair, 5, "M-11 -104L-13 -85M11 -104L13 -85"),
    ]
    :boy => head(-115) + [
      :line(:skin, 8, "M-7 -44V-6M7 -44V-6M-19 -64v6M19 -64v6"),
      :line(:dark, 9, "M-7 -22V-4h-4M7 -22V-4h4"),
      :patch(:dark, "M-13 -66H13L14 -38H2L0 -50L-2 -38H-14Z"),
      :line(:clothes, 8, "M-19 -66L-14 -97H14L19 -66"),
      :patch(:clothes, "M-14 -100H14L13 -62H-13Z"),
    ]
    :woman => head(-153) + [
      ball(:hair, 0, -167, 6),
      :line(:skin, 8, "M-7 -40V-6M7 -40V-6M-23 -108L-6 -92M23 -108L6 -92"),
      :line(:dark, 7, "M-7 -3h-5M7 -3h5"),
      :patch(
        :clothes,
        "M-17 -136Q0 -141 17 -136L12 -104Q24 -80 28 -32Q0 -25 -28 -32Q-24 -80 -12 -104Z",
      ),
      :line(:clothes, 9, "M-16 -132L-23 -109M16 -132L23 -109"),
      :patch(:white, "M-11 -103H11L18 -48Q0 -42 -18 -48ZM-9 -139L0 -128L9 -139Z"),
      :line(:skin, 7, "M-22 -106L-3 -92M22 -106L3 -92"),
    ]
    :bride => [Shape.patch(:white, "M0 -171Q22 -170 29 -104H-29Q-22 -170 0 -171Z")] + head(-153) + [
      :patch(:white, "M-16 -138H16L12 -104Q34 -70 43 -2Q0 6 -43 -2Q-34 -70 -12 -104Z"),
      :line(:skin, 7, "M-17 -130L-20 -108L-3 -98M17 -130L20 -108L3 -98"),
      :line(:rose, 11, "M-6 -102h12L0 -94Z"),
    ]
    :man => head(-163) + [
      :patch(:dark, "M-14 -168Q-10 -181 4 -178Q14 -176 15 -168Z"),
      :line(:dark, 15, "M-8 -86L-10 -8M8 -86L10 -8"),
      :line(:dark, 8, "M-9 -3h-10M9 -3h10"),
      :line(:skin, 8, "M-27 -90v9M27 -90v9"),
      :line(:clothes, 11, "M-27 -93L-19 -141M27 -93L19 -141"),
      :patch(:clothes, "M-20 -146Q0 -152 20 -146L19 -78H-19Z"),
      :patch(:white, "M-7 -149H7L0 -120Z"),
      :line(:dark, 3, "M0 -145V-124"),
    ]
    :dog => [
      :line(:white, 6, "M-24 -26L-27 -3M-16 -26V-3M14 -26V-3M21 -26L23 -3"),
      :line(:dark, 20, "M-20 -34H16L25 -52"),
      :line(:dark, 6, "M-26 -38Q-42 -40 -42 -54M21 -58L18 -66"),
      :line(:white, 8, "M30 -52L40 -49M23 -41L20 -30"),
    ]
    :sheep => [
      :line(:dark, 5, "M-28 -30V-2M-18 -30V-2M14 -30V-2M23 -30V-2"),
      :line(:white, 46, "M-20 -48H14"),
      :line(:dark, 14, "M38 -64L47 -54"),
    ]
    :horse => [
      :line(:dark, 14, "M-84 -138Q-108 -130 -104 -64"),
      :line(
        :hide,
        17,
        "M-70 -110L-78 -56L-74 -10M-52 -110L-58 -56L-50 -10M28 -110V-10M46 -110L50 -10",
      ),
      :line(:hide, 68, "M-54 -120H26"),
      :patch(:hide, "M10 -150L62 -196L68 -210L76 -195L116 -156Q116 -140 102 -142L76 -156L56 -104Z"),
      :line(:dark, 9, "M14 -154Q34 -186 62 -196"),
      :line(:white, 20, "M-74 -20v10M-50 -20v10M28 -20v10M50 -20v10"),
      ball(:dark, 84, -177, 2),
    ]
    :haycock => [
      :patch(:hay, "M-98 0Q-100 -120 0 -178Q100 -120 98 0Q0 10 -98 0Z"),
      :line(
        :hide,
        1,
        "M-60 -20l6 -40M-20 -70l6 -44M30 -24l-3 -40M58 -60l-12 -36M12 -120l-3 -30M-16 -10v-30",
      ),
    ]
    :bicycle => [
      wheel(-52, 33),
      wheel(52, 33),
      :line(:rose, 4, "M-52 -33L-24 -82L-8 -32ZM-8 -32L38 -76M52 -33L33 -100"),
      :line(:dark, 5, "M-34 -88h18M33 -100l-16 -4"),
      :patch(:hay, "M40 -98H72L67 -74H44Z"),
    ]
    :pram => [
      wheel(-24, 20),
      wheel(24, 20),
      :line(:dark, 3, "M-24 -20L10 -50M24 -20L-10 -50M-40 -76L-58 -102"),
      ball(:skin, 4, -84, 8),
      :patch(:dark, "M-44 -78H10V-110Q46 -108 46 -72Q40 -44 0 -44Q-40 -44 -44 -78Z"),
      :line(:white, 5, "M-36 -79H-4"),
    ]
    :tree | :dead_tree => []
  }
}
