// The shapes of the keepsakes, as SVG paths in a square that's 100 wide.
import ../village/keepsake { Keepsake }
import ./shape { Shape }

pub table Stuff | color: Literal {
  iron          | "#4f5560"
  silver        | "#aab4bd"
  brass         | "#d2a03c"
  wood          | "#9a6636"
  straw         | "#dcc078"
  china         | "#fbf8ef"
  ink           | "#26335c"
  rose          | "#c9566a"
  shade         | "#33261c"
}

fn oval(x: Int, y: Int, across: Int, down: Int) -> Text {
  "M{x - across} {y}a{across} {down} 0 1 0 {2 * across} 0a{across} {down} 0 1 0 {-2 * across} 0Z"
}

pub fn shapes_of(keepsake: Keepsake) -> List<Shape<Stuff>> {
  match keepsake {
    :brush => [
      :patch(:straw, "M14 52H86L91 76H9Z"),
      :line(
        :wood,
        1,
        "M20 54l-3 21M30 54l-2 21M40 54l-1 21M50 54v21M60 54l1 21M70 54l2 21M80 54l3 21",
      ),
      :patch(:wood, "M8 48Q8 34 28 32H72Q92 34 92 48Q92 56 84 56H16Q8 56 8 48Z"),
      :line(:shade, 1, "M22 43Q50 38 78 43M30 49h34"),
    ]
    :sickle => [
      :patch(:iron, "M34 64Q70 72 78 44Q82 16 46 10Q92 6 90 46Q84 84 32 71Z"),
      :line(:silver, 2, "M42 65Q72 68 78 44Q81 20 56 12"),
      :line(:wood, 11, "M13 88L30 70"),
      :line(:brass, 4, "M28 65l8 7"),
    ]
    :bucket => [
      :line(:iron, 3, "M20 40C18 -2 82 -2 80 40"),
      :patch(:silver, "M20 38L29 86Q50 96 71 86L80 38Z"),
      :patch(:iron, oval(50, 38, 30, 8)),
      :line(:iron, 2, "M23 54Q50 66 77 54M27 76Q50 87 73 76"),
      :patch(:shade, oval(60, 74, 2, 2)),
    ]
    :inkwell => [
      :patch(:china, "M30 46H70L76 82Q50 96 24 82Z"),
      :line(:silver, 2, "M30 46L24 82Q50 96 76 82L70 46"),
      :patch(:silver, oval(50, 46, 29, 9)),
      :patch(:china, oval(50, 44, 27, 7)),
      :patch(:ink, oval(50, 44, 12, 4)),
      :line(:ink, 4, "M38 56v16M45 57v6"),
      :line(:wood, 5, "M52 42L78 6"),
    ]
    :horseshoe => [
      :line(:iron, 16, "M30 18C6 58 26 84 50 84C76 84 92 56 72 22"),
      :line(:iron, 9, "M24 14h14M64 18h14"),
      :line(:silver, 3, "M24 32v2M21 48v2M25 65v2M77 35v2M79 50v2M74 67v2"),
    ]
    :buckle => [
      :patch(:china, "M4 34Q24 40 50 36V64Q24 60 2 70L9 52Z"),
      :line(
        :silver,
        8,
        "M40 22H78Q86 22 86 30V70Q86 78 78 78H40Q32 78 32 70V30Q32 22 40 22ZM54 22V78",
      ),
      :line(:iron, 5, "M54 50H90"),
    ]
    :spoon => [
      :line(:silver, 7, "M42 58L80 20"),
      :line(:silver, 14, "M76 24L85 15"),
      :patch(:silver, "M10 90C0 72 22 46 44 52L48 56C54 78 28 100 10 90Z"),
      :line(:china, 3, "M16 78Q18 66 30 61"),
      :line(:iron, 1, "M72 28L85 15"),
    ]
    :bell => [
      :line(:iron, 5, oval(50, 79, 10, 10) + "M66 60L90 66"),
      :line(:iron, 10, "M90 66h2M30 63H70"),
      :patch(:brass, "M16 60C16 12 84 12 84 60Q50 68 16 60Z"),
      :line(:iron, 7, "M48 22h4"),
      :line(:china, 3, "M27 50Q29 37 40 33"),
    ]
    :tankard => [
      :line(:iron, 7, "M64 30C98 22 94 70 66 72"),
      :patch(:silver, "M22 18L16 86Q44 96 72 86L66 18Z"),
      :patch(:iron, oval(44, 18, 22, 6)),
      :line(:iron, 2, "M21 32Q44 40 67 32M17 77Q44 87 71 77"),
      :line(:china, 3, "M29 44L27 70"),
    ]
    :locket => [
      :line(:brass, 2, "M50 36C20 30 6 4 30 8M50 36C74 26 94 14 70 5"),
      :line(:brass, 3, oval(50, 38, 4, 5)),
      :patch(:brass, "M50 94C8 66 22 30 50 48C78 30 92 66 50 94Z"),
      :line(:wood, 1, "M50 84C22 64 30 42 50 56C70 42 78 64 50 84Z"),
      :patch(:rose, oval(50, 67, 4, 4)),
    ]
    :shuttle => [
      :patch(:wood, "M3 52Q24 34 50 36Q76 34 97 52Q76 70 50 68Q24 70 3 52Z"),
      :patch(:silver, "M3 52L13 45V59ZM97 52L87 45V59Z"),
      :line(:shade, 18, "M32 52H68"),
      :line(:rose, 12, "M35 52H65"),
      :line(:rose, 2, "M62 54C72 92 40 70 26 88"),
    ]
    :rattle => [
      :line(:wood, 7, "M28 72L52 48"),
      :line(:wood, 5, oval(20, 80, 10, 10)),
      :patch(:rose, oval(64, 34, 25, 25)),
      :line(:china, 5, "M48 19Q56 42 79 50"),
      :line(:china, 4, "M68 20v0.1M78 31v0.1M49 42v0.1"),
    ]
  }
}
