// People, animals, trees and other things that aren't stone. Each is drawn as a flat cutout.
import ../geometry { Point, Spot }
import ./valley { ground_height }

pub table Look | width: F64 | height: F64 {
  girl         | 0.6        | 1.2
  boy          | 0.5        | 1.3
  woman        | 0.7        | 1.7
  bride        | 0.9        | 1.7
  man          | 0.7        | 1.8
  dog          | 0.9        | 0.7
  sheep        | 1.1        | 0.8
  horse        | 2.4        | 2.1
  haycock      | 2.0        | 1.8
  bicycle      | 1.7        | 1.1
  pram         | 1.2        | 1.1
  tree         | 5.0        | 7.0
  dead_tree    | 0.5        | 5.0
}

// `posed_in` is the year of the photograph that it's there for, if there is one.
pub data Figure { look: Look, spot: Spot, variety: Size, posed_in: Int? = none }

// Whether this point might block a view. A cutout turns to face the eye, so it sweeps a cylinder.
pub fn Figure.contains(self, point: Point) -> Bool {
  (point.xy() - @spot).length() < @look.width / 2.0
    and point.z < ground_height(@spot) + @look.height
}
