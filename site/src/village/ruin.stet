// What seventy years under water do: roofs go, walls topple, and silt settles.
import math { tau }
import random { Rng }
import ../geometry { Axes, Span, mix }
import ./figure { Figure }
import ./structure { Block, Structure }
import ./village { Village }
import ./wall { Edge, Slab, Wall, hair }

// Walls break along their courses, a stone or so at a time.
pub const course_height = 0.3
const stone_length = 0.6

pub fn drown(village: Village, edit rng: Rng) -> Village {
  trees = village.figures.filter(figure => figure.look == :tree)
  Village {
    structures: village.structures.map(structure => ruin(structure, edit rng)),
    figures: trees.map(tree => Figure { ..tree, look: :dead_tree }),
  }
}

// The least and the most of its height that a wall keeps.
table Fate | least: F64 | most: F64 | fallen_stones: Int {
  unharmed | 2.0        | 2.0       | 0
  chipped  | 0.9        | 1.08      | 1
  standing | 0.62       | 1.5       | 3
  broken   | 0.15       | 0.95      | 6
  toppled  | 0.04       | 0.24      | 10
}

fn choose_fate(structure: Structure, wall: Wall, edit rng: Rng) -> Fate {
  // Fronts were built of the best stone.
  is_front = wall.axes.across().y < -0.5
  match structure.kind {
    :bridge | :cross | :well => :unharmed
    :tower | :chimney => :chipped
    _ if rng.chance(if is_front { 0.7 } else { 0.4 }) => :standing
    _ if rng.chance(0.55) => :broken
    else => :toppled
  }
}

fn ruin(structure: Structure, edit rng: Rng) -> Structure {
  var walls = List<Wall>(), rubble = List<Block>()
  for wall in structure.walls {
    fate = choose_fate(structure, wall, edit rng)
    walls.push(cut_down(wall, draw_break(wall, fate, edit rng)))
    if structure.kind.form != :single_wall {
      for _ in 0..fate.fallen_stones { rubble.push(fallen_stone(wall, edit rng)) }
    }
  }

  silt_depth = if structure.kind.form == :single_wall { 0.12 } else { mix(0.25, 0.55, rng.float()) }
  Structure { ..structure, walls, rubble, silt_depth, is_ruined: true }
}

fn fallen_stone(wall: Wall, edit rng: Rng) -> Block {
  spot = wall.axes.spot(wall.span().at(rng.float()), -mix(0.9, 1.7, rng.float()))
  Block { axes: Axes(spot, tau * rng.float()), size: mix(0.25, 0.6, rng.float()) }
}

// The line along which a wall breaks, as heights that are evenly spaced along it.
data Break { span: Span, heights: List<F64> }

fn draw_break(wall: Wall, fate: Fate, edit rng: Rng) -> Break {
  tallest = wall.outline.map(edge => edge.highest()).max() else panic("a wall has no outline")
  heights = List.filled_by(4, _ => wall.floor + tallest * mix(fate.least, fate.most, rng.float()))
  Break { span: wall.span(), heights }
}

fn Break.height_at(self, x: F64) -> F64 {
  place = @span.share_of(x) * F64(@heights.size - 1)
  i = place.to_int_clamped(0, @heights.size - 2)
  (mix(@heights[i], @heights[i + 1], place - F64(i)) / course_height).round() * course_height
}

fn cut_down(wall: Wall, line: Break) -> Wall {
  var slabs = List<Slab>()
  for slab in wall.slabs.filter(it => is_held_up(it, wall, line)) {
    count = (slab.span().length() / stone_length).ceil().to_int_clamped(1, 100)
    for i in 0..count {
      span = Span(slab.span().at(F64(i) / F64(count)), slab.span().at(F64(i + 1) / F64(count)))
      if cut(slab.part(span), line.height_at(span.middle())) is some(rest) { slabs.push(rest) }
    }
  }

  Wall { ..wall, slabs }
}

// The stone over an opening falls unless its lintel is still whole, and rests on both sides.
fn is_held_up(slab: Slab, wall: Wall, line: Break) -> Bool {
  wall.openings.all(opening => {
    head = wall.floor + opening.head
    is_over = opening.span.has(slab.span().middle()) and slab.bottom.lowest() > head - hair
    bearing = opening.span.widened(stone_length / 2.0)
    not is_over
      or [0.0, 0.25, 0.5, 0.75, 1.0].all(
        share => line.height_at(bearing.at(share)) > head + opening.rise + 0.2
      )
  })
}

fn cut(slab: Slab, height: F64) -> Slab? {
  if height >= slab.top.highest() { return slab }
  top = min(height, slab.top.lowest())
  if top <= slab.bottom.highest() { return none }
  Slab { ..slab, top: Edge { span: slab.span(), left: top, right: top } }
}
