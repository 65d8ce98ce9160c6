import vectors

fn face_area(wall: Wall) -> F64 {
  wall.slabs.sum(slab => {
    x = slab.span().middle()
    slab.span().length() * (slab.top.height_at(x) - slab.bottom.height_at(x))
  })
}

test "drowning takes every roof, topples some walls, adds silt, and never adds stone" {
  var rng = random.new(each(1..=4))
  whole = Village(edit rng)
  ruins = drown(whole, edit rng)
  var shares_left = List<F64>()
  for i, structure in ruins.structures {
    expect not structure.has_roof() and structure.silt_depth > 0.0
    for side, wall in structure.walls {
      built = whole.structures[i].walls[side]
      shares_left.push(face_area(wall) / face_area(built))
      for slab in wall.slabs {
        x = slab.span().middle()
        expect built.covers(x, slab.top.height_at(x) - 0.00001)
      }
    }
  }

  expect shares_left.count(share => share < 0.35) > 20
  expect shares_left.count(share => share > 0.9) > 20
  expect ruins.figures.all(figure => figure.look == :dead_tree)
}

test "a lintel falls with the wall that it rested on" {
  front = Structure(:cottage, vectors.vec2(0.0, 100.0), 0.0, 0).walls[2]
  (low, high) = (front.floor, front.floor + 9.0)
  rest = cut_down(front, Break { span: front.span(), heights: [high, high, low + 3.0, low] })
  expect rest.covers(-2.2, low + 2.3) and not rest.covers(1.8, low + 2.2)
}
