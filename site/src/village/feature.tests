import vectors { vec2, vec3 }
import ./figure { Figure, Look }

fn cottage_at(y: F64) -> Structure { Structure(:cottage, vec2(0.0, y), 0.0, 0) }
fn village_of(structures: List<Structure>) -> Village { Village { structures } }

// The cottage at y = 100 has its floor at 6.15, and its front at 102.5.
const sill = Feature { name: "window", at: vec3(1.7, 102.5, 7.1) }

test "a cottage's features are its windows, doorways, eaves and chimneys" {
  features = features_of(cottage_at(100.0))
  counts = ["window", "doorway", "eaves"].map(name => features.count(it => it.name == name))
  expect counts == [16, 8, 4] and features.any(it => it.name == "chimney")
  expect features.any(it => (it.at - sill.at).length() < 0.001)
}

test "a feature is lost if its wall falls, or silt covers it" {
  cottage = cottage_at(100.0)
  whole = village_of([cottage])
  expect sill.survives(whole, village_of([Structure { ..cottage, silt_depth: 0.8 }]))
  expect not sill.survives(whole, village_of([Structure { ..cottage, silt_depth: 1.1 }]))
  expect not sill.survives(whole, village_of([Structure { ..cottage, walls: cottage.walls[..2] }]))
}

test "the middle of a chimney's top doesn't survive, even if the chimney has split there" {
  cottage = cottage_at(100.0)
  gable = cottage.walls[1]
  middle = Feature { name: "chimney", at: gable.on_face(0.0, gable.floor + 5.9) }
  end = Feature { name: "chimney", at: gable.on_face(-0.5, gable.floor + 5.9) }
  var split = copy cottage
  split.walls[1].slabs.retain(slab => slab.span().middle() < 0.0)
  (whole, ruins) = (village_of([cottage]), village_of([split]))

  expect not middle.survives(whole, whole)
  expect middle.stands_in(ruins) and not middle.survives(whole, ruins)
  expect end.survives(whole, ruins)
}

test "a feature is hidden from behind, and by a neighbor" {
  (uphill, downhill) = (vec3(0.0, 125.0, 9.1), vec3(0.0, 85.0, 6.7))
  expect sill.is_seen_from(uphill, village_of([cottage_at(100.0)]))
  expect not sill.is_seen_from(downhill, village_of([cottage_at(100.0)]))
  expect not sill.is_seen_from(uphill, village_of([cottage_at(100.0), cottage_at(115.0)]))
}

test "a ruin's wall hides a feature, but its windows don't" {
  ruins = village_of([Structure { ..cottage_at(115.0), is_ruined: true }])

  // This cottage's windows are from x = 1.7 to 2.7, and from z = 8.0 to 9.2.
  seen = [(2.2, 8.6), (1.6, 8.6), (2.2, 9.3)].map(
    ((x, z)) => Feature { ..sill, at: vec3(x, 102.5, z) }.is_seen_from(vec3(x, 125.0, z), ruins)
  )
  expect seen == [true, false, false]
}

test "a horse in the way hides a feature, but a dog is too short to" {
  seen = [(Look.horse, 1.7), (Look.horse, 3.0), (Look.dog, 1.7)].map(((look, x)) => {
    village = Village { figures: [Figure { look, spot: vec2(x, 110.0), variety: 0 }] }
    sill.is_seen_from(vec3(1.7, 125.0, 9.1), village)
  })

  expect seen == [false, true, true]
}
