// A plan of the village with the river at the bottom, so that it's also a gauge of the water. It's
// drawn in meters, and turned over so that y runs up the screen.
import ./game
import ./hand
import ./rules/water { meters }
import ./village/valley { last_street, road_y, slope, street_names }
import ./village/village { lane_x }

const lane = List.filled_by(35, i => "{lane_x(F64(i * 10)).to_fixed(1)},{i * 10}").join(" ")

pub view Plan() {
  live shore = meters(game.progress.level()) / slope

  // The shore is where the water is now, but the names go by what has been earned.
  live lowest_earned = game.progress.lowest_earned()

  <svg
    class="plan"
    viewBox="-50 -342 176 358"
    role="img"
    aria-label="A plan of the village, dry down to {street_names[@lowest_earned]}"
  >
    <g transform="scale(1 -1)">
      <polyline class="road" points={lane}/>
      for street in 0..=last_street { <path class="road" d="M-42 {road_y(street)}h80"/> }
      <Buildings/>
      <rect class="water" x="-50" y="-16" width="176" height={(@shore + 16.0).round_to(1)}/>
      for id in game.progress.found_ids() {
        spot = game.world.pictures[id].viewpoint.spot
        <circle class="find" cx={spot.x} cy={spot.y} r="2.4"/>
      }
      <You/>
    </g>
    for street in 0..=last_street {
      <text
        x="121"
        y={8.0 - road_y(street)}
        class.drowned={street > @lowest_earned}
        class.wanted={street == hand.picture.street}
      >
        {street_names[street]}
      </text>
    }
  </svg>
}

view Buildings() {
  for i, structure in game.world.ruins.structures key i {
    (x, y) = (structure.kind.length / 2.0, structure.kind.depth / 2.0)
    corners = [(-x, -y), (x, -y), (x, y), (-x, y)].map(
      ((along, across)) => structure.axes.spot(along, across)
    )
    <polygon points={corners.map(it => "{it.x.to_fixed(1)},{it.y.to_fixed(1)}").join(" ")}/>
  }
}

view You() {
  pose = game.pose

  <path
    class="you"
    d="M7 0L-4 5L-2 0L-4 -5Z"
    transform="translate({pose.spot.x} {pose.spot.y}) rotate({pose.heading.to_degrees().round()})"
  />
}
