import browser
import math { pi }
import vectors { vec2 }
import ./paint/lens { Layout, Lens }
import ./paint/scene { Scene }
import ./rules/camera { Pose }
import ./rules/water { level_below, meters }
import ./rules/world { World }
import ./village/valley { road_y }

fn paint(canvas: HTMLCanvasElement) {
  pen = canvas.get_context("2d") else return
  pose = Pose { spot: vec2(2.0, road_y(0) + 5.0), heading: -pi / 2.0 }
  Scene(World(1).ruins, :present)
    .paint(pen, Lens(pose, Layout.of_window(1280.0, 800.0)), meters(level_below(0)))
}

view Page() {
  <canvas
    width="1280"
    height="800"
    role="img"
    aria-label="The valley"
    on.mount={paint(element)}
  ></canvas>
}
