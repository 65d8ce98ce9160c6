// The print that's held up against the view, with a ring on each of its features. Close to the
// right spot, a dot shows where that feature is in the ruins.
import ./game
import ./hand
import ./paint/labels { label_font_size, place_labels }
import ./prints { Print }
import ./rules/camera { frame_height, frame_width }
import ./rules/picture { Mark, tolerance }
import ./stage

pub view HeldPrint() {
  layout = stage.layout

  <div
    class="held"
    class.close={hand.is_close}
    class.matched={game.phase == :remembering}
    style.left="{layout.left}px"
    style.top="{layout.top}px"
    style.width="{F64(frame_width) * layout.scale}px"
  >
    <Print id={hand.chosen} width={frame_width}/>
    <svg viewBox="0 0 {frame_width} {frame_height}" role="img" aria-label="Corners to line up">
      <Labels marks={hand.picture.marks} font_size={label_font_size(layout.scale)}/>
      for i, mark in hand.picture.marks key i { <Corner mark={mark}/> }
    </svg>
  </div>
}

view Labels(marks: List<Mark>, font_size: F64) {
  for i, label in place_labels(marks, font_size) key i {
    (across, down) = (label.across, label.down)

    <rect
      x={across.from}
      y={down.from}
      width={across.length()}
      height={down.length()}
      rx={font_size * 0.4}
    />
    <text x={across.middle()} y={down.from + font_size * 0.93} font-size={font_size}>
      {marks[i].feature.name}
    </text>
  }
}

view Corner(mark: Mark) {
  place = mark.place

  <g class="corner" class.lined-up={hand.is_close and mark.lines_up(game.pose)}>
    <circle class="ring" cx={place.x} cy={place.y} r={tolerance}/>
    if hand.is_close and game.pose.place_of(mark.feature.at) is some(seen) {
      <line x1={place.x} y1={place.y} x2={seen.x} y2={seen.y}/>
      <circle class="dot" cx={seen.x} cy={seen.y} r="7"/>
    }
  </g>
}
