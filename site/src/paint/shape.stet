// One SVG path of a flat drawing, such as a figure or a keepsake. `Paint` names its color.

// A patch is filled, and a line is stroked with round ends.
pub type Shape<Paint> = patch(paint: Paint, path: Text) | line(paint: Paint, width: Int, path: Text)
