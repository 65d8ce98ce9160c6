import ../rules/world { World }

// The scales are those of an 800 by 280 window, a phone and a laptop.
test "no label covers a ring or another label" {
  set_time_limit(120s)
  for picture in World(u32(each(1..=20))).pictures {
    for scale in [0.28, 0.37, 0.8] {
      labels = place_labels(picture.marks, label_font_size(scale))
      for i, label in labels {
        expect not (picture.marks.map(ring_of) + labels[..i]).any(other => other.overlaps(label))
      }
    }
  }
}
