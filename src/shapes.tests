import ./fingering { Fingering }
import ./sketch { Sketch }

test "each built-in shape is a valid drawing, and each file is a shape" {
  for shape in Shape.all { expect Sketch(shape.drawn()).fingered(Fingering {}) succeeds }
  expect files.size == Shape.all.size
}

expect Sketch(Shape.fourhole.drawn()).holes == [1, 2, 3, 4]
