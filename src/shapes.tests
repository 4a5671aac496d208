import ./drawing { Drawing }

test "each built-in shape is a valid drawing, and each file is a shape" {
  for shape in Shape.all { expect Drawing.parse(shape.drawn()) succeeds }
  expect files.size == Shape.all.size
}
