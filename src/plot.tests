test "a step is plotted as one unbroken line" {
  var plot = Plot.spanning([3.0, 5.0])
  plot.add_line([3.0, 5.0])
  side = "│" + " ".repeat(32)
  expect plot.picture([]).lines()[..6] == [
    side + "⡏" + "⠉".repeat(31),
    side + "⡇",
    side + "⡇",
    side + "⡇",
    side + "⡇",
    "│" + "⣀".repeat(32) + "⠇",
  ]
}

test "an area is shaded from the bottom" {
  var plot = Plot.spanning([0.0, 23.0])
  plot.shade_area(List.filled(1000, 5.0))
  expect plot.picture([]).lines()[3..6] == ["│", "│" + "⡄".repeat(64), "│" + "⡇".repeat(64)]
}

test "values that never change lie along the bottom" {
  var plot = Plot.spanning([2.0])
  plot.add_line([2.0])
  expect (plot.low, plot.high) == (2.0, 2.0)
  expect plot.picture([]).lines()[5] == "│" + "⣀".repeat(64)
}

test "a label with no room is left out" {
  lines = Plot.spanning([0.0]).picture([(0.0, "first"), (0.05, "second"), (0.125, "third")]).lines()
  expect lines[6..] == ["└┬───────┬" + "─".repeat(55), " first   third"]
}
