test "a step is drawn as one unbroken line" {
  var chart = Chart.spanning([3.0, 5.0])
  chart.draw_line([3.0, 5.0])
  side = "│" + " ".repeat(32)
  expect chart.picture([]).lines()[..6] == [
    side + "⡏" + "⠉".repeat(31),
    side + "⡇",
    side + "⡇",
    side + "⡇",
    side + "⡇",
    "│" + "⣀".repeat(32) + "⠇",
  ]
}

test "an area is shaded from the bottom" {
  var chart = Chart.spanning([0.0, 23.0])
  chart.draw_area(List.filled(1000, 5.0))
  expect chart.picture([]).lines()[3..6] == ["│", "│" + "⡄".repeat(64), "│" + "⡇".repeat(64)]
}

test "values that never change lie along the bottom" {
  var chart = Chart.spanning([2.0])
  chart.draw_line([2.0])
  expect (chart.low, chart.high) == (2.0, 2.0)
  expect chart.picture([]).lines()[5] == "│" + "⣀".repeat(64)
}

test "a label with no room is left out" {
  lines =
    Chart.spanning([0.0]).picture([(0.0, "first"), (0.05, "second"), (0.125, "third")]).lines()
  expect lines[6..] == ["└┬───────┬" + "─".repeat(55), " first   third"]
}
