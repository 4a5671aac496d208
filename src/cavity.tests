test "only periods that are between two walls are kept" {
  expect kept_between_walls(Drawing.parse(each(">..", ">#..", ">..\n###", "#>\n .\n  #"))) is none
  expect kept_between_walls(Drawing.parse("#. #.>")) == Drawing.parse("#. # >")
  expect kept_between_walls(Drawing.parse("#\n..>\n#")) == Drawing.parse("#\n. >\n#")
}

test "a flood fills the periods' own cavity, up to its brim" {
  expect spread_between_any_walls(Drawing.parse(">\n#   # #\n#.^ # #\n#######"))
    == Drawing.parse(">\n#...# #\n#.^.# #\n#######")
}

test "with no margin, a flood stops at the rim, and doesn't wrap around to another row" {
  (before, after) = each(
    ("#. #\n#> #\n# .#", "#..#\n#>.#\n#..#"),
    ("#>#\n #.\n # \n###", "#>#\n #.\n #.\n###"),
    ("#>#\n # \n.# \n###", "#>#\n.# \n.# \n###"),
  )
  expect spread_between_any_walls(Drawing.parse(before, 0)) == Drawing.parse(after, 0)
}

// Each has a hood that's joined to the cavity, and a flood between any walls would spill into it.
test "the whole cavity ends at the path of a jet that blows across its mouth" {
  (before, after) = each(
    ("####\n#\n#>\n#  #\n#. #\n####", "####\n#\n#>\n#..#\n#..#\n####"),
    ("####\n   #\n  <#\n#  #\n#. #\n####", "####\n   #\n  <#\n#..#\n#..#\n####"),
    ("######\n# v###\n#    #\n#   .#\n#  ###", "######\n# v###\n#  ..#\n#  ..#\n#  ###"),
    ("#  ###\n#    #\n#   .#\n# ^###\n######", "#  ###\n#  ..#\n#  ..#\n# ^###\n######"),
  )
  margin = each(0, 3)
  expect spread_between_own_walls(Drawing.parse(before, margin)) == Drawing.parse(after, margin)
  expect spread_between_any_walls(Drawing.parse(before, margin)) != Drawing.parse(after, margin)
}

// The first has a post beside it, and the second a floor below its open end.
test "the whole cavity is only between the instrument's own walls" {
  (before, after) = each(
    ("^\n#      #\n#  #   #\n#. #   #\n ##    #", "^\n#      #\n#..#   #\n#..#   #\n ##    #"),
    ("^\n####\n#..#\n#  #\n\n\n####", "^\n####\n#..#\n#..#\n\n\n####"),
  )
  expect spread_between_own_walls(Drawing.parse(before)) == Drawing.parse(after)
  expect spread_between_any_walls(Drawing.parse(before)) != Drawing.parse(after)
}

test "periods needn't touch the walls of their cavity" {
  expect spread_between_own_walls(Drawing.parse("^\n#    #\n# .. #\n#    #"))
    == Drawing.parse("^\n#....#\n#....#\n#....#")
}

test "a jet's path ends at a wall or a period, so it cuts off nothing behind them" {
  (before, after) = each(
    (" v\n# #\n#.#\n# #\n###", " v\n# #\n#.#\n#.#\n###"),
    (" #.#\n># #\n # #\n ###", " #.#\n>#.#\n #.#\n ###"),
  )
  expect spread_between_own_walls(Drawing.parse(before)) == Drawing.parse(after)
}

test "air is sealed if walls cut it off from the edges, even by their corners" {
  margin = each(0, 16)
  expect has_sealed_air(Drawing.parse(each(">#\n#.#\n #", ".###\n #>#\n ###"), margin))
  expect not has_sealed_air(Drawing.parse(each(">.", "#>#\n#.#\n###", "###\n#.>\n###"), margin))
}
