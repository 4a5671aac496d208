test "a fingering's digits come in any order" {
  expect Fingering.parse(each("139", "913", "391")).open == [1, 3, 9]
  expect Fingering.parse("987654321").open == all_holes
  expect Fingering.parse("none").open == []
}

test "a bad fingering is named" {
  expect Fingering.parse("") fails :empty
  expect Fingering.parse("131") fails :twice(1)

  text = each("0", "10", "1 3", " 1", "-1", "+1", "1none", "None", "all", "١")
  expect Fingering.parse(text) fails :malformed(named) and named == text
}

test "holes are opened in turn, from the lowest" {
  expect opening_in_turn([2, 5, 9]).map(fingering => "{fingering}") == ["none", "2", "25", "259"]
  expect opening_in_turn([]) == [Fingering {}]
}
