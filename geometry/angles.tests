fn span(least: F64, greatest: F64) -> Angles { Angles { least, greatest } }

test "the home angle is the one that's nearest to 0" {
  expect span(-20, 70).home() == 0.0
  expect span(45, 90).home() == 45.0
  expect span(-90, -0.5).home() == -0.5
}

test "a span is cut into even quarters" {
  expect span(-90, 90).quarters() == [span(-90, -45), span(-45, 0), span(0, 45), span(45, 90)]
}

test "a span that's too narrow to cut keeps its ends" {
  whole = each(span(90, 90), span(5e-324, 5e-324), span(0, 5e-324), span(89.99999999999999, 90))
  parts = whole.quarters()
  expect parts[0].least == whole.least and parts[3].greatest == whole.greatest
}
