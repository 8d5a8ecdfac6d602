import vectors { vec2 }

// Item i is the point (i, 0).
fn row(count: Size) -> BoundsTree<Int> { BoundsTree.new(List.filled_by(count, i => i), spot) }

fn spot(i: Int) -> Rect { Rect.around([vec2(F64(i), 0.0)]) }

test "just the items that touch an area are tested, in order, until one fails" {
  (tree, area) = (row(11), spot(3).union(spot(20)))
  var seen = List<Int>()
  last = each(6, 11)
  passed = tree.all_near(area, item => {
    seen.push(item)
    item != last
  })

  expect passed == (last == 11) and seen == tree.items[3..=min(last, 10)]
}

test "a tree of nothing has nothing near any area" {
  expect row(0).all_near(spot(-9).union(spot(9)), _ => false)
}

test "a group is as large as its start, its end and the area allow" {
  (first, end, obstacle, count) = each(
    (0, 11, -1, 8),
    (4, 11, -1, 4),
    (5, 11, -1, 1),
    (0, 7, -1, 4),
    (8, 11, -1, 2),
    (0, 11, 3, 2),
    (0, 11, 0, 1),
  )
  bounds = spot(first).union(spot(first + count - 1))
  expect row(11).group_clear_of(spot(obstacle), first, end) == Group { count, bounds }
}
