fn layout_of(levels: Count, vectors_per_level: Count) -> Layout {
  Layout.of(levels, vectors_per_level) else panic("the layout is too large")
}

test "higher levels rank first, and lower vectors within a level" {
  layout = layout_of(3, 2)
  expect List.filled_by(6, rank => layout.vector_at(rank)) == [4, 5, 2, 3, 0, 1]
  expect List.filled_by(6, vector => layout.level_of(vector)) == [0, 0, 1, 1, 2, 2]
  expect List.filled_by(6, rank => layout.level_at(rank)) == [2, 2, 1, 1, 0, 0]
  expect List.filled_by(4, level => layout.ranks_from_level(level)) == [6, 4, 2, 0]
}

test "the largest layouts rank their first and last vectors" {
  last = max_count - 1
  expect layout_of(max_count, 1).rank_of(0) == last
  expect layout_of(max_count, 1).rank_of(last) == 0
  expect layout_of(1, max_count).rank_of(last) == last
  expect layout_of(65_535, 65_537).rank_of(last) == 65_536
}

test "vector numbers have to fit in 32 bits" {
  expect Layout.of(65_536, 65_536) is none
  expect Layout.of(max_count, max_count) is none
}
