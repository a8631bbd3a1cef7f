fn packed(columns: List<Size>, spans: List<SpanFloor>, ceilings: [Size?] = []) -> List<Size> {
  Floors { columns, spans }.pack(ceilings)
}

test "what a span lacks goes to its last column, where a later span can use it" {
  first = SpanFloor { start: 0, end: 2, width: 10 }
  expect packed([1, 1, 1], [first]) == [1, 9, 1]
  expect packed([1, 1, 1], [SpanFloor { start: 1, end: 3, width: 12 }, first]) == [1, 9, 3]
}

test "what's over a column's ceiling goes to the columns before it" {
  span = SpanFloor { start: 1, end: 4, width: 10 }
  expect packed([1, 1, 1, 1], [span], [none, none, none, 3]) == [1, 1, 6, 3]
  expect packed([1, 1, 1, 1], [span], [none, none, 2, 3]) == [1, 5, 2, 3]
  expect packed([1, 1, 1, 1], [span], [none, none, 2, none]) == [1, 1, 1, 8]
}

test "a span's first column takes what's left, even past its ceiling" {
  expect packed([1, 1, 1], [SpanFloor { start: 1, end: 3, width: 10 }], [2, 2, 2]) == [1, 8, 2]
}
