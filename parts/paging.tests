fn ends(seams: [Seam], room: Int) -> List<Int> {
  split(seams.map(seam => BodyLine { seam, is_bare_rule: false }), room).map(page => Int(page.end))
}

test "a page ends at the last place of the best kind within its reach" {
  expect ends([:free, :free, :free, :free, :free], 2) == [2, 4, 5]
  expect ends([:in_span, :in_span, :in_kept_rows, :free], 3) == [2, 4]
  expect ends([:free, :in_span, :in_kept_rows, :in_row, :in_row, :in_row, :in_row, :free], 4)
    == [1, 2, 3, 7, 8]
}

test "lines that fit take one page, and no lines take none" {
  expect ends([:free, :in_row, :free], each(3, 4, Int.max_value())) == [3]
  expect ends([], 1) == []
}

test "a bare rule that would start a page is left out, and takes none of its room" {
  row = BodyLine { seam: :free, is_bare_rule: false }
  rule = BodyLine { seam: :in_row, is_bare_rule: true }
  expect split([row, rule, row, rule, row, rule, row], 3)
    == [Stretch { start: 0, end: 3 }, Stretch { start: 4, end: 7 }]
}
