// Chooses where pages end, among the lines of a table's rows.

// The kinds of place where a page can end, by what they would part. The lowest rank is the best.
pub table Seam | rank: Int {
  free         | 1
  in_span      | 2
  in_kept_rows | 3
  in_row       | 4
}

// A line below the header, and the place just after it. A bare rule has no span's text on it.
pub data BodyLine { seam: Seam, is_bare_rule: Bool }

// The lines from `start` up to, but without, `end`, which go on one page.
pub data Stretch { start: Size, end: Size }

// Shares lines out among pages that each have room for this many.
pub fn split(lines: [BodyLine], room: Int) -> List<Stretch> {
  require room > 0, not (lines.last() is some(last) and last.is_bare_rule)

  var pages = List<Stretch>(), end = 0
  while end < lines.size {
    start = if lines[end].is_bare_rule { end + 1 } else { end }
    end = page_end(lines, start, room)
    pages.push(Stretch { start, end })
  }

  pages
}

// Returns the last of the best places within reach. A page that ends early leaves only worse places
// in the rest of its reach, so no line is looked at more than once for each rank.
fn page_end(lines: [BodyLine], start: Size, room: Int) -> Size {
  require start < lines.size, room > 0

  var best = start
  for at in start..start + min(room, lines.size - start) {
    if lines[at].seam.rank <= lines[best].seam.rank { best = at }
  }

  best + 1
}
