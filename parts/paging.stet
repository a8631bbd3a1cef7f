// Chooses where pages end, among the lines of a table's rows.

// The kinds of place where a page can end, by what they would part. The lowest rank is the best.
pub table Seam | rank: Int {
  free         | 1
  in_span      | 2
  in_kept_rows | 3
  in_row       | 4
}

// A line below the header, and the place just after it. A bare rule has no span's text on it.
pub data BodyLine { seam: Seam, is_bare_rule: Bool } where seam is :in_row or not is_bare_rule

// The lines from `start` up to, but without, `end`, which go on one page.
pub data Stretch { start: Size, end: Size } where start < end

spec fn end_of(pages: [Stretch]) -> Int { pages.last()?.end else 0 }

// Where a page starts if the one before it ended here.
spec fn start_after(end: Int, lines: [BodyLine]) -> Int {
  if lines.get(end) is some(line) and line.is_bare_rule { end + 1 } else { end }
}

// The rank of the place before a line. The place before the first is as good as any.
spec fn rank_at(place: Int, lines: [BodyLine]) -> Int { lines.get(place - 1)?.seam.rank else 1 }

// Whether a page has a line and fits, and no place within its reach is better than its end, or as
// good and later.
spec fn ends_well(start: Int, end: Int, lines: [BodyLine], room: Int) -> Bool {
  reach = min(start + room, lines.size)
  start < end <= reach
    and (every place in start + 1..end { rank_at(place, lines) >= rank_at(end, lines) })
    and every place in end + 1..=reach { rank_at(place, lines) > rank_at(end, lines) }
}

// Shares lines out among pages that each have room for this many.
pub fn split(lines: [BodyLine], room: Int) -> List<Stretch> {
  require room > 0, not (lines.last() is some(last) and last.is_bare_rule)
  claim every page in result { ends_well(page.start, page.end, lines, room) }

  // The pages are in order, no line is on two of them, and only a bare rule is on none.
  claim every at, page in result { page.start == start_after(end_of(result[..at]), lines) }
  claim end_of(result) == lines.size

  // What a page's end splits, such as a row or a run of rows, wouldn't fit on a page of its own.
  claim every page in result {
    every from in 0..page.end {
      every to in page.end + 1..=lines.size {
        if max(rank_at(from, lines), rank_at(to, lines)) < rank_at(page.end, lines) {
          to - start_after(from, lines) > room
        }
      }
    }
  }

  claim terminates

  var pages = List<Stretch>(), end = 0
  while end < lines.size {
    decreases lines.size - end

    start = if lines[end].is_bare_rule { end + 1 } else { end }
    end = page_end(lines, start, room)
    pages.push(Stretch { start, end })
  }

  pages
}

// Returns the last of the best places within reach. A page that ends early leaves only worse places
// in the rest of its reach, so no line is looked at more than once for each rank.
fn page_end(lines: [BodyLine], start: Size, room: Int) -> Size {
  require start < lines.size, room > 0
  claim ends_well(start, result, lines, room)

  var best = start
  for at in start..start + min(room, lines.size - start) {
    invariant ends_well(start, best + 1, lines, max(at - start, 1))

    if lines[at].seam.rank <= lines[best].seam.rank { best = at }
  }

  best + 1
}
