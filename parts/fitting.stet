// Fits one line of a cell into a width, by wrapping or truncating it.
import ./characters { Character, Ruler, run_has_width, total_width, widths_add }

// One line of a cell's text, and its width under the measure in use.
pub data Line { text: Text, width: Size }

// Whether the width that a line carries is that of its text.
pub spec fn Line.is_measured(self, ruler: Ruler) -> Bool { ruler.has_width(@text.bytes, @width) }

// The characters from start to end, which go on one line.
data Run { start: Size, end: Size }

spec fn width_of(characters: [Character]) -> Int { characters.sum(each => each.width) }

spec fn text_of(line: [u8], characters: [Character]) -> [u8] {
  last = characters.last() else return []
  line.slice(characters[0].start, last.end) else []
}

spec fn only_spaces(characters: [Character], start: Int, end: Int) -> Bool {
  every at in max(start, 0)..min(end, characters.size) { characters[at].is_space }
}

// Whether a line that ends before this character would cut a word.
spec fn is_inside_word(characters: [Character], at: Int) -> Bool {
  0 < at < characters.size
    and not characters[at - 1].is_space
    and not characters[at].is_space
    and not characters[at].starts_word
}

// Whether the line from start to end has no place to break, and no room for one more character.
spec fn must_cut(characters: [Character], start: Int, end: Int, width: Size) -> Bool {
  0 <= start <= end < characters.size
    and (every at in start + 1..end { is_inside_word(characters, at) })
    and width_of(characters[start..end + 1]) > width
}

spec fn end_of(runs: [Run]) -> Int {
  if runs.size == 0 { 0 } else { runs[runs.size - 1].end }
}

// Returns the least width that a line can be wrapped to. Spaces can be dropped, so they don't
// count.
pub fn widest_character(characters: [Character]) -> Size {
  claim every each in characters { each.is_space or each.width <= result }
  claim result == 0 or any each in characters { not each.is_space and each.width == result }

  var widest = 0
  for each in characters {
    if not each.is_space { widest = max(widest, each.width) }
  }

  widest
}

// The text between two neighboring places where a line may break. Only a line's first word has
// indentation.
pub data Word { indentation: Size, width: Size }

pub fn Word.indented_width(self) -> Size { @indentation + @width }

pub type Words { rest: [Character], is_first: Bool }

pub fn words(characters: [Character]) -> Words { Words { rest: characters, is_first: true } }

pub Words is Iterator {
  fn next(edit self) -> Word? {
    start = try @rest.find_where(each => not each.is_space)
    indentation = if @is_first { total_width(@rest[..start]) } else { 0 }
    var width = @rest[start].width, end = start + 1
    while end < @rest.size and not can_break_before(@rest[end]) {
      width += @rest[end].width
      end += 1
    }

    (@rest, @is_first) = (@rest[end..], false)
    Word { indentation, width }
  }
}

// Returns the least width that a line can be wrapped to with its words and its indentation whole.
pub fn widest_word(characters: [Character]) -> Size {
  var widest = 0
  for word in words(characters) { widest = max(widest, word.indented_width()) }
  widest
}

fn can_break_before(character: Character) -> Bool { character.is_space or character.starts_word }

// Returns how many characters from the start fit in the width.
fn count_fitting(characters: [Character], width: Size) -> Size {
  claim result <= characters.size and width_of(characters[..result]) <= width
  claim result == characters.size or width_of(characters[..result + 1]) > width

  var used = 0
  for at, each in characters {
    if used + each.width > width { return at }
    used += each.width
  }

  characters.size
}

// Returns how many characters are left without the spaces at the end.
fn count_before_spaces(characters: [Character]) -> Size {
  claim result <= characters.size and only_spaces(characters, result, characters.size)
  claim result == 0 or not characters[result - 1].is_space

  last = characters.find_last_where(each => not each.is_space) else return 0
  last + 1
}

// Returns how many characters the next line uses up. It ends between words if it can.
fn next_break(characters: [Character], width: Size) -> Size {
  claim result <= characters.size and width_of(characters[..result]) <= width
  claim result > 0 or characters.size == 0 or characters[0].width > width
  claim if is_inside_word(characters, result) { must_cut(characters, 0, result, width) }

  fitting = count_fitting(characters, width)
  if fitting == characters.size { return fitting }
  if characters[1..fitting + 1].find_last_where(can_break_before) is some(at) { return at + 1 }

  // The first word doesn't fit. It's cut only once a lone space before it has been used up too.
  if characters[0].is_space { min(fitting, 1) } else { fitting }
}

fn wrap_runs(characters: [Character], width: Size) -> List<Run> {
  require characters.all(each => each.is_space or each.width <= width)

  // Each line fits.
  claim every run in result {
    run.start < run.end <= characters.size and width_of(characters[run.start..run.end]) <= width
  }

  // The lines are in order, nothing is on two of them, and only spaces are on none.
  claim every at, run in result {
    end_of(result[..at]) <= run.start and only_spaces(characters, end_of(result[..at]), run.start)
  }

  claim only_spaces(characters, end_of(result), characters.size)

  // A word is cut only if it has a line to itself, and is still too wide.
  claim every run in result {
    if is_inside_word(characters, run.end) { must_cut(characters, run.start, run.end, width) }
  }

  claim terminates

  var runs = List<Run>(), start = 0
  while start < characters.size {
    decreases characters.size - start

    next = start + next_break(characters[start..], width)
    end = start + count_before_spaces(characters[start..next])
    if end > start { runs.push(Run { start, end }) }
    start =
      next + (characters[next..].find_where(each => not each.is_space) else characters.size - next)
  }

  runs
}

// Whether each part is just the text of its run, from the start of one character to the end of
// another.
pub spec fn are_wrapped(parts: [Line], line: Str, characters: [Character], width: Size) -> Bool {
  characters.all(each => each.is_space or each.width <= width)
    and if wrap_runs(characters, width) returns runs {
      parts.size == runs.size and every at, run in runs {
        parts[at].text.bytes == text_of(line.bytes, characters[run.start..run.end])
      }
    }
}

// The characters are the line's, here and in `truncate`.
pub fn wrap(line: Str, characters: [Character], width: Size) -> List<Line> {
  require are_within(characters, line), widest_character(characters) <= width

  claim are_wrapped(result, line, characters, width)
  claim every ruler: Ruler {
    if ruler.has_measured(characters, line.bytes) {
      every part in result { part.is_measured(ruler) }
    }
  }

  wrap_runs(characters, width).map(run => line_of(line, characters[run.start..run.end]))
}

// Whether `cut` is the first characters and the ellipsis. Those don't end in a space, and the next
// one that isn't a space wouldn't have fitted.
pub spec fn is_truncated(
  cut: Line,
  line: Str,
  characters: [Character],
  width: Size,
  ellipsis: Line,
) -> Bool {
  any count in 0..=characters.size {
    cut.text.bytes == text_of(line.bytes, characters[..count]) + ellipsis.text.bytes
      and (count == 0 or not characters[count - 1].is_space)
      and every at in count..characters.size {
        characters[at].is_space or width_of(characters[..at + 1]) + ellipsis.width > width
      }
  }
}

// Keeps as much of the start of a line as leaves room for the ellipsis, and adds that.
pub fn truncate(line: Str, characters: [Character], width: Size, ellipsis: Line) -> Line {
  require are_within(characters, line), ellipsis.width <= width
  claim result.width <= width and result.text.ends_with(ellipsis.text)
  claim is_truncated(result, line, characters, width, ellipsis)
  claim every ruler: Ruler {
    if ruler.has_measured(characters, line.bytes) and ellipsis.is_measured(ruler) {
      result.is_measured(ruler)
    }
  }

  fitting = characters[..count_fitting(characters, width - ellipsis.width)]
  kept = line_of(line, fitting[..count_before_spaces(fitting)])
  prove every ruler: Ruler {
    if kept.is_measured(ruler) and ellipsis.is_measured(ruler) {
      ruler.has_width(kept.text.bytes + ellipsis.text.bytes, kept.width + ellipsis.width)
    }
  } by {
    widths_add(ruler, kept.text.bytes, kept.width, ellipsis.text.bytes, ellipsis.width)
  }

  Line { text: kept.text + ellipsis.text, width: kept.width + ellipsis.width }
}

fn are_within(characters: [Character], line: Str) -> Bool {
  characters.all(each => line.slice(each.start, each.end) is not none)
}

fn line_of(line: Str, characters: [Character]) -> Line {
  claim result.width == width_of(characters)
  claim result.text.bytes == text_of(line.bytes, characters)
  claim every ruler: Ruler {
    if ruler.has_measured(characters, line.bytes) { result.is_measured(ruler) }
  }

  if characters.is_empty() { return Line { text: "", width: 0 } }
  text = line[characters[0].start..characters[characters.size - 1].end]
  prove every ruler: Ruler {
    if ruler.has_measured(characters, line.bytes) {
      ruler.has_width(text.bytes, width_of(characters))
    }
  } by {
    run_has_width(ruler, characters, line.bytes)
  }

  Line { text, width: total_width(characters) }
}
