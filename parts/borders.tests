import unicode

fn boundary(pen: Pen, arms: Arms) -> Text {
  var out = ""
  pen.add_boundary(edit out, arms)
  out
}

fn rule(pen: Pen, width: Size) -> Text {
  var out = ""
  pen.add_rule(edit out, width)
  out
}

// A measure under which the border glyphs differ in width.
fn uneven(character: Str, horizontal: Int, vertical: Int) -> Int {
  match character {
    "─" => horizontal
    "│" => vertical
    "┼" => 2
    else => 1
  }
}

test "a junction has just the arms that meet there" {
  pen = Pen(:single, 1, Ruler(unicode.display_width))
  expect boundary(pen, Arms { up: true, down: true, left: false, right: false }) == "│"
  expect boundary(pen, Arms { up: false, down: false, left: true, right: true }) == "─"
  expect boundary(pen, Arms { up: false, down: true, left: false, right: true }) == "┌"
  expect boundary(pen, Arms { up: true, down: true, left: true, right: false }) == "┤"
  expect boundary(pen, Arms { up: true, down: false, left: true, right: true }) == "┴"
}

test "a wide stroke is made up to an odd width with a hyphen" {
  expect rule(Pen(:single, 1, Ruler(uneven(_, 2, 2))), 5) == "──-"
}

fn wide_strokes(character: Str) -> Int {
  if character is "─" | "-" { 2 } else { 1 }
}

test "a space makes up the width if the hyphen is wide too" {
  ruler = Ruler(wide_strokes)
  expect rule(Pen(:single, 1, ruler), 5) == "── "
  expect rule(Pen(:ascii, 1, ruler), 5) == "-- "
}

test "rules and boundaries keep their widths however the glyphs measure" (arms: Arms, width: u8) {
  ruler = Ruler(uneven(_, each(0..4), each(0..4)))
  pen = Pen(each(Border.all), 1, ruler)
  expect ruler.width(boundary(pen, arms)) == pen.thickness
  expect ruler.width(rule(pen, width)) == width
}
