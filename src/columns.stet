import unicode

pub spec fn unspaced(text: [u8]) -> [u8] { text.filter(byte => byte != ' ') }

spec fn cells_text(cells: [Text]) -> [u8] { cells.flat_map(cell => unspaced(cell)) }

spec fn rows_text(rows: [List<Text>]) -> [u8] { rows.flat_map(row => cells_text(row) + ['\n']) }

// Spaces aside, `text` is a line for each row, with all of its cells in order and nothing else.
pub spec fn prints(text: [u8], rows: [List<Text>]) -> Bool { unspaced(text) == rows_text(rows) }

// Lines up rows of equal length under a heading. Unlike unicode.format_table, this never changes a
// cell's characters. A column that's empty all the way down takes no room.
pub fn align(rows: [List<Text>]) -> Text {
  claim prints(result, rows)
  claim result.is_empty() == rows.is_empty()

  [first_row, ..] = rows else return ""
  var widths = List.filled(first_row.size, 0), output = ""
  for row in rows {
    for at, cell in row { widths[at] = max(widths[at], unicode.display_width(cell)) }
  }

  for at, row in rows {
    invariant prints(output, rows[..at])

    add_line(edit output, row, widths)
  }

  output
}

fn add_line(edit output: Text, row: [Text], widths: [Int]) {
  claim unspaced(output) == unspaced(old output) + cells_text(row) + ['\n']

  last = row.find_last_where(cell => not cell.is_empty()) else 0
  for at in 0..last {
    invariant unspaced(output) == unspaced(old output) + cells_text(row[..at])

    if widths[at] > 0 or not row[at].is_empty() {
      output += "  "
      output += row[at]
      for _ in unicode.display_width(row[at])..widths[at] { output.push(' ') }
    }
  }

  output += "  {row[last]}\n"
}

test "columns are measured as they look, and no line ends in a space" {
  expect align([["ο\u{314}", "", "x"], ["ἦν", "", ""], ["τόν", "", "y"]])
    == "  ο\u{314}    x\n  ἦν\n  τόν  y\n"
}

test "a cell that takes no room is still printed" {
  expect align([["1", "\u{301}", "root"]]) == "  1  \u{301}  root\n"
}
