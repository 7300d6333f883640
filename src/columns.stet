import unicode

// Lines up rows of equal length under a heading. Unlike unicode.format_table, this never changes a
// cell's characters. A column that's empty all the way down takes no room.
pub fn align(rows: [List<Text>]) -> Text {
  [first_row, ..] = rows else return ""
  var widths = List.filled(first_row.size, 0), output = ""
  for row in rows {
    for at, cell in row { widths[at] = max(widths[at], unicode.display_width(cell)) }
  }

  for row in rows {
    last = row.find_last_where(cell => not cell.is_empty()) else 0
    for at in 0..last {
      if widths[at] > 0 { output += "  " + unicode.pad_end(row[at], widths[at]) }
    }

    output += "  {row[last]}\n"
  }

  output
}

test "columns are measured as they look, and no line ends in a space" {
  expect align([["ο\u{314}", "", "x"], ["ἦν", "", ""], ["τόν", "", "y"]])
    == "  ο\u{314}    x\n  ἦν\n  τόν  y\n"
}
