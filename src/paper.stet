// Fits text onto paper.
import unicode { display_width }

// At 10 characters to the inch, this leaves margins on both A4 and Letter.
pub const page_width = 72

// Breaks text into rows at its spaces, or inside a word that's wider than a row.
fn wrap(text: Str, width: Int) -> List<Text> {
  var rows = List<Text>(), row = "", used = 0
  for word in text.words() {
    if used > 0 and used + 1 + display_width(word) > width {
      rows.push(replace(edit row, ""))
      used = 0
    } else if not row.is_empty() {
      row.add(" ")
      used += 1
    }

    for grapheme in unicode.graphemes(word) {
      if used > 0 and used + display_width(grapheme) > width {
        rows.push(replace(edit row, ""))
        used = 0
      }

      row.add(grapheme)
      used += display_width(grapheme)
    }
  }

  rows.push(row)
  rows
}

// Wraps text that follows a label, and lines its later rows up with the first.
pub fn labeled(label: Str, text: Str, width: Int) -> List<Text> {
  indent = display_width(label)
  var rows = List<Text>()
  for index, row in wrap(text, width - indent) {
    rows.push(if index == 0 { "{label}{row}" } else { " ".repeat(indent) + row })
  }

  rows
}

// Leads from the last row to a figure at the right edge, which has its own row if there's no room.
pub fn with_figure(take rows: List<Text>, figure: Str, width: Int) -> List<Text> {
  require not rows.is_empty()

  ending = ".. {figure}"
  if display_width(rows[rows.size - 1]) + 1 + ending.size > width { rows.push("   ") }
  edit last = rows[rows.size - 1]
  last = unicode.pad_end("{last} ", width - ending.size, '.') + ending
  rows
}
