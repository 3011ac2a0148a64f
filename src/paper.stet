// Fits text onto paper.
import unicode { display_width }

// At 10 characters and 6 lines to the inch, these leave margins on both A4 and Letter.
pub const page_width = 72
const page_height = 58

// Breaks text into rows at its spaces, or inside a word that's wider than a row.
fn wrap(text: Str, width: Int) -> List<Text> {
  var rows = List<Text>(), row = "", used = 0
  for word in text.words() {
    if used > 0 and used + 1 + display_width(word) > width {
      rows.push(replace(edit row, ""))
      used = 0
    } else if not row.is_empty() {
      row.add(" ")
      used += 1
    }

    for grapheme in unicode.graphemes(word) {
      if used > 0 and used + display_width(grapheme) > width {
        rows.push(replace(edit row, ""))
        used = 0
      }

      row.add(grapheme)
      used += display_width(grapheme)
    }
  }

  rows.push(row)
  rows
}

// Wraps text that follows a label, and lines its later rows up with the first.
pub fn labeled(label: Str, text: Str, width: Int) -> List<Text> {
  indent = display_width(label)
  var rows = List<Text>()
  for index, row in wrap(text, width - indent) {
    rows.push(if index == 0 { "{label}{row}" } else { " ".repeat(indent) + row })
  }

  rows
}

// Leads from the last row to a figure at the right edge, which has its own row if there's no room.
pub fn with_figure(take rows: List<Text>, figure: Str, width: Int) -> List<Text> {
  require not rows.is_empty()

  ending = ".. {figure}"
  if display_width(rows[rows.size - 1]) + 1 + ending.size > width { rows.push("   ") }
  edit last = rows[rows.size - 1]
  last = unicode.pad_end("{last} ", width - ending.size, '.') + ending
  rows
}

// Rows that belong on one page.
pub data Block {
  rows: List<Text> = [],
  // If they're too many for that, these runs of them still stay whole. Each key is where a run
  // starts, and its value is how many rows the run has.
  runs: Map<Int, Int> = Map(),
}

// The rows of a heading, and then some that have to stay on its page. If no page could hold them
// all, they stay with its last row.
pub fn Block.tied(take heading: List<Text>, under: [Text]) -> Block {
  var runs = Map<Int, Int>()
  if not under.is_empty() {
    runs[0] = heading.size + under.size
    runs[heading.size - 1] = 1 + under.size
  }

  heading.extend(under)
  Block { rows: heading, runs }
}

pub fn Block.append(edit self, take other: Block) {
  claim @rows == old @rows + (old other).rows

  for start, size in other.runs { @runs[@rows.size + start] = size }
  @rows.append(other.rows)
}

pub spec fn rows_of(blocks: [Block]) -> [Text] { blocks.flat_map(block => block.rows) }

spec fn rows_on(pages: [List<Text>]) -> [Text] { pages.flat_map(page => page) }

// The text has each of the rows and its line end, in order.
pub spec fn has_rows(text: [u8], rows: [Text]) -> Bool {
  last = rows.last() else return true
  any at in 0..=text.size {
    has_rows(text[..at], rows[..rows.size - 1]) and text[at..].starts_with(last + "\n")
  }
}

// Starts a new page for a block that doesn't fit. Only one that's taller than a page is split.
fn paginate(blocks: [Block], height: Int) -> List<List<Text>> {
  claim rows_on(result) == rows_of(blocks)

  var pages = List<List<Text>>(), page = List<Text>()
  for at, block in blocks {
    size = block.rows.size
    if size <= height < page.size + size { pages.push(replace(edit page, [])) }
    for index, row in block.rows {
      invariant rows_on(pages) + page == rows_of(blocks[..at]) + block.rows[..index]

      breaks_run = block.runs.get(index) is some(run) and run <= height < page.size + run
      if page.size == height or breaks_run { pages.push(replace(edit page, [])) }
      page.push(row)
    }
  }

  pages.push(page)
  pages
}

// Each page after the first starts with a form feed and a line that has the title and its number.
pub fn print_pages(title: Str, blocks: [Block]) -> Text {
  claim has_rows(result, rows_of(blocks))

  pages = paginate(blocks, page_height - 1)
  var text = ""
  for index, page in pages {
    invariant has_rows(text, rows_on(pages[..index]))

    if index > 0 {
      number = "  Page {index + 1} of {pages.size}"
      text.add("\u{c}{unicode.fit(title, page_width - number.size, "...")}{number}\n")
    }

    for at, row in page {
      invariant has_rows(text, rows_on(pages[..index]) + page[..at])

      proof one_more_row(text, rows_on(pages[..index]) + page[..at], row)
      text.add("{row}\n")
    }
  }

  text
}

proof fn one_more_row(text: [u8], rows: [Text], row: Text) {
  require has_rows(text, rows)
  claim has_rows(text + row + "\n", rows + [row])

  prove (text + row + "\n")[..text.size] == text
}
