test "text wraps at its spaces, under its label" {
  expect labeled("To: ", "one two three four", 11) == ["To: one two", "    three", "    four"]
}

test "a long word is broken, and wide characters count double" {
  expect wrap("a bcdefgh i", 4) == ["a", "bcde", "fgh", "i"]
  expect wrap("密度と浮力", 5) == ["密度", "と浮", "力"]
}

test "wrapping loses nothing, and no row is too wide" (word_sizes: List<u8>, room: u8) {
  width = 2 + Int(room) % 20
  text =
    word_sizes.map(size => (if size % 2 == 0 { "é" } else { "密" }).repeat(size % 30)).join(" ")
  rows = wrap(text, width)
  expect rows.all(row => display_width(row) <= width)
  expect rows.join("").replace(" ", "") == text.replace(" ", "")
}

test "a figure ends at the right edge" {
  expect with_figure(["Lab"], "5 min", 16) == ["Lab ...... 5 min"]
  expect with_figure(["Lab one"], "5 min", 16) == ["Lab one .. 5 min"]
  expect with_figure(["Lab four"], "5 min", 16) == ["Lab four", "    ...... 5 min"]
}

fn paged(blocks: [List<Text>], height: Int) -> List<List<Text>> {
  paginate(blocks.map(rows => Block { rows }), height)
}

test "a block moves to the next page whole, unless no page could hold it" {
  expect paged([["a", "b"], ["c"]], 3) == [["a", "b", "c"]]
  expect paged([["a", "b"], ["c", "d"]], 3) == [["a", "b"], ["c", "d"]]
  expect paged([["a"], ["b", "c", "d"]], 3) == [["a"], ["b", "c", "d"]]
  expect paged([["a"], ["b", "c", "d", "e"]], 3) == [["a", "b", "c"], ["d", "e"]]
}

test "in a block that no page could hold, tied rows stay with their heading, or its last row" {
  var block = Block { rows: ["a", "b"] }
  block.append(Block.tied(["c", "d"], ["e"]))
  expect paginate([block], 5) == [["a", "b", "c", "d", "e"]]
  expect paginate([block], each(3, 4)) == [["a", "b"], ["c", "d", "e"]]
  expect paginate([block], 2) == [["a", "b"], ["c"], ["d", "e"]]
}

test "pages hold every row in order, and none is too tall" (blocks: List<Block>, room: u8) {
  height = 1 + Int(room) % 6
  pages = paginate(blocks, height)
  expect pages.all(page => page.size <= height)
  expect pages.flat_map(page => page) == blocks.flat_map(block => block.rows)
}
