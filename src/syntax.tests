test "an entry is a keyword, a colon and a value" {
  expect read_entry("card: Ratios: part 1") == Entry { keyword: :card, value: "Ratios: part 1" }
  expect read_entry("\t Needs :C#") == Entry { keyword: :needs, value: "C#" }
  expect read_entry("  End ") == Entry { keyword: :end, value: "" }
}

test "blank lines and comments hold nothing" {
  expect read_entry(each("", " \t", "# needs: mass", "  #")) is none
}

test "spacing and the way that an accent was typed don't matter" {
  expect read_entry("needs: cafe\u{301}\u{a0} au\tlait")?.value == "caf\u{e9} au lait"
}

test "names that are written differently stay different" {
  name = each("x\u{b2}", "\u{211d}", "\u{c9}tat", "r\u{e9}sum\u{e9}")
  expect read_entry("needs: {name}")?.value == name
}

test "a line that only resembles a keyword is refused" {
  expect read_entry(each("endothermic", "end choice", "the end", "card")) fails :no_keyword
  word = each("ending", "cards", "needs also", "")
  expect read_entry("{word}: mass") fails :unknown_keyword(_)
}

test "a line that can't be understood is refused" {
  expect read_entry("need: mass") fails :unknown_keyword("need")
  expect read_entry("needs mass") fails :no_keyword
  expect read_entry([0xff]) fails :not_utf8
  expect read_entry("card: \u{1b}[2J") fails :control_character('\u{1b}')
}

test "a comment can't hide what an editor shows as another line" {
  expect read_entry(each("# a\rneeds: b", "# a\u{2028}needs: b")) fails :control_character(_)
}

test "a mark that changes the direction of text is refused, even in a comment" {
  mark = each('\u{202a}', '\u{202e}', '\u{2066}', '\u{2069}')
  expect read_entry("{each("#", "needs:")} a{mark}b") fails :control_character(_)
}
