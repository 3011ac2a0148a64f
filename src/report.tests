// Ways to write the same thing. Each has the code of its first character, and that in lower case.
const spellings: List<List<(Text, Text, Text)>> = [
  [("a", "0061", "a"), ("A", "0041", "a")],
  [("é", "00E9", "é"), ("É", "00C9", "é")],
  [("\u{b5}", "00B5", "\u{b5}"), ("\u{3bc}", "03BC", "\u{3bc}"), ("\u{39c}", "039C", "\u{3bc}")],
  [("\u{fb02}", "FB02", "\u{fb02}"), ("fl", "0066", "f"), ("FL", "0046", "f")],
  [("ß", "00DF", "ß"), ("ẞ", "1E9E", "ß"), ("ss", "0073", "s"), ("SS", "0053", "s")],
  [("σ", "03C3", "σ"), ("ς", "03C2", "ς"), ("Σ", "03A3", "σ")],
  [("\u{10428}", "10428", "\u{10428}"), ("\u{10400}", "10400", "\u{10428}")],
]

test "a suggestion says how it first differs from the need" (parts: List<(u8, u8, u8)>) {
  var known = "", needed = "", reasons = List<Text>()
  for (row, i, j) in parts {
    ways = spellings[Int(row) % spellings.size]
    (theirs, their_code, their_lower) = ways[Int(i) % ways.size]
    (ours, our_code, our_lower) = ways[Int(j) % ways.size]
    known.add(theirs)
    needed.add(ours)
    if their_lower != our_lower {
      reasons.push("It has U+{their_code} where this has U+{our_code}.")
    } else if theirs != ours {
      reasons.push("Capitals matter.")
    }
  }

  reason = reasons.first() else return
  expect Sources.of(Lesson { prior: [known], steps: [] }).hint(needed)
    == "No card teaches it. Did you mean \"{known}\"? {reason}"
}
