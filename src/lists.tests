// Says what a list of concepts means, from the rules in README.md. It uses none of the parser's
// code.

// What lists are made of: each piece as it may be pasted, and what it counts as.
pub table Piece | pasted: Str | plain: Str {
  letter        | "e"         | "e"
  accent        | "\u{301}"   | "\u{301}"
  digit         | "1"         | "1"
  arabic_digit  | "\u{661}"   | "\u{661}"
  bold_digit    | "\u{1d7cf}" | "\u{1d7cf}"
  superscript   | "\u{b2}"    | "\u{b2}"
  space         | " "         | " "
  no_break      | "\u{a0}"    | " "
  comma         | ","         | ","
  hash          | "#"         | "#"
  keyword       | "Note"      | "Note"
  colon         | ":"         | ":"
  open          | "("         | "("
  close         | "]"         | "]"
  apostrophe    | "'"         | "'"
  left_single   | "\u{2018}"  | "'"
  right_single  | "\u{2019}"  | "'"
  left_double   | "\u{201c}"  | "\""
  right_double  | "\u{201d}"  | "\""
  soft_hyphen   | "\u{ad}"    | ""
  zero_width    | "\u{200b}"  | ""
}

// A refusal holds the start of its message, up to the semicolon.
pub type Reading = names(List<Text>) | refused(Text)

pub fn meaning(pieces: [Piece]) -> Reading {
  words = pieces.map(piece => piece.plain).join("").words().list().join(" ")
  list = words.replace("e\u{301}", "\u{e9}")
  if " {list}".replace("#1", "1").replace(",", " ").contains(" #") {
    return :refused("a comment needs a line of its own")
  }

  if " {list}".replace(" :", ":").replace(",", " ").contains(" Note:") {
    return :refused(`"note:" needs a line of its own`)
  }

  var names = List<Text>(), name = "", open = 0
  chars = " {list}, ".char_list()
  for at in 1..chars.size - 1 {
    if chars[at] == '(' { open += 1 }
    if chars[at] == ']' and open > 0 { open -= 1 }
    if chars[at] != ',' or open > 0 {
      name.push_char(chars[at])
      continue
    }

    if [chars[at - 1], chars[at + 1]].all(c => c is '1' | '\u{661}' | '\u{1d7cf}') {
      return :refused("a comma between digits is unclear")
    }

    if name.trim() != "" { names.push_unique(name.trim()) }
    name = ""
  }

  if open > 0 { :refused("a bracket isn't closed") } else { :names(names) }
}
