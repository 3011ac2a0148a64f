import ./lists { Piece, Reading }
import ./parser
import ./syntax { read_entry }

test "dashes, primes and other look-alikes stay as they are in a list" {
  mark = each('\u{2010}', '\u{2013}', '\u{2032}', '\u{2033}', '\u{2bc}', '\u{201a}', '\u{200d}')
  expect read_entry("needs: a{mark}b")?.value == "a{mark}b"
}

test "only a list is put in its plain form" {
  pasted = "\u{2018}a\u{2019} \u{200b} \u{201c}b\u{ad}c\u{201d}"
  expect read_entry("{each("prior", "needs", "teaches")}: {pasted}")?.value == `'a' "bc"`
  expect read_entry("{each("lesson", "card", "note", "choice", "option")}: {pasted}")?.value
    == pasted
  expect read_entry("nee\u{ad}ds: a") fails :unknown_keyword(_)
}

test "a hidden character doesn't get a list past the other rules" {
  expect read_entry("teaches: point (3,4), numbers to 1\u{200b},000") fails :comma_in_number
  expect read_entry("prior: mass \u{ad}# not yet") fails :remark_in_list
  expect read_entry("prior: lab #\u{200b}2")?.value == "lab #2"
}

test "a comma between two digits is refused in a list of concepts, and only there" {
  keyword = each("prior", "needs", "teaches")
  expect read_entry("{keyword}: {each("1,5", "mass, up to 1,000")}") fails :comma_in_number

  list = each("unit 1, 2D shapes", "H2,O2", "mass,3D", ",1,")
  expect read_entry("{keyword}: {list}")?.value == list
  expect read_entry("{each("lesson", "card", "note", "choice", "option")}: 1,000")?.value == "1,000"
}

test "decimal digits of any script count around a comma, even mixed, but not after a #" {
  digits = ['7', '\u{667}', '\u{96d}', '\u{ff17}', '\u{1d7d5}']
  for a in digits {
    for b in digits {
      expect read_entry("needs: up to {a},{b}") fails :comma_in_number
      for list in ["({a},{b})", "{a}, {b}", "{a},\u{bd}", "m\u{b2},{b}", "\u{2466},{b}"] {
        expect read_entry("needs: {list}")?.value == list
      }
    }

    if a != '7' { expect read_entry("needs: lab #{a}") fails :remark_in_list }
  }
}

test "a remark is refused in a list of concepts, whatever it says" {
  before = each("", " ", "mass ", "mass\t", "mass\u{a0}", "mass,", "C#, lab #2 ", "mass (kg ")
  remark = each("#", "# 2", "#not yet", "##2", "#\u{ff12}", "# up to 1,000 :(")
  expect read_entry("{each("prior", "needs", "teaches")}:{before}{remark}") fails :remark_in_list
}

test "any other # is part of a name, a title or a note" {
  list = each("C#", "F# major", "lab #2", "#0,#9", "C##", "(#)", "caf\u{e9}#")
  expect read_entry("{each("prior", "needs", "teaches")}: {list}")?.value == list
  expect read_entry("{each("lesson", "card", "note", "choice", "option")}: a # b")?.value == "a # b"
}

test "each keyword but end is refused with its colon in a list, however it's typed" {
  for keyword in Keyword.all {
    for before in ["", "mass ", "mass,", "mass\u{a0}\u{200b}", "f(a, ", "1,000 "] {
      for after in [":", " \t: x", " \u{ad} :x)"] {
        for word in ["{keyword.name}", keyword.name.upper_ascii()] {
          line = "teaches: {before}{word}{after}"
          if keyword is not :end {
            expect read_entry(line) fails SyntaxError.keyword_in_list(keyword)
          }
        }
      }
    }
  }

  expect read_entry("prior: mass, needs: volume # soon") fails :remark_in_list
}

test "any other keyword or colon is part of a name, a title or a note" {
  list = each("basic needs", "footnote: style", "ratio 1:2", "front end: a", "notes: a", ":")
  expect read_entry("{each("prior", "needs", "teaches")}: {list}")?.value == list
  expect read_entry("needs: pitch (note: A), needs, :")?.value == "pitch (note: A), needs, :"
  expect read_entry("{each("lesson", "card", "note", "choice", "option")}: a needs: b")?.value
    == "a needs: b"
}

test "a bracket that's still open at the end of a list is refused, and only there" {
  list = each("mass (kg, volume", "[", "\{a, b", "f(g(x), y", "a) b (c", "]0, 1[", "f(1,000")
  expect read_entry("{each("prior", "needs", "teaches")}: {list}") fails :unclosed_bracket
  expect read_entry("{each("lesson", "card", "note", "choice", "option")}: {list}")?.value == list
}

test "a comma may stand between two digits only inside brackets" {
  list = each("point (3,4)", "\{1,2,3}", "f(g(1),2,3)", "(1),2")
  expect read_entry("needs: {list}")?.value == list
  expect read_entry("needs: {each("(3,4), 1,000", "a) 1,000", "1,000 (m)")}") fails :comma_in_number
}

test "a comma inside brackets of any kind is part of a name" {
  var concepts = Set<Concept>()
  add_concepts(edit concepts, "a) b, [0, 1),f(g(a, b), y), \{x, y], c}, (x,y), (x, y), (x, y), (,)")
  expect concepts.keys()
    == ["a) b", "[0, 1)", "f(g(a, b), y)", "\{x, y]", "c}", "(x,y)", "(x, y)", "(,)"]
}

test "concepts are split at commas, and repeats and blanks are dropped" {
  var concepts = Set<Concept>()
  add_concepts(edit concepts, "mass, unit rate ,, mass,Mass,")
  expect concepts.keys() == ["mass", "unit rate", "Mass"]
}

// The tests below compare how a list is read in each of these with the model in lists.tests.
type Place = prior | needs | teaches | command_line

fn reading(list: Str, place: Place) -> Reading {
  if place is :command_line {
    return :names(read_arguments([list]) catch e {
      return :refused(e.message(:argument).cut(';').0)
    })
  }

  card = "card: A\nminutes: 1"
  file = if place is :prior { "prior:{list}\n{card}" } else { "{card}\n{place.name}:{list}" }
  read = parser.parse(file) catch e { return :refused(e.all[0].message.cut(';').0) }
  [:card(only)] = read.steps else panic("the lesson has one card")
  :names(
    if place is :prior { read.prior } else if place is :needs { only.needs } else { only.teaches }
  )
}

fn expect_meaning(pieces: [Piece]) {
  list = pieces.map(piece => piece.pasted).join("")
  for place in Place.all { expect reading(list, place) == lists.meaning(pieces) }
}

test "a list means the same wherever it stands, and however it was pasted" (pieces: List<Piece>) {
  expect_meaning(pieces)
}

test "every list of three pieces means the same wherever it stands" {
  for a in Piece.all {
    for b in Piece.all {
      for c in Piece.all { expect_meaning([a, b, c]) }
    }
  }
}
