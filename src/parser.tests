import ./drawn

fn mistakes(file: Str) -> List<Text> {
  _ = parse(file) catch e { return e.all.map(each => "{each.line}: {each.message}") }
  []
}

fn card(title: Str, line: Int, minutes: u32) -> Step {
  :card(Card { heading: Heading { title, line }, minutes })
}

test "a lesson has a title, prior knowledge and cards, whose lists add up" {
  file = """
    lesson: Density
    prior: mass
    prior: volume, mass

    card: Ratios
      needs: mass
      teaches: density, units
      minutes: 10
      needs: volume
      note: Use the big scale.
    """
  ratios = Card {
    heading: Heading { title: "Ratios", line: 5 },
    minutes: 10,
    needs: ["mass", "volume"],
    teaches: ["density", "units"],
    notes: ["Use the big scale."],
  }

  expect parse(file)
    == Lesson { title: "Density", prior: ["mass", "volume"], steps: [:card(ratios)] }
}

test "choices nest, an option may be empty, and the lesson goes on after the end" {
  file = """
    choice: Outer
      option: A
        choice: Inner
          option: B
            card: One
              minutes: 1
          option: C
        end
        card: Two
          minutes: 2
      option: D
    end
    card: Three
      minutes: 0
    """
  inner = Choice {
    heading: Heading { title: "Inner", line: 3 },
    options: [
      Option { heading: Heading { title: "B", line: 4 }, steps: [card("One", 5, 1)] },
      Option { heading: Heading { title: "C", line: 7 }, steps: [] },
    ],
  }

  outer = Choice {
    heading: Heading { title: "Outer", line: 1 },
    options: [
      Option {
        heading: Heading { title: "A", line: 2 },
        steps: [:choice(inner), card("Two", 9, 2)],
      },
      Option { heading: Heading { title: "D", line: 11 }, steps: [] },
    ],
  }

  expect parse(file).steps == [:choice(outer), card("Three", 13, 0)]
}

test "a file from Windows is read" {
  expect parse("\u{feff}card: A\r\nminutes: 5\r\n").steps == [card("A", 1, 5)]
}

test "a lesson is read as it was meant, however it was typed" (seed: u64, period_length: Length?) {
  // One of them may have optional cards.
  written = drawn.draw(each(seed, seed +% 1), period_length)
  expect parse(written.file) == written.lesson
}

test "mistakes in a card" {
  expect mistakes("card: A") == [`1: this card has no "minutes:" line`]
  expect mistakes("card:\nminutes: 1") == [`1: "card:" needs a title after it`]
  expect mistakes("card: A\nminutes: 1\nminutes: 2")
    == ["3: the card on line 1 already has its minutes"]
  expect mistakes("card: A\nminutes: {each("", "-1", "+1", "2.5", "5 min")}")
    == ["2: minutes have to be a whole number, like 10"]
  expect mistakes("card: A\nminutes: {each("4294967296", "99999999999999999999999")}")
    == ["2: that's too many minutes"]
}

fn optional_flags(file: Str) -> List<Bool> {
  lesson.all_cards(parse(file).steps).map(each => each.is_optional)
}

test "a card may be optional, whatever the capitals, and the next one isn't" {
  yes = each("optional: yes", "Optional: YES", "OPTIONAL :yEs ")
  expect optional_flags("card: A\n{yes}\nminutes: 1\ncard: B\nminutes: 1") == [true, false]
  expect optional_flags("card: A\nminutes: 1\n{yes}\n".repeat(2)) == [true, true]
  expect parse("card: A\nminutes: 1\noptional: {each("no", "NO")}") == parse("card: A\nminutes: 1")
}

test "a card says yes or no to being optional, at most once" {
  wrong = `2: "optional:" has to be yes or no`
  value = each("", "maybe", "y", "true", "yes no", "yes # if there's time")
  expect mistakes("card: A\noptional: {value}\nminutes: 1") == [wrong]
  expect mistakes("card: A\noptional: {value}") == [`1: this card has no "minutes:" line`, wrong]

  repeated = `4: the card on line 1 already has an "optional:" line`
  second = "minutes: 1\noptional: {each("yes", "no")}"
  expect mistakes("card: A\noptional: {each("yes", "no")}\n{second}") == [repeated]
  expect mistakes("card: A\noptional: {value}\n{second}") == [wrong, repeated]
}

test "a card's title can't end in (optional), even if the card is" {
  title = each("(optional)", "A(OPTIONAL) ", "A (op\u{ad}tional)", "A (optional) \u{200b}")
  expect mistakes("card: {title}\nminutes: 1\n{each("", "optional: yes", "optional: no")}")
    == [`1: a card's title can't end in "(optional)"; remove that, and use "optional: yes"`]
}

test "(optional) may stand anywhere else" {
  file = """
    lesson: A (optional)
    choice: B (optional)
      option: C (optional)
        card: {each("The (optional) comma", "D optional", "D [optional]", "D (optional).")}
          minutes: 1
          teaches: E (optional)
          note: F (optional)
      option: (optional)
    end
    """
  expect optional_flags(file) == [false]
}

test "an option of yes or no is refused just if it's indented further than the card that it ends" {
  indents = ["", " ", "\t", "  ", " \t", "\t ", "\t\t"]
  title = each("yes", "YES", "no", "No", "yes please", "none")
  advice =
    "did you mean \"optional: {title}\"? If this is an option, don't indent it under the card"
  for outer in indents {
    for inner in indents {
      file =
        "choice: A\noption: B\n{outer}card: C\nminutes: 1\n\n# D\n{inner}Option :{title}\r\nend"
      is_slip = title.size <= 3 and inner != outer and inner.starts_with(outer)
      expect mistakes(file) == if is_slip { ["7: {advice}"] } else { [] }
    }
  }
}

test "an option of yes or no that ends no card may be indented in any way" {
  file = """
    card: A
    minutes: 1
    choice: B
      option: Yes
        option: No
    choice: C
      option: Yes
      option: No
    card: D
    minutes: 1
    end
      option: no
    end
    """
  expect mistakes(file) == []
}

test "a mistyped optional: is one mistake, even before the minutes or outside a choice" {
  expect mistakes("{each("", "\u{feff}")}card: A\n option: no\n minutes: 1")
    == [`2: did you mean "optional: no"? If this is an option, don't indent it under the card`]
  expect mistakes("card: A\n minutes: 1\n{each("", "\u{a0}")}option: no")
    == [`3: "option:" has to be inside a choice`]
}

test "a mistyped card's lines aren't reported as repeats" {
  details = "minutes: 1\noptional: yes\n"
  expect mistakes("card: A\n{details}card B\n{details}").map(each => each.cut(':').0.to_int())
    == [4]
}

test "mistakes in a choice" {
  expect mistakes("choice: A\noption: B\noption: C") == [`1: this choice has no "end"`]
  expect mistakes("choice: A\noption: B\nchoice: C")
    == [`1: this choice has no "end"`, `3: this choice has no "end"`]
  expect mistakes("choice: A\noption: B\nend")
    == ["1: a choice needs at least two options, though one may be empty"]
  expect mistakes("choice: A\ncard: B\nminutes: 1\noption: C\noption: D\nend")
    == [`2: expected "option:" first, in the choice on line 1`]
  expect mistakes("choice: A\noption: B\noption: C\nend: A")
    == [`4: "end" has to be alone on its line`]
  expect mistakes("option: A\nend")
    == [`1: "option:" has to be inside a choice`, "2: there's no choice to end"]
}

test "mistakes in the lesson as a whole" {
  expect mistakes(each("", "lesson: A\n# soon")) == ["1: the lesson has no cards"]
  expect mistakes("lesson: A\nlesson: B") == ["2: the lesson already has a title"]
  late = each("prior", "lesson", "period")
  expect mistakes("card: A\nminutes: 1\n{late}: B")
    == ["3: \"{late}:\" has to come before the first card or choice"]
}

test "a lesson may give its period, once, before its first card or choice" {
  quiz = "card: Quiz\nminutes: 10\n"
  expect parse("PERIOD : 45\nlesson: A\n{quiz}").period_length == Length { minutes: 45 }
  expect mistakes("period: 45\nperiod: 45\n{quiz}") == ["2: the lesson already has a period"]
  expect mistakes(
    "choice: A\n{each("period: 45\noption: B", "option: B\nperiod: 45")}\noption: C\nend"
  ).map(each => each.cut(' ').1 else "")
    == [`"period:" has to come before the first card or choice`]

  wrong = "1: the period has to be a whole number of minutes from 1 to 1440"
  expect mistakes("period: {each("", "0", "1441", "45 min", "45 # bell")}\n{quiz}") == [wrong]
  expect mistakes("period: 0\nperiod: 45\n{quiz}") == [wrong, "2: the lesson already has a period"]
}

test "a card's line after an option or an end doesn't go to the card before it" {
  keyword = each("minutes", "optional", "needs", "teaches", "note")
  start = "choice: A\noption: B\ncard: C\nminutes: 1\noption: D\n"
  message = "\"{keyword}:\" has to be under a \"card:\" line"
  expect mistakes("{start}{keyword}: 1\nend") == ["6: {message}"]
  expect mistakes("{start}card: E\nminutes: 1\nend\n{keyword}: 1") == ["9: {message}"]
}

test "each mistake is reported once, in order" {
  file = "choice: A\noption: B\ncard: C\nminuts: 1\ncard: D\nminutes: 1\ncard E\nminutes: 2"
  expect mistakes(file).map(each => each.cut(':').0.to_int()) == [1, 4, 7]
}

fn nested(depth: Int) -> Text {
  "choice: A\noption: B\noption: C\n".repeat(depth) + "end\n".repeat(depth)
}

test "nesting has a limit" {
  expect mistakes(nested(1000)) == []
  expect mistakes(nested(each(1001, 3000)))
    == ["3001: choices can't be nested more than 1,000 deep"]
}

fn written_headings(steps: [Step]) -> List<Int> {
  steps.flat_map(step => match step {
    :card(card) => [card.heading.line]
    :choice(choice) => [choice.heading.line]
      + choice.options.flat_map(option => [option.heading.line] + written_headings(option.steps))
  })
}

table Piece | text: Str {
  card      | "card: A\nminutes: 1"
  bare_card | "card: A"
  choice    | "choice: B\noption: C"
  bare      | "choice: B"
  option    | "option: D"
  last      | "option: D\nend"
  end       | "end"
  junk      | "?"
}

test "whatever the order of the lines, nothing is dropped without a mistake" (pieces: List<Piece>) {
  file = pieces.map(piece => piece.text).join("\n")
  lesson = parse(file) catch e {
    expect not e.all.is_empty()
    return
  }

  var expected = List<Int>()
  for index, line in file.lines() {
    if line != "end" and line != "minutes: 1" { expected.push(index + 1) }
  }

  expect written_headings(lesson.steps) == expected
}
