import unicode
import ./parser
import ./printed

fn plan_for(file: Str) -> Text {
  :sound(sound) = gaps.check(parser.parse(file)) else panic("the test's lesson has a gap")
  render(sound, sound.lesson.period_length.map(length => Period { length }))
}

test "a plan shows the running times, the cards and the choices" {
  file = """
    lesson: Density
    prior: mass, volume
    card: Ratios
      minutes: 10
      needs: mass, volume
      teaches: density
      note: Use the big scale.
    choice: Explore
      option: Lab
        choice: Tidy up?
          option: Yes
            card: Wipe the benches
              minutes: 5
          option: No
        end
      option: Watch a demonstration at the front of the room instead of a lab
        card: Soda cans
          minutes: 8
    end
    """
  expect plan_for(file) == """
    Density
    ========================================================================
    Shortest running time: 10 min
    Longest running time:  18 min
    Prior knowledge:       mass, volume

    [ ] Ratios ...................................................... 10 min
        Needs:   mass, volume
        Teaches: density
        Note:    Use the big scale.

    CHOICE 1: Explore (pick one) ................................... 0-8 min
    |
    +-( ) Option 1A: Lab ........................................... 0-5 min
    |
    |   CHOICE 2: Tidy up? (pick one) .............................. 0-5 min
    |   |
    |   +-( ) Option 2A: Yes ......................................... 5 min
    |   |
    |   |   [ ] Wipe the benches ..................................... 5 min
    |   |
    |   +-( ) Option 2B: No .......................................... 0 min
    |   |
    |   END OF CHOICE 2
    |
    +-( ) Option 1B: Watch a demonstration at the front of the room instead
    |                of a lab ........................................ 8 min
    |
    |   [ ] Soda cans ................................................ 8 min
    |
    END OF CHOICE 1

    """
}

test "a plan shows a choice's later options, and all that a card needs, teaches and notes" {
  file = """
    prior: mass, volume, units
    choice: Explore
      option: Skip
      option: Read
      option: Lab
        card: Blocks
          minutes: 15
          needs: mass, volume, units
          teaches: density, displacement, error
          note: Use the big scale.
          note: Mop up.
          note: Mop up.
      option: Film
        card: Ships
          minutes: 4
        card: Questions
          minutes: 2
    end
    """
  expect plan_for(file) == """
    Lesson plan
    ========================================================================
    Shortest running time: 0 min
    Longest running time:  15 min
    Prior knowledge:       mass, volume, units

    CHOICE 1: Explore (pick one) .................................. 0-15 min
    |
    +-( ) Option 1A: Skip ............................................ 0 min
    |
    +-( ) Option 1B: Read ............................................ 0 min
    |
    +-( ) Option 1C: Lab ............................................ 15 min
    |
    |   [ ] Blocks .................................................. 15 min
    |       Needs:   mass, volume, units
    |       Teaches: density, displacement, error
    |       Note:    Use the big scale.
    |       Note:    Mop up.
    |       Note:    Mop up.
    |
    +-( ) Option 1D: Film ............................................ 6 min
    |
    |   [ ] Ships .................................................... 4 min
    |
    |   [ ] Questions ................................................ 2 min
    |
    END OF CHOICE 1

    """
}

test "the period comes under the longest running time" {
  expect plan_for("period: 40\ncard: Quiz\nminutes: 10")
    .contains("Longest running time:  10 min\nClass period:          40 min\nPrior knowledge:")
}

test "a row about the period wraps as a note does" {
  deep = "choice: A\noption: B\noption: C\n".repeat(9) + "card: D\nminutes: 4294967295\n"
  margin = "|   ".repeat(8)
  expect plan_for("period: 5\n{deep}" + "end\n".repeat(9))
    .contains("\n{margin}|     Too long: 4294967290 min over at\n{margin}|               best\n")
}

test "(optional) wraps with its title" {
  title = "word ".repeat(12) + "last"
  expect plan_for("card: {title}\nminutes: 4\noptional: yes")
    .ends_with("\n[ ] {title}\n    (optional) {".".repeat(51)} 4 min\n")
}

test "options are lettered like a spreadsheet's columns" {
  expect [0, 25, 26, 27, 701, 702].map(n => letters(n)) == ["A", "Z", "AA", "AB", "ZZ", "AAA"]
}

test "deep choices and long text stay on the page, and in order" {
  long = "word ".repeat(30) + "密".repeat(50)
  var file = "lesson: {long}\nprior: {long}\n"
  for level in 0..30 {
    file.add("choice: <{3 * level}> {long}\noption: <{3 * level + 1}> {long}\n")
    file.add("card: <{3 * level + 2}> {long}\nminutes: 4294967295\nneeds: {long}\nnote: {long}\n")
  }

  for level in 0..30 { file.add("option: <{90 + level}>\nend\n") }
  plan = plan_for(file)
  expect plan.lines().all(row => unicode.display_width(row) <= 72)
  expect plan.split('<').filter_map(part => part.cut('>').0.to_int()) == List.filled_by(120, n => n)
}

test "the first page holds 26 short cards, and the next has the title and its number" {
  var file = "lesson: Stations\n"
  var expected = """
    Stations
    ========================================================================
    Shortest running time: 54 min
    Longest running time:  54 min
    Prior knowledge:       none

    """
  for n in 1..=27 {
    file.add("card: Station {n}\n  minutes: 2\n")
    if n == 27 { expected.add("\u{c}{"Stations".pad_end(61)}Page 2 of 2\n") }
    expected.add("\n" + "[ ] Station {n} ".pad_end(66, '.') + " 2 min\n")
  }

  expect plan_for(file) == expected
}

test "later pages are numbered, and no break parts a card's rows or a heading from its card" {
  // Each extra note moves the page breaks by a row.
  start = "lesson: Long\ncard: Start\nminutes: 1\n" + "note: .\n".repeat(each(0..12))
  choice = "choice: A\noption: B\ncard: C\nminutes: 1\nteaches: d\noption: E\nend\n"
  pages = plan_for(start + choice.repeat(12)).split('\u{c}').list()
  expect pages.size == 3
  for index, page in pages {
    rows = page.lines()
    expect rows.size <= 58
    expect rows[rows.size - 1].contains("Teaches: d") or rows[rows.size - 1].starts_with("END OF")
    if index > 0 {
      expect rows[0] == "Long".pad_end(61) + "Page {index + 1} of 3"
    }
  }
}

// A lesson whose first card has this many notes, each of which moves what follows down by a row.
fn start_with_notes(count: Int) -> Text {
  "period: 45\ncard: Start\nminutes: 1\n" + "note: .\n".repeat(count)
}

test "a card that's taller than a page isn't parted from its time" {
  title = "First {"word ".repeat(each(0, 20))}last"
  tall = "card: {title}\nminutes: 1\n" + "note: .\n".repeat(60)
  pages = plan_for(start_with_notes(each(40..52)) + tall).split('\u{c}').list()
  expect pages.all(page => page.lines().size <= 58)
  expect pages.any(page => page.contains("[ ] First") and page.contains("End by:  minute 45"))
}

test "an optional card that's taller than a page isn't parted from its Too long: row" {
  tall = "card: Extra\nminutes: 45\noptional: yes\n" + "note: .\n".repeat(60)
  expect plan_for(start_with_notes(each(40..52)) + tall)
    .contains(". 45 min\n    Too long: 1 min over at best\n")
}

test "a title that's taller than a page isn't parted from its time" {
  tall = "card: {"word ".repeat(13 * 60)}last\nminutes: 1"
  plan = plan_for(start_with_notes(each(38..50)) + tall)
  expect plan.contains(". 1 min\n    End by:  minute 45\n")
}

test "an option isn't parted from its time, in a run of headings that's taller than a page" {
  slow = "card: C\nminutes: {each(1, 4_294_967_295)}\n"
  nested = "choice: A\noption: B\n".repeat(30) + slow + "option: D\nend\n".repeat(30)
  for page in plan_for(start_with_notes(each(0..6)) + nested).split('\u{c}') {
    expect page.lines().size <= 58
    expect page.count("Option") == page.count("Pick by:") + page.count("Too long:")
    expect page.count("Too long:") == page.count("best")
  }
}

test "nothing is lost from long lists, or from a card that's taller than a page" {
  names = List.filled_by(300, n => "idea {n}").join(", ")
  card =
    "card: {names}\nminutes: 1\nneeds: {names}\nteaches: {names}\n" + "note: {names}\n".repeat(9)
  file = "lesson: {names}\nprior: {names}\nchoice: {names}\noption: {names}\n{card}option: B\nend"
  plan = plan_for(file)
  expect printed.read_plan(plan) == printed.expected_plan(parser.parse(file))
  expect plan.split('\u{c}').any(page => page.lines().size == 58)
}

test "a page may break after an empty option, so that the next one's card stays whole" {
  file = "choice: A\n" + "option: B\n".repeat(each(20..30)) + "option: C\ncard: D\nminutes: 1\n"
  pages = plan_for(file + "note: E\n".repeat(9) + "end").split('\u{c}').list()
  expect pages.any(page => page.contains("[ ] D") and page.count("Note:") == 9)
}

test "the plan stops indenting after 8 levels" {
  file = "choice: A\noption: B\noption: C\n".repeat(11) + "end\n".repeat(11)
  choices = printed.read_plan(plan_for(file)).filter(item => item.text.starts_with("CHOICE"))
  expect choices.map(item => item.depth) == [0, 1, 2, 3, 4, 5, 6, 7, 8, 8, 8]
}
