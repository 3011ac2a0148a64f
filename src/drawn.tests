// Draws random lessons, and types each one out as a teacher might. It uses none of the parser's
// code, so a test can tell whether the program read what was written.
import random
import ./lesson { Card, Choice, Concept, Heading, Lesson, Option, Step }
import ./period { Length }

// A file, and the lesson that its author meant.
pub data Drawn { file: Text, lesson: Lesson }

// With so few concepts, cards often need what others teach.
const concepts: List<Concept> = [
  "mass",
  "Mass",
  "caf\u{e9}",
  "the law of conservation of energy",
  "a) C# (x, [0,1))",
]

// Titles and notes are made of these, which include what means something elsewhere in a file.
const words: List<Text> = ["Lab", "end", "card:", "#1", "a,b", "\"why?\"", "th\u{e9}", "密度"]

// The lines that go under a card, in any order.
type Detail = minutes | optional | needs | teaches | notes

// An even seed gives a lesson with no optional card, in which more of the needs are met.
fn details_for(seed: u64) -> List<Detail> {
  Detail.all.filter(detail => seed % 2 == 1 or detail is not :optional)
}

type Typist { rng: random.Rng, details: List<Detail>, file: Text = "", line: Int = 0 }

pub fn draw(seed: u64, period_length: Length? = none) -> Drawn {
  var typist = Typist { rng: random.new(seed / 2), details: details_for(seed) }
  typist.file.add(typist.one_of(["", "", "\u{feff}"]))
  var lesson = Lesson { period_length, steps: [] }
  if typist.rng.below(2) == 0 { lesson.title = typist.heading("lesson").title }
  if period_length is some(length) { typist.type_entry("period", "{length.minutes}") }
  lesson.prior = typist.concept_list("prior", one_in: 3)
  lesson.steps = typist.steps(1 + typist.rng.below(4), depth: 2 + Int(seed / 2 % 2))

  // The last line needn't be ended.
  file = if typist.rng.below(2) == 0 { typist.file[..] } else { typist.file.trim_end() }
  Drawn { file, lesson }
}

// For a test that walks every path, whatever its seed. A few seeds give far too many to walk.
pub fn draw_walkable(seed: u64, period_length: Length? = none) -> Drawn {
  written = draw(seed, period_length)
  if path_count(written.lesson.steps) <= 5000 { return written }
  draw_walkable(seed +% 2, period_length)  // This seed has the same details.
}

// The lessons of the first 800 seeds. Only optional cards give these too many paths to walk.
pub fn fixed_lessons() -> List<Lesson> {
  List.filled_by(800, index => {
    seed = u64(index)
    if details_for(seed).has(:optional) { draw_walkable(seed).lesson } else { draw(seed).lesson }
  })
}

fn path_count(steps: [Step]) -> Int {
  var count = 1
  for step in steps {
    count *= match step {
      :card(card) => if card.is_optional { 2 } else { 1 }
      :choice(choice) => choice.options.sum(option => path_count(option.steps))
    }
  }

  count
}

fn Typist.steps(edit self, count: Int, depth: Int) -> List<Step> {
  var steps = List<Step>()
  for _ in 0..count {
    is_choice = depth > 0 and @rng.below(2) == 0
    steps.push(if is_choice { :choice(@choice(depth)) } else { :card(@card()) })
  }

  steps
}

fn Typist.choice(edit self, depth: Int) -> Choice {
  heading = @heading("choice")
  var options = List<Option>()
  for _ in 0..if @rng.below(8) == 0 { @rng.between(4, 5) } else { @rng.between(2, 3) } {
    options.push(Option { heading: @heading("option"), steps: @steps(@rng.below(3), depth - 1) })
  }

  @type_line(@one_of(["end", "END", "end:"]))
  Choice { heading, options }
}

fn Typist.card(edit self) -> Card {
  var card = Card { heading: @heading("card"), minutes: 0 }
  for detail in @rng.sample(@details, @details.size) {
    match detail {
      :minutes => {
        card.minutes = if @rng.below(30) == 0 { 4_294_967_295 } else { u32(@rng.below(20)) }
        @type_entry("minutes", "{card.minutes}")
      }
      :optional => if @rng.below(2) == 0 {
        card.is_optional = @rng.below(4) > 0
        @type_entry(
          "optional",
          @one_of(if card.is_optional { ["yes", "YES"] } else { ["no", "No"] }),
        )
      }
      :needs => card.needs = @concept_list("needs", one_in: 7)
      :teaches => card.teaches = @concept_list("teaches", one_in: 2)
      :notes => for _ in 0..@rng.below(4) { card.notes.push(@heading("note").title) }
    }
  }

  card
}

// Most titles are so short that they're often the same, and some are too long for one row.
fn Typist.heading(edit self, keyword: Str) -> Heading {
  size = if @rng.below(6) == 0 { 1 + @rng.below(30) } else { 1 }
  title = List.filled_by(size, _ => @one_of(words)).join(" ")
  @type_entry(keyword, title)
  Heading { title, line: @line }
}

// A list may take several lines, and have blank or repeated names.
fn Typist.concept_list(edit self, keyword: Str, one_in: Int) -> List<Concept> {
  chosen = @rng.sample(concepts, concepts.size).filter(_ => @rng.below(one_in) == 0)
  var names = List<Text>()
  for concept in chosen {
    names.push(concept)
    if @rng.below(5) == 0 { names.push(@one_of(["", chosen[0]])) }
    if @rng.below(3) == 0 {
      @type_entry(keyword, replace(edit names, []).join(@one_of([",", ", ", " , "])))
    }
  }

  if not names.is_empty() or @rng.below(8) == 0 { @type_entry(keyword, names.join(", ")) }
  chosen
}

fn Typist.type_entry(edit self, keyword: Str, value: Str) {
  word = if @rng.below(5) == 0 { keyword.upper_ascii() } else { "{keyword}" }
  spelled = value
    .replace(" ", @one_of([" ", " ", "  ", "\t", "\u{a0}"]))
    .replace("\u{e9}", @one_of(["\u{e9}", "e\u{301}"]))
  @type_line("{word}{@one_of([": ", ": ", ":", " : "])}{spelled}")
}

fn Typist.type_line(edit self, text: Str) {
  while @rng.below(6) == 0 { @add_line(@one_of(["", "# needs: nothing", "#end"])) }
  @add_line(text)
}

fn Typist.add_line(edit self, text: Str) {
  @file.add("{@one_of(["", "  ", "      ", "\t"])}{text}{@one_of(["\n", "\n", " \n", "\r\n"])}")
  @line += 1
}

fn Typist.one_of(edit self, texts: [Text]) -> Text { texts[@rng.below(texts.size)] }
