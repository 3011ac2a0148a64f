// Reads one line of a lesson file. How the lines fit together is the parser's job, and a list of
// concepts is concept_list's.
import unicode
import ./concept_list

pub type Keyword =
  | lesson
  | prior
  | period
  | card
  | minutes
  | optional
  | needs
  | teaches
  | note
  | choice
  | option
  | end

// A line such as `needs: mass, volume`.
pub data Entry { keyword: Keyword, value: Text }

pub type SyntaxError =
  | not_utf8
  | control_character(Char)
  | unknown_keyword(Text)
  | no_keyword
  | remark_in_list
  | keyword_in_list(Keyword)
  | comma_in_number
  | unclosed_bracket

// Where some text was typed: on a line of the file, or in an argument of the command.
pub type Origin = line | argument

pub fn SyntaxError.message(self, origin: Origin) -> Text {
  keywords = Keyword.all.map(keyword => keyword.name).join(", ")
  match self {
    :not_utf8 => match origin {
      :line => "this line isn't UTF-8; save the file with that encoding"
      :argument => "this isn't UTF-8; convert it to that encoding"
    }
    :control_character(c) => "remove the control character {code_of(c)}"
    :unknown_keyword(word) => "\"{word}\" isn't a keyword; use one of {keywords}"
    :no_keyword => "expected a keyword and a colon, as in \"card: Warm-up\""
    :remark_in_list => "a comment needs a line of its own; a list of concepts can't have one"
    :keyword_in_list(keyword) =>
      "\"{keyword.name}:\" needs a line of its own; a list of concepts can't have it"
    :comma_in_number =>
      "a comma between digits is unclear; write 1000 for 1,000, or put a space between two names"
    :unclosed_bracket => "a bracket isn't closed; close it before the end of this list of concepts"
  }
}

pub fn code_of(c: Char) -> Text { "U+{Int(c).hex(4).upper_ascii()}" }

// Makes lines that look the same compare equal: one space between words, and accents composed.
pub fn tidy_line(bytes: [u8]) -> Text {
  text = bytes.utf8() else fail SyntaxError.not_utf8
  for c in text.chars {
    if c != '\t' and c.is_unsafe_to_print() { fail SyntaxError.control_character(c) }
  }

  unicode.nfc(unicode.words(text).join(" "))
}

// What can be seen of a title on paper. A pasted one may hold soft hyphens, joiners and the like.
pub fn visible_title(title: Str) -> Text {
  var visible = ""
  for c in title.chars {
    if not unicode.is_default_ignorable(c) { visible.push_char(c) }
  }

  visible.trim()
}

const space_or_tab = ascii_set(" \t")

pub fn indent_of(line: [u8]) -> [u8] { line[..line.skip(0, space_or_tab)] }

// Returns none for a blank line or a comment.
pub fn read_entry(line: [u8]) -> Entry? {
  // No other line is skipped.
  claim if succeeds {
    (result is none) == (tidy_line(line).is_empty() or tidy_line(line).starts_with("#"))
  }

  text = tidy_line(line)
  if text.is_empty() or text.starts_with("#") { return none }
  if text.lower_ascii() == "end" { return Entry { keyword: :end, value: "" } }

  (before, some(after)) = text.cut(':') else fail SyntaxError.no_keyword
  word = before.trim()
  keyword = Keyword.from_name(word.lower_ascii()) else fail SyntaxError.unknown_keyword(word)
  value = after.trim()
  if keyword is :prior | :needs | :teaches {
    return Entry { keyword, value: concept_list.read_list(value) }
  }

  Entry { keyword, value }
}

pub fn read_yes_or_no(value: Str) -> Bool? {
  match value.lower_ascii() {
    "yes" => true
    "no" => false
    else => none
  }
}
