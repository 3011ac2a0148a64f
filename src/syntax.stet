// Reads one line of a lesson file. How the lines fit together is the parser's job.
import unicode
import ./lesson { Concept }

part proofs/syntax

pub type Keyword =
  | lesson
  | prior
  | period
  | card
  | minutes
  | optional
  | needs
  | teaches
  | note
  | choice
  | option
  | end

// A line such as `needs: mass, volume`.
pub data Entry { keyword: Keyword, value: Text }

pub type LineError =
  | not_utf8
  | control_character(Char)
  | unknown_keyword(Text)
  | no_keyword
  | remark_in_list
  | keyword_in_list(Keyword)
  | comma_in_number
  | unclosed_bracket

pub fn LineError.message(self) -> Text {
  keywords = Keyword.all.map(keyword => keyword.name).join(", ")
  match self {
    :not_utf8 => "this line isn't UTF-8; save the file with that encoding"
    :control_character(c) => "remove the control character {code_of(c)}"
    :unknown_keyword(word) => "\"{word}\" isn't a keyword; use one of {keywords}"
    :no_keyword => "expected a keyword and a colon, as in \"card: Warm-up\""
    :remark_in_list => "a comment needs a line of its own; a list of concepts can't have one"
    :keyword_in_list(keyword) =>
      "\"{keyword.name}:\" needs a line of its own; a list of concepts can't have it"
    :comma_in_number =>
      "a comma between digits is unclear; write 1000 for 1,000, or put a space between two names"
    :unclosed_bracket => "a bracket isn't closed; close it before the end of this list of concepts"
  }
}

pub fn code_of(c: Char) -> Text { "U+{Int(c).hex(4).upper_ascii()}" }

// Makes text that looks the same compare equal: one space between words, and accents composed.
pub fn tidy(bytes: [u8]) -> Text {
  text = bytes.utf8() else fail LineError.not_utf8
  for c in text.chars {
    if c != '\t' and c.is_unsafe_to_print() { fail LineError.control_character(c) }
  }

  unicode.nfc(unicode.words(text).join(" "))
}

// What can be seen of a title on paper. A pasted one may hold soft hyphens, joiners and the like.
pub fn visible_text(title: Str) -> Text {
  var visible = ""
  for c in title.chars {
    if not unicode.is_default_ignorable(c) { visible.push_char(c) }
  }

  visible.trim()
}

const space_or_tab = ascii_set(" \t")

pub fn indent_of(line: [u8]) -> [u8] { line[..line.skip(0, space_or_tab)] }

// Returns none for a blank line or a comment.
pub fn read_entry(line: [u8]) -> Entry? {
  // No other line is skipped.
  claim if succeeds {
    (result is none) == (tidy(line).is_empty() or tidy(line).starts_with("#"))
  }

  text = tidy(line)
  if text.is_empty() or text.starts_with("#") { return none }
  if text.lower_ascii() == "end" { return Entry { keyword: :end, value: "" } }

  (before, some(after)) = text.cut(':') else fail LineError.no_keyword
  word = before.trim()
  keyword = Keyword.from_name(word.lower_ascii()) else fail LineError.unknown_keyword(word)
  value = after.trim()
  if keyword is :prior | :needs | :teaches { return Entry { keyword, value: read_list(value) } }
  Entry { keyword, value }
}

// Returns a tidied list of concepts in its plain form, unless it may not say what its writer meant.
pub fn read_list(typed: Str) -> Text {
  list = plain_form(typed)

  // A remark may hold anything, so it's reported ahead of what's in it.
  check_remarks(list)
  check_keywords(list)
  check_separators(list)
  list
}

// Undoes what a word processor does to text: curly quotes, soft hyphens and zero-width spaces.
fn plain_form(typed: Str) -> Text {
  if typed.is_ascii() { return typed }

  var plain = ""
  for c in typed.chars {
    match c {
      '\u{2018}' | '\u{2019}' => plain.push('\'')
      '\u{201c}' | '\u{201d}' => plain.push('"')
      '\u{ad}' | '\u{200b}' => {}
      else => plain.push_char(c)
    }
  }

  // What was dropped may have stood between two spaces, or between a letter and its accent.
  if plain == typed { plain } else { tidy(plain) }
}

spec fn is_blank(name: [u8]) -> Bool {
  every c in utf8_chars(name) { is_blank_char(c) }
}

// The concepts, and then each of the names that isn't blank or already there.
pub spec fn with_names(concepts: [[u8]], names: [[u8]]) -> [[u8]] {
  last = names.last() else return concepts
  before = with_names(concepts, names[..names.size - 1])
  if is_blank(last) or before.has(last.trim()) { before } else { before + [last.trim()] }
}

// How many brackets are open at the end of the text.
spec fn open_brackets(text: [u8]) -> Int {
  claim 0 <= result <= text.size

  last = text.last() else return 0
  before = open_brackets(text[..text.size - 1])
  match last {
    '(' | '[' | '{' => before + 1
    ')' | ']' | '}' if before > 0 => before - 1
    else => before
  }
}

spec fn is_separator(list: [u8], at: Int) -> Bool {
  0 <= at < list.size and list[at] == ',' and open_brackets(list[..at]) == 0
}

// What stands between the list's separators, with its spaces.
pub spec fn names_in(list: [u8]) -> [[u8]] {
  claim result.size > 0

  last = list.last() else return [[]]
  before = names_in(list[..list.size - 1])
  if is_separator(list, list.size - 1) { return before + [[]] }
  before[..before.size - 1] + [before[before.size - 1] + [last]]
}

// Each `#` is joined to the text before it, as in "C#", or starts a number, as in "lab #2".
spec fn has_no_remark(list: [u8]) -> Bool {
  every at in 0..list.size {
    if list[at] == '#' {
      (at > 0 and list[at - 1] != ' ' and list[at - 1] != ',')
        or (at + 1 < list.size and '0' <= list[at + 1] <= '9')
    }
  }
}

// The text's last word is a keyword other than `end`, in any capitals.
spec fn ends_in_keyword(text: [u8]) -> Bool {
  any start in 0..=text.size {
    (start == 0 or text[start - 1] == ' ' or text[start - 1] == ',') and any keyword: Keyword {
      keyword is not :end and text[start..].equals_no_case_ascii(keyword.name)
    }
  }
}

// No other line has been run into the list, as in "buoyancy, needs: mass".
spec fn has_no_keyword(list: [u8]) -> Bool {
  every at in 0..list.size {
    not (list[at] == ':' and ends_in_keyword(list[..at].trim_end()))
  }
}

// A decimal digit of any script starts at this byte.
spec fn is_digit_at(text: [u8], at: Int) -> Bool {
  0 <= at < text.size
    and utf8_whole(text, at)
    and any c: Char { Int(c) == utf8_point(text, at) and unicode.is_digit(c) }
}

spec fn ends_in_digit(text: [u8]) -> Bool {
  any at in 0..text.size {
    is_digit_at(text, at) and at + utf8_width(text[at]) == text.size
  }
}

// Splitting the list into names cuts no number in two.
spec fn keeps_numbers_whole(list: [u8]) -> Bool {
  every at in 1..list.size - 1 {
    not (ends_in_digit(list[..at]) and is_separator(list, at) and is_digit_at(list[at + 1..], 0))
  }
}

fn starts_word(list: [u8], at: Int) -> Bool { at == 0 or list.get(at - 1) is some(' ' | ',') }

fn check_remarks(list: [u8]) {
  claim succeeds == has_no_remark(list)

  for at, byte in list {
    if byte != '#' { continue }
    if starts_word(list, at) and list.get(at + 1) is not some('0'..='9') {
      fail LineError.remark_in_list
    }
  }
}

fn check_keywords(list: [u8]) {
  claim succeeds == has_no_keyword(list)

  for at, byte in list {
    if byte == ':' and last_keyword(list[..at].trim_end()) is some(keyword) {
      fail LineError.keyword_in_list(keyword)
    }
  }
}

// `end` is written without a colon, so "front end: gears" is a name.
fn last_keyword(text: [u8]) -> Keyword? {
  claim (result is not none) == ends_in_keyword(text)

  for keyword in Keyword.all {
    start = text.size - keyword.name.size
    if keyword is :end or not starts_word(text, start) { continue }
    if text[start..].equals_no_case_ascii(keyword.name) { return keyword }
  }

  none
}

// Any closing bracket closes the innermost one, as in "[0, 1)". With none open, it's ordinary text.
fn open_after(byte: u8, open: Int) -> Int {
  match byte {
    '(' | '[' | '{' => open + 1
    ')' | ']' | '}' => max(open - 1, 0)
    else => open
  }
}

// Refuses a list if it's unclear where a name ends: at a comma between two digits, which may be
// part of a number, or after a bracket that isn't closed.
fn check_separators(list: Str) {
  claim succeeds == (keeps_numbers_whole(list) and open_brackets(list) == 0)

  var open = 0
  for at, byte in list.bytes {
    if byte == ',' and open == 0 and is_between_digits(list[..at], list[at + 1..]) {
      fail LineError.comma_in_number
    }

    open = open_after(byte, open)
  }

  if open > 0 { fail LineError.unclosed_bracket }
}

fn is_between_digits(before: Str, after: Str) -> Bool {
  claim result == (ends_in_digit(before) and is_digit_at(after, 0))

  var left = before, right = after
  (some(last), some(first)) = (left.next_back(), right.next_char()) else return false
  unicode.is_digit(last) and unicode.is_digit(first)
}

fn split_names(list: Str) -> List<Str> {
  claim result == names_in(list)

  var names = List<Str>(), start = 0, open = 0
  for at, byte in list.bytes {
    invariant 0 <= start <= at and open == open_brackets(list.bytes[..at])

    // The last name so far is still being read.
    invariant names + [list.bytes[start..at]] == names_in(list.bytes[..at])

    if byte == ',' and open == 0 {
      names.push(list[start..at])
      start = at + 1
    }

    open = open_after(byte, open)
  }

  names.push(list[start..])
  names
}

// Adds the concepts in an entry's value, which has commas between them, apart from any repeats.
pub fn add_concepts(edit concepts: Set<Concept>, value: Str) {
  // Otherwise "up to 1,000" and "up to 1,000,000" would become the same two concepts.
  proved require keeps_numbers_whole(value)

  // Otherwise the words of a remark would become concepts.
  proved require has_no_remark(value)

  // Otherwise what a card needs could become what it teaches.
  proved require has_no_keyword(value)

  // Otherwise the names after a stray bracket would be joined into one.
  proved require open_brackets(value) == 0
  claim concepts.keys() == with_names((old concepts).keys(), names_in(value))

  for at, name in split_names(value) {
    invariant concepts.keys() == with_names((old concepts).keys(), names_in(value)[..at])

    if not name.is_blank() { concepts.add(name.trim()) }
  }
}
