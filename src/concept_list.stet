// Reads a list of concepts, which is the value of `prior:`, `needs:` or `teaches:`, or a --prior.
import system
import unicode
import ./lesson { Concept }
import ./list_meaning {
  ends_in_digit, ends_in_keyword, has_no_keyword, has_no_remark, is_digit_at, keeps_numbers_whole,
  names_in, open_brackets, with_names,
}
import ./syntax { Keyword, SyntaxError, tidy_line }

// Returns the concepts in some arguments. Each is read as if it were the value of a `prior:` line.
pub fn read_arguments(arguments: [Text]) -> List<Concept> {
  var concepts = Set<Concept>()
  for argument in arguments {
    add_concepts(edit concepts, read_list(tidy_line(system.raw_name_bytes(argument))))
  }

  concepts.keys()
}

// Returns a tidied list of concepts in its plain form, unless it may not say what its writer meant.
pub fn read_list(typed: Str) -> Text {
  list = plain_list(typed)

  // A remark may hold anything, so it's reported ahead of what's in it.
  check_remarks(list)
  check_keywords(list)
  check_separators(list)
  list
}

// Undoes what a word processor does to text: curly quotes, soft hyphens and zero-width spaces.
fn plain_list(typed: Str) -> Text {
  if typed.is_ascii() { return typed }

  var plain = ""
  for c in typed.chars {
    match c {
      '\u{2018}' | '\u{2019}' => plain.push('\'')
      '\u{201c}' | '\u{201d}' => plain.push('"')
      '\u{ad}' | '\u{200b}' => {}
      else => plain.push_char(c)
    }
  }

  // What was dropped may have stood between two spaces, or between a letter and its accent.
  if plain == typed { plain } else { tidy_line(plain) }
}

fn starts_word(list: [u8], at: Int) -> Bool { at == 0 or list.get(at - 1) is some(' ' | ',') }

fn check_remarks(list: [u8]) {
  claim succeeds == has_no_remark(list)

  for at, byte in list {
    if byte != '#' { continue }
    if starts_word(list, at) and list.get(at + 1) is not some('0'..='9') {
      fail SyntaxError.remark_in_list
    }
  }
}

fn check_keywords(list: [u8]) {
  claim succeeds == has_no_keyword(list)

  for at, byte in list {
    if byte == ':' and last_keyword(list[..at].trim_end()) is some(keyword) {
      fail SyntaxError.keyword_in_list(keyword)
    }
  }
}

// `end` is written without a colon, so "front end: gears" is a name.
fn last_keyword(text: [u8]) -> Keyword? {
  claim (result is not none) == ends_in_keyword(text)

  for keyword in Keyword.all {
    start = text.size - keyword.name.size
    if keyword is :end or not starts_word(text, start) { continue }
    if text[start..].equals_no_case_ascii(keyword.name) { return keyword }
  }

  none
}

// Any closing bracket closes the innermost one, as in "[0, 1)". With none open, it's ordinary text.
fn open_after(byte: u8, open: Int) -> Int {
  match byte {
    '(' | '[' | '{' => open + 1
    ')' | ']' | '}' => max(open - 1, 0)
    else => open
  }
}

// Refuses a list if it's unclear where a name ends: at a comma between two digits, which may be
// part of a number, or after a bracket that isn't closed.
fn check_separators(list: Str) {
  claim succeeds == (keeps_numbers_whole(list) and open_brackets(list) == 0)

  var open = 0
  for at, byte in list.bytes {
    if byte == ',' and open == 0 and is_between_digits(list[..at], list[at + 1..]) {
      fail SyntaxError.comma_in_number
    }

    open = open_after(byte, open)
  }

  if open > 0 { fail SyntaxError.unclosed_bracket }
}

fn is_between_digits(before: Str, after: Str) -> Bool {
  claim result == (ends_in_digit(before) and is_digit_at(after, 0))

  var left = before, right = after
  (some(last), some(first)) = (left.next_back(), right.next_char()) else return false
  unicode.is_digit(last) and unicode.is_digit(first)
}

fn split_names(list: Str) -> List<Str> {
  claim result == names_in(list)

  var names = List<Str>(), start = 0, open = 0
  for at, byte in list.bytes {
    invariant 0 <= start <= at and open == open_brackets(list.bytes[..at])

    // The last name so far is still being read.
    invariant names + [list.bytes[start..at]] == names_in(list.bytes[..at])

    if byte == ',' and open == 0 {
      names.push(list[start..at])
      start = at + 1
    }

    open = open_after(byte, open)
  }

  names.push(list[start..])
  names
}

// Adds the concepts in an entry's value, which has commas between them, apart from any repeats.
pub fn add_concepts(edit concepts: Set<Concept>, value: Str) {
  // Otherwise "up to 1,000" and "up to 1,000,000" would become the same two concepts.
  proved require keeps_numbers_whole(value)

  // Otherwise the words of a remark would become concepts.
  proved require has_no_remark(value)

  // Otherwise what a card needs could become what it teaches.
  proved require has_no_keyword(value)

  // Otherwise the names after a stray bracket would be joined into one.
  proved require open_brackets(value) == 0
  claim concepts.keys() == with_names((old concepts).keys(), names_in(value))

  for at, name in split_names(value) {
    invariant concepts.keys() == with_names((old concepts).keys(), names_in(value)[..at])

    if not name.is_blank() { concepts.add(name.trim()) }
  }
}
