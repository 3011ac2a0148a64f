// Says what a list of concepts means, and which lists are unclear, for the claims in other modules.
// None of this is built.
import unicode
import ./syntax { Keyword }

part proofs/list_meaning

spec fn is_blank(name: [u8]) -> Bool {
  every c in utf8_chars(name) { is_blank_char(c) }
}

// The concepts, and then each of the names that isn't blank or already there.
pub spec fn with_names(concepts: [[u8]], names: [[u8]]) -> [[u8]] {
  last = names.last() else return concepts
  before = with_names(concepts, names[..names.size - 1])
  if is_blank(last) or before.has(last.trim()) { before } else { before + [last.trim()] }
}

// How many brackets are open at the end of the text.
pub spec fn open_brackets(text: [u8]) -> Int {
  claim 0 <= result <= text.size

  last = text.last() else return 0
  before = open_brackets(text[..text.size - 1])
  match last {
    '(' | '[' | '{' => before + 1
    ')' | ']' | '}' if before > 0 => before - 1
    else => before
  }
}

spec fn is_separator(list: [u8], at: Int) -> Bool {
  0 <= at < list.size and list[at] == ',' and open_brackets(list[..at]) == 0
}

// What stands between the list's separators, with its spaces.
pub spec fn names_in(list: [u8]) -> [[u8]] {
  claim result.size > 0

  last = list.last() else return [[]]
  before = names_in(list[..list.size - 1])
  if is_separator(list, list.size - 1) { return before + [[]] }
  before[..before.size - 1] + [before[before.size - 1] + [last]]
}

// Each `#` is joined to the text before it, as in "C#", or starts a number, as in "lab #2".
pub spec fn has_no_remark(list: [u8]) -> Bool {
  every at in 0..list.size {
    if list[at] == '#' {
      (at > 0 and list[at - 1] != ' ' and list[at - 1] != ',')
        or (at + 1 < list.size and '0' <= list[at + 1] <= '9')
    }
  }
}

// The text's last word is a keyword other than `end`, in any capitals.
pub spec fn ends_in_keyword(text: [u8]) -> Bool {
  any start in 0..=text.size {
    (start == 0 or text[start - 1] == ' ' or text[start - 1] == ',') and any keyword: Keyword {
      keyword is not :end and text[start..].equals_no_case_ascii(keyword.name)
    }
  }
}

// No other line has been run into the list, as in "buoyancy, needs: mass".
pub spec fn has_no_keyword(list: [u8]) -> Bool {
  every at in 0..list.size {
    not (list[at] == ':' and ends_in_keyword(list[..at].trim_end()))
  }
}

// A decimal digit of any script starts at this byte.
pub spec fn is_digit_at(text: [u8], at: Int) -> Bool {
  0 <= at < text.size
    and utf8_whole(text, at)
    and any c: Char { Int(c) == utf8_point(text, at) and unicode.is_digit(c) }
}

pub spec fn ends_in_digit(text: [u8]) -> Bool {
  any at in 0..text.size {
    is_digit_at(text, at) and at + utf8_width(text[at]) == text.size
  }
}

// Splitting the list into names cuts no number in two.
pub spec fn keeps_numbers_whole(list: [u8]) -> Bool {
  every at in 1..list.size - 1 {
    not (ends_in_digit(list[..at]) and is_separator(list, at) and is_digit_at(list[at + 1..], 0))
  }
}
