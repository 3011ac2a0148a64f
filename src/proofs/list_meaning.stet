// What follows from the way that a list of concepts is split into names.
part of list_meaning

spec fn is_whole_name(name: [u8]) -> Bool {
  open_brackets(name) == 0 and every at in 0..name.size { not is_separator(name, at) }
}

// Whatever stands beside a name in a list, it's never cut into pieces or joined to another.
pub proof fn names_stay_whole(list: [u8], name: [u8]) {
  require open_brackets(list) == 0, is_whole_name(name)
  claim names_in(name) == [name]
  claim names_in(list + "," + name) == names_in(list) + [name]
  claim open_brackets(list + "," + name) == 0

  after_separator(list, name)
}

proof fn after_separator(list: [u8], rest: [u8]) {
  require open_brackets(list) == 0
  claim open_brackets(list + "," + rest) == open_brackets(rest)
  claim names_in(list + "," + rest) == names_in(list) + names_in(rest)

  if rest.size > 0 { after_separator(list, rest[..rest.size - 1]) }
}

// A list that opens no bracket is split at each of its commas.
pub proof fn every_comma_separates(list: [u8]) {
  require every byte in list { byte is not '(' | '[' | '{' }
  claim open_brackets(list) == 0
  claim names_in(list) == list.parts(',')

  at = list.find(',') else return names_stay_whole([], list)
  (before, after) = (list[..at], list[at + 1..])
  every_comma_separates(before)
  every_comma_separates(after)
  after_separator(before, after)
}
