// Words the reasons why a plan wasn't printed. Each starts with FILE:LINE, which editors can open.
import ./gaps { Gap }
import ./lesson { Heading }
import ./parser { Mistake }

pub fn mistake(file_name: Str, found: Mistake) -> Text {
  "{file_name}:{found.line}: {found.message}"
}

pub fn gap(file_name: Str, found: Gap) -> Text {
  card = found.need.card
  var rows: List<Text> = [
    "{file_name}:{card.line}: card \"{card.title}\" needs \"{found.need.concept}\" before it's taught",
  ]
  if found.picks.is_empty() {
    rows.push("  No choice comes before this card, so every path has this gap.")
  } else {
    rows.push("  These choices expose the gap:")
  }

  for index, pick in found.picks {
    rows.push("    {index + 1}. At {cite(pick.choice)}, pick {cite(pick.option)}.")
  }

  rows.join("\n")
}

fn cite(heading: Heading) -> Text { "\"{heading.title}\" (line {heading.line})" }

pub fn conclusion(count: Int, noun: Str) -> Text {
  "No plan was printed: the lesson has {count.with_noun(noun)}."
}
