// Pieces of a lesson's text, which tests join into a file.

pub fn card(minutes: Int) -> Text { "card: A\nminutes: {minutes}\n" }
pub fn teaching(concepts: Str) -> Text { "card: Teach\nminutes: 1\nteaches: {concepts}\n" }
pub fn needing(concepts: Str) -> Text { "card: Use\nminutes: 1\nneeds: {concepts}\n" }
pub fn optional(card_text: Str) -> Text { "{card_text}optional: yes\n" }

pub fn either(first: Str, first_steps: Str, second: Str, second_steps: Str) -> Text {
  "choice: Choice\noption: {first}\n{first_steps}option: {second}\n{second_steps}end\n"
}
