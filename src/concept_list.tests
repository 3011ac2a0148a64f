// Compares how a list of concepts is read with the model in lists.tests.
import ./lists { Piece, Reading }
import ./main { read_prior }
import ./parser

type Place = prior | needs | teaches | command_line

fn reading(list: Str, place: Place) -> Reading {
  if place is :command_line {
    return :names(read_prior([list]) catch e { return :refused(e.message().cut(';').0) })
  }

  card = "card: A\nminutes: 1"
  file = if place is :prior { "prior:{list}\n{card}" } else { "{card}\n{place.name}:{list}" }
  read = parser.parse(file) catch e { return :refused(e.all[0].message.cut(';').0) }
  [:card(only)] = read.steps else panic("the lesson has one card")
  :names(
    if place is :prior { read.prior } else if place is :needs { only.needs } else { only.teaches }
  )
}

fn expect_meaning(pieces: [Piece]) {
  list = pieces.map(piece => piece.pasted).join("")
  for place in Place.all { expect reading(list, place) == lists.meaning(pieces) }
}

test "a list means the same wherever it stands, and however it was pasted" (pieces: List<Piece>) {
  expect_meaning(pieces)
}

test "every list of three pieces means the same wherever it stands" {
  for a in Piece.all {
    for b in Piece.all {
      for c in Piece.all { expect_meaning([a, b, c]) }
    }
  }
}
