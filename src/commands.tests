import ./fixtures { at }
import ./refusal { Refusal }

test "commands, in any case and with any spacing" {
  expect parse(" \t") is none
  expect parse("  BUILD bed  A1 a1-b1") == :order(:build(:bedroom, [at("a1"), at("b1")]))
  expect parse("door c2") == :order(:door(at("c2"), none))
  expect parse("door c2 west") == :order(:door(at("c2"), :west))
  expect parse("snow c2") == :order(:snow([at("c2")], 30))
  expect parse("patch c2") == :order(:patch([at("c2")], 45))
  expect parse("patch c2 d2 70") == :order(:patch([at("c2"), at("d2")], 70))
  expect parse("vent middle open") == :order(:vent([at("c3"), at("d3"), at("e3")], :open))
  expect parse("lamps a1 dim") == :order(:lamps([at("a1")], :dim))
  expect parse("book 2 c2") == :order(:book(2, at("c2")))
  expect parse("book 2 3") == :order(:book_anywhere([2, 3]))
  expect parse("book all") == :order(:book_all)
  expect parse("cancel 2") == :order(:cancel([2]))
  expect parse("promise 13 2") == :order(:promise(13, 2))
  expect parse("release 13 1") == :order(:release(13, 1))
  expect parse("close a1") == :order(:close([at("a1")]))
  expect parse("quarry a1") == :order(:quarry([at("a1")]))
}

test "a command that's partly wrong is refused whole" {
  expect parse(
    each(
      "melt",
      "build",
      "build bed",
      "build igloo a1",
      "close",
      "close a1 z9",
      "door a1 up",
      "vent open",
      "vent a1",
      "patch 40",
      "book",
      "book c2",
      "book 1 x",
      "next 3",
      "agency 10",
      "promise 10",
      "promise 10 0",
      "promise 10 -1",
      "promise may 1",
      "promise 10 1 1",
      "release 10",
      "release 10 0",
      "book 99999999999999999999",
    )
  ) fails Refusal { .. }
}

test "a thickness has a range" {
  expect parse("patch a1 {each(-1, 0, 71)}") fails Refusal {
    reason: "A thickness is from 1 to 70 cm.",
  }
}
