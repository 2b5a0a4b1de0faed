const europe: Node = ["world", "europe"]
const france: Node = ["world", "europe", "france"]
const japan: Node = ["world", "japan"]
const print: Node = ["print"]
const books: Node = ["print", "books"]

fn block(place: Node, use: Node, first_day: Day, last_day: Day) -> Block {
  Block { places: [place], uses: [use], first_day, last_day }
}

const european_print = Scope { granted: block(europe, print, 10, 20) }
const french_books = Scope { granted: block(france, books, 0, 30) }

test "scopes meet at the deeper branches, on their first common day" {
  expect shared_right(european_print, french_books) == Right { place: france, use: books, day: 10 }
  expect shared_right(european_print, Scope { granted: block(japan, print, 10, 20) }) is none
}

test "a span includes both of its ends" {
  expect shared_right(european_print, Scope { granted: block(europe, print, 20, 25) })?.day == 20
  expect shared_right(european_print, Scope { granted: block(europe, print, 21, 25) }) is none
}

test "the exceptions of both scopes add up, in any order" {
  late = Scope { ..european_print, exceptions: [block([], [], 16, 19), block(france, [], 0, 12)] }
  expect shared_right(late, french_books)?.day == 13
  expect shared_right(late, Scope { ..french_books, exceptions: [block([], [], 13, 15)] })?.day
    == 20
  expect shared_right(late, Scope { ..french_books, exceptions: [block([], [], 13, 20)] }) is none
}

test "an exception can last until the end of the calendar" {
  last = time.Date { year: 9999, month: 12, day: 31 }.day_number()
  ended = Scope { granted: block(europe, print, 0, last), exceptions: [block([], [], 0, last)] }
  expect shared_right(ended, ended) is none
}

test "an exception takes out only the uses that it names, in the places that it names" {
  carved = Scope { ..european_print, exceptions: [block(france, books, 0, 30)] }
  expect shared_right(carved, french_books) is none
  expect shared_right(carved, Scope { granted: block(france, print, 0, 30) }) is not none
  expect shared_right(carved, Scope { granted: block(europe, books, 0, 30) }) is not none
}

test "a narrowing replaces the bounds that it gives, and keeps the earlier exceptions" {
  first = block(france, books, 0, 30)
  second = block([], [], 12, 12)
  carved = Scope { ..european_print, exceptions: [first] }
  expect carved.narrowed(Narrowing { places: [france], last_day: 15, exceptions: [second] })
    == Scope { granted: block(france, print, 10, 15), exceptions: [first, second] }
}

test "a narrowing can't move any bound outward" {
  wider = each(
    Narrowing { places: [france, japan] },
    Narrowing { uses: [["digital"]] },
    Narrowing { first_day: 9 },
    Narrowing { last_day: 21 },
  )
  expect european_print.narrowed(wider) is none
}

test "a scope is empty if its exceptions leave nothing" {
  expect Scope { ..french_books, exceptions: [block(europe, print, 0, 30)] }.is_empty()
  expect not Scope { ..french_books, exceptions: [block(europe, print, 0, 29)] }.is_empty()
}
