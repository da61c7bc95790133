import ./samples { monday }

// What a command line with no options asks for.
pub const plain = Request { from: none, spacing: SpacingOptions {} }

fn starting(date: Str) -> Request { Request { ..plain, days: 7, from: time.Date.parse(date) } }

test "a run starts tomorrow, unless it's asked to start later" {
  tomorrow_on = Span { first: monday + 1, last: monday + 7 }
  expect Request { ..plain, days: 7 }.span(monday) == tomorrow_on
  expect starting(each("2020-01-01", "2027-01-04", "2027-01-05")).span(monday) == tomorrow_on
  expect starting("2027-01-11").span(monday) == Span { first: monday + 7, last: monday + 13 }
}

test "dates past the year 9999 are refused" {
  expect starting("9999-12-25").span(monday).last == 2_932_896
  expect starting("9999-12-26").span(monday) fails :too_far
  expect Request { ..plain, days: 1 }.span(2_932_896) fails :too_far
  expect Request { ..plain, days: Int.max_value() }.span(monday) fails :too_far
}

test "a pattern is seven words" {
  expect Request { ..plain, pattern: "A, b,c,d,e,f,g" }.rules(Settings {}).pattern.join("")
    == "abcdefg"
  pattern = each("", "a,b,c,d,e,f", "a,b,c,d,e,f,g,h", "a,b,c,,e,f,g", "á,b,c,,e,f,g")
  expect Request { ..plain, pattern }.rules(Settings {}) fails :bad_pattern
  expect Request { ..plain, pattern: "a,b,c,d d,e,f,g" }.rules(Settings {}) fails :bad_letters
}
