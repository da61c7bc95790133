import ./samples { monday }

fn starting(date: Str) -> Request { Request { days: 7, from: time.Date.parse(date) } }

test "a run starts tomorrow, unless it's asked to start later" {
  tomorrow_on = Span { first: monday + 1, last: monday + 7 }
  expect Request { days: 7, from: none }.span(monday) == tomorrow_on
  expect starting(each("2020-01-01", "2027-01-04", "2027-01-05")).span(monday) == tomorrow_on
  expect starting("2027-01-11").span(monday) == Span { first: monday + 7, last: monday + 13 }
}

test "dates past the year 9999 are refused" {
  expect starting("9999-12-25").span(monday).last == 2_932_896
  expect starting("9999-12-26").span(monday) fails :too_far
  expect Request { days: 1, from: none }.span(2_932_896) fails :too_far
  expect Request { days: Int.max_value(), from: none }.span(monday) fails :too_far
}

test "a pattern is seven words" {
  expect Request { pattern: "A, b,c,d,e,f,g", from: none }.rules(Settings {}).pattern.join("")
    == "abcdefg"
  pattern = each("", "a,b,c,d,e,f", "a,b,c,d,e,f,g,h", "a,b,c,,e,f,g", "á,b,c,,e,f,g")
  expect Request { pattern, from: none }.rules(Settings {}) fails :bad_pattern
  expect Request { pattern: "a,b,c,d d,e,f,g", from: none }.rules(Settings {}) fails :bad_letters
}
