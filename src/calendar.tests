import ./samples { board, puzzle }

const spacing = Spacing { near_cells: 1, gap_days: 90 }

fn calendar_with_day(day: Day) -> Calendar {
  var calendar = Calendar.new()
  calendar.add(day, puzzle("first.txt", "easy", "aabb/ccaa/bbcc"))
  calendar
}

test "a published board is found in any disguise" {
  calendar = calendar_with_day(1000)
  expect calendar.day_of(board("yzx/yzx/zxy/zxy")) == 1000
  expect calendar.day_of(board("babb/ccaa/bbcc")) is none
}

test "a near board is kept the whole gap away, before and after" {
  calendar = calendar_with_day(1000)
  near = board("babb/ccaa/bbcc")
  expect calendar.near_day(each(911, 999, 1001, 1089), near, spacing) == 1000
  expect calendar.near_day(each(910, 1090), near, spacing) is none
  expect calendar.near_day(1001, board("babb/ccaa/bbca"), spacing) is none
}

test "the gap may reach past the last date" {
  calendar = calendar_with_day(2_932_896)
  expect calendar.near_day(2_932_895, board("babb/ccaa/bbcc"), spacing) == 2_932_896
}

test "a withdrawn board is known in any disguise, but has no day and holds no board back" {
  var calendar = Calendar.new()
  calendar.add_withdrawn(Entry { day: 1000, puzzle: puzzle("first.txt", "easy", "aabb/ccaa/bbcc") })
  (disguised, near) = (board("yzx/yzx/zxy/zxy"), board("babb/ccaa/bbcc"))
  expect calendar.has_withdrawn(disguised) and not calendar.has_withdrawn(near)
  expect calendar.day_of(disguised) is none
  expect calendar.near_day(1001, near, spacing) is none
}

test "a board that leaves one day is still found on its other" {
  var calendar = calendar_with_day(1000)
  calendar.add(1001, puzzle("second.txt", "easy", "yzx/yzx/zxy/zxy"))
  (gone, kept) = each((1000, 1001), (1001, 1000))
  expect calendar.without(Set.of([Day(gone)])).day_of(board("aabb/ccaa/bbcc")) == kept
  expect calendar.without(Set.of(calendar.entries.keys())).day_of(board("aabb/ccaa/bbcc")) is none
}
