import ./model
import ./report
import ./samples { Case, monday }

// A mix of commands seldom has a swap that the spacing decides, so this tries each entry on each
// day.
test "each swap does what the slow model does, and brings no near boards together" (case: Case) {
  (was, today) = (case.calendar(), monday - 1)
  given = SpacingOptions { near_cells: case.near_cells, gap_days: case.gap_days }
  for one in was.entries.keys() {
    for another in today..=monday + 16 {
      var state = model.State { entries: was.entries, withdrawn: was.withdrawn }
      amendment = Amendment.swap(one, another, given)
      expected = state.swap(one, another, case.rules().spacing, today) catch e { e.message }
      amended = amendment.apply(was, today) catch refused {
        expect refused.message() == expected
        continue
      }

      now = amended.after
      expect report.effects(amended.effects) == expected
      expect now.entries == state.entries and now.withdrawn == was.withdrawn
      expect crowded_pairs(now, case) <= crowded_pairs(was, case)
    }
  }
}

fn crowded_pairs(calendar: Calendar, case: Case) -> Int {
  calendar.entries.keys().sum(number => {
    calendar.entries.count((other_number, other) => {
      0 < other_number - number < case.gap_days
        and model.distance(calendar.entries[number].board, other.board) is some(cells)
        and cells <= case.near_cells
    })
  })
}
