// Says when each difficulty will run out, by filling a copy of the calendar until it does. Dividing
// the stock by the weekly demand would miss the dates that the spacing rule leaves empty.
import ./calendar { Calendar, Day }
import ./planner { Planner, Rules }
import ./puzzle { Puzzle }
import ./standard_form { standard_form }

// The first day that can't be filled, and how many unused boards the spacing rule keeps from it.
pub data Shortage { day: Day, held_back: Size }

// `shortage` is none if the puzzles last to the end of the year 9999.
pub data Supply { difficulty: Text, unused: Size, shortage: Shortage? }

// Files that repeat each other count once.
fn count_unused(calendar: Calendar, pool: [Puzzle], difficulty: Str) -> Size {
  forms = pool.filter_map(puzzle => {
    if puzzle.difficulty != difficulty or calendar.day_of(puzzle.board) is not none { return none }
    standard_form(puzzle.board)
  })

  Set.of(forms).size
}

// Returns the supply of each difficulty in the pattern, looking at the days from `first` on.
pub fn forecast(calendar: Calendar, pool: [Puzzle], rules: Rules, first: Day) -> List<Supply> {
  var difficulties = List<Text>()
  for difficulty in rules.pattern { difficulties.push_unique(difficulty) }

  var planner = Planner.new(calendar, pool, rules, first), shortages = Map<Text, Shortage>()
  while shortages.size < difficulties.size {
    day = Day.of(planner.next_day) else break
    planner.fill(day)
    difficulty = rules.difficulty_on(day)
    if planner.calendar.entries.has(day) or shortages.has(difficulty) { continue }
    held_back = count_unused(planner.calendar, pool, difficulty)
    shortages[difficulty] = Shortage { day, held_back }
  }

  difficulties.map(difficulty => Supply {
    difficulty,
    unused: count_unused(calendar, pool, difficulty),
    shortage: shortages.get(difficulty),
  })
}
