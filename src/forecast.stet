// Says when each difficulty will run out, by filling a copy of the calendar until it does. Dividing
// the stock by the weekly demand would miss the dates that the spacing rule leaves empty.
import ./calendar { Calendar, Day }
import ./planner { Planner, Rules }
import ./puzzle { Puzzle }
import ./schedule { Schedule, scheduled }
import ./standard_form { standard_form }

// The first day that can't be filled, and how many unused boards the spacing rule keeps from it.
pub data Shortage { day: Day, held_back: Size }

// `shortage` is none if the puzzles last to the end of the year 9999.
pub data Supply { difficulty: Text, unused: Size, shortage: Shortage? }

// Files that repeat each other count once.
fn count_unused(calendar: Calendar, pool: [Puzzle], difficulty: Str) -> Size {
  forms = pool.filter_map(puzzle => {
    if puzzle.difficulty != difficulty or calendar.day_of(puzzle.board) is not none { return none }
    standard_form(puzzle.board)
  })

  Set.of(forms).size
}

// Each day of this difficulty from `first` on, and before `end`, gets a puzzle.
pub spec fn lasts_until(
  end: Int,
  difficulty: Str,
  was: Schedule,
  pool: [Puzzle],
  rules: Rules,
  first: Day,
) -> Bool {
  every day: Day {
    if first <= day < end and rules.difficulty_on(day) == difficulty {
      scheduled(was, pool, rules, first, day + 1).has(day)
    }
  }
}

// This is the first day of this difficulty that stays empty.
pub spec fn Shortage.is_right(
  self,
  difficulty: Str,
  was: Schedule,
  pool: [Puzzle],
  rules: Rules,
  first: Day,
) -> Bool {
  @day >= first
    and rules.difficulty_on(@day) == difficulty
    and lasts_until(@day, difficulty, was, pool, rules, first)
    and not scheduled(was, pool, rules, first, @day + 1).has(@day)
}

// Returns the supply of each difficulty in the pattern, looking at the days from `first` on.
pub fn forecast(calendar: Calendar, pool: [Puzzle], rules: Rules, first: Day) -> List<Supply> {
  spec was = SpecMap.of(calendar.entries)
  claim every supply in result {
    if supply.shortage is some(shortage) {
      shortage.is_right(supply.difficulty, was, pool, rules, first)
    } else {
      lasts_until(Int.max_value(), supply.difficulty, was, pool, rules, first)
    }
  }

  claim every difficulty in rules.pattern {
    any supply in result { supply.difficulty == difficulty }
  }

  var difficulties = List<Text>()
  for at, difficulty in rules.pattern {
    invariant every done in rules.pattern[..at] { difficulties.has(done) }

    difficulties.push_unique(difficulty)
  }

  var planner = Planner.new(calendar, pool, rules, first), shortages = Map<Text, Shortage>()
  while difficulties.any(difficulty => not shortages.has(difficulty)) {
    invariant planner.pool == pool and planner.rules == rules and planner.next_day >= first
    invariant identical(
      SpecMap.of(planner.calendar.entries),
      scheduled(was, pool, rules, first, planner.next_day),
    )
    invariant every difficulty in difficulties {
      if shortages.get(difficulty) is some(shortage) {
        shortage.is_right(difficulty, was, pool, rules, first)
      } else {
        lasts_until(planner.next_day, difficulty, was, pool, rules, first)
      }
    }

    day = Day.of(planner.next_day) else break
    planner.fill(day)
    difficulty = rules.difficulty_on(day)
    if planner.calendar.entries.has(day) or shortages.has(difficulty) { continue }
    held_back = count_unused(planner.calendar, pool, difficulty)
    shortages[difficulty] = Shortage { day, held_back }
  }

  difficulties.map(difficulty => Supply {
    difficulty,
    unused: count_unused(calendar, pool, difficulty),
    shortage: shortages.get(difficulty),
  })
}
