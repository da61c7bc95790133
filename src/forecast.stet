// Says when each difficulty will run out, by filling a copy of the calendar until it does. Dividing
// the stock by the weekly demand would miss the dates that the spacing rule leaves empty.
part proofs/forecast

import ./board { Board }
import ./calendar { Calendar, Day }
import ./likeness { is_near }
import ./planner { Planner, Rules }
import ./puzzle { Puzzle }
import ./schedule { Schedule, scheduled }
import ./standard_form { Form, is_repeat, same_form_means_repeat, standard_form }

// The first day that can't be filled, and how many unused boards the spacing rule keeps from it.
pub data Shortage { day: Day, held_back: Size }

// `shortage` is none if the puzzles last to the end of the year 9999.
pub data Supply { difficulty: Text, unused: Size, shortage: Shortage? }

// The board has no date, in any turn and any colors.
pub spec fn is_unused(board: Board, entries: Schedule) -> Bool {
  every _, puzzle in entries { not is_repeat(board, puzzle.board) }
}

// How many boards of this difficulty are unused. Files that repeat each other count once.
pub spec fn unused_count(entries: Schedule, pool: [Puzzle], difficulty: Str) -> Int {
  last = pool.last() else return 0
  earlier = pool[..pool.size - 1]
  counts = last.difficulty == difficulty
    and is_unused(last.board, entries)
    and every other in earlier {
      other.difficulty != difficulty or not is_repeat(last.board, other.board)
    }

  unused_count(entries, earlier, difficulty) + Int(counts)
}

fn count_unused(calendar: Calendar, pool: [Puzzle], difficulty: Str) -> Size {
  spec entries = SpecMap.of(calendar.entries)
  claim result == unused_count(entries, pool, difficulty)

  var forms = Set<Form>()
  for at, puzzle in pool {
    invariant forms.size == unused_count(entries, pool[..at], difficulty)
    invariant every form in forms {
      any other in pool[..at] {
        other.difficulty == difficulty and standard_form(other.board) == form
      }
    }

    invariant every other in pool[..at] {
      if other.difficulty == difficulty and is_unused(other.board, entries) {
        forms.has(standard_form(other.board))
      }
    }

    prove every other in pool[..at] {
      is_repeat(puzzle.board, other.board)
          == (standard_form(puzzle.board) == standard_form(other.board))
        and if is_repeat(puzzle.board, other.board) {
          is_unused(puzzle.board, entries) == is_unused(other.board, entries)
        }
    } by {
      repeats_are_used_together(puzzle.board, other.board, entries)
    }

    if puzzle.difficulty != difficulty or calendar.day_of(puzzle.board) is not none { continue }
    forms.add(standard_form(puzzle.board))
  }

  forms.size
}

// Each day of this difficulty from `first` on, and before `end`, gets a puzzle.
pub spec fn lasts_until(
  end: Int,
  difficulty: Str,
  was: Schedule,
  pool: [Puzzle],
  rules: Rules,
  first: Day,
) -> Bool {
  every day: Day {
    if first <= day < end and rules.difficulty_on(day) == difficulty {
      scheduled(was, pool, rules, first, day + 1).has(day)
    }
  }
}

// This is the first day of this difficulty that stays empty, and those boards are unused by then.
pub spec fn Shortage.is_right(
  self,
  difficulty: Str,
  was: Schedule,
  pool: [Puzzle],
  rules: Rules,
  first: Day,
) -> Bool {
  entries = scheduled(was, pool, rules, first, @day + 1)
  @day >= first
    and rules.difficulty_on(@day) == difficulty
    and lasts_until(@day, difficulty, was, pool, rules, first)
    and not entries.has(@day)
    and @held_back == unused_count(entries, pool, difficulty)
}

// Returns the supply of each difficulty in the pattern, looking at the days from `first` on.
pub fn forecast(calendar: Calendar, pool: [Puzzle], rules: Rules, first: Day) -> List<Supply> {
  spec was = SpecMap.of(calendar.entries)
  claim every supply in result {
    if supply.shortage is some(shortage) {
      shortage.is_right(supply.difficulty, was, pool, rules, first)
    } else {
      lasts_until(Int.max_value(), supply.difficulty, was, pool, rules, first)
    }
  }

  claim every supply in result { supply.unused == unused_count(was, pool, supply.difficulty) }
  claim every difficulty in rules.pattern {
    any supply in result { supply.difficulty == difficulty }
  }

  var difficulties = List<Text>()
  for at, difficulty in rules.pattern {
    invariant every done in rules.pattern[..at] { difficulties.has(done) }

    difficulties.push_unique(difficulty)
  }

  var planner = Planner.new(calendar, pool, rules, first), shortages = Map<Text, Shortage>()
  while difficulties.any(difficulty => not shortages.has(difficulty)) {
    invariant planner.pool == pool and planner.rules == rules and planner.next_day >= first
    invariant identical(
      SpecMap.of(planner.calendar.entries),
      scheduled(was, pool, rules, first, planner.next_day),
    )
    invariant every difficulty in difficulties {
      if shortages.get(difficulty) is some(shortage) {
        shortage.is_right(difficulty, was, pool, rules, first)
      } else {
        lasts_until(planner.next_day, difficulty, was, pool, rules, first)
      }
    }

    day = Day.of(planner.next_day) else break
    planner.fill(day)
    difficulty = rules.difficulty_on(day)
    if planner.calendar.entries.has(day) or shortages.has(difficulty) { continue }
    held_back = count_unused(planner.calendar, pool, difficulty)
    shortages[difficulty] = Shortage { day, held_back }
  }

  difficulties.map(difficulty => Supply {
    difficulty,
    unused: count_unused(calendar, pool, difficulty),
    shortage: shortages.get(difficulty),
  })
}

// Each board that's counted as held back is near one that's within the gap of the shortage's day.
pub proof fn held_back_is_for_spacing(
  shortage: Shortage,
  puzzle: Puzzle,
  was: Schedule,
  pool: [Puzzle],
  rules: Rules,
  first: Day,
) {
  spec entries = scheduled(was, pool, rules, first, shortage.day + 1)

  require shortage.is_right(puzzle.difficulty, was, pool, rules, first)
  require pool.has(puzzle), is_unused(puzzle.board, entries)

  claim any day, other in entries {
    (shortage.day - day).abs() < rules.spacing.gap_days
      and is_near(puzzle.board, other.board, rules.spacing.near_cells)
  }
}
