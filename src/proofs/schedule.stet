// Why a second run changes nothing on the days that it shares with the first: entries are only
// added, so a day that had no candidate never gains one.
part of schedule

proof fn order_is_ignored(a: Schedule, b: Schedule, day: Day, pool: [Puzzle], rules: Rules) {
  require a == b
  claim with_day_filled(a, day, pool, rules) == with_day_filled(b, day, pool, rules)

  prove choice(a, day, pool, rules) == choice(b, day, pool, rules)
}

proof fn past_day_is_settled(
  was: Schedule,
  pool: [Puzzle],
  rules: Rules,
  first: Day,
  end: Int,
  day: Day,
) {
  require first <= day < end
  decreases end - day

  spec entries = scheduled(was, pool, rules, first, end)
  claim entries.has(day) or choice(entries, day, pool, rules) is none

  if day < end - 1 { past_day_is_settled(was, pool, rules, first, end - 1, day) }
}

proof fn schedule_resumes(
  was: Schedule,
  now: Schedule,
  pool: [Puzzle],
  rules: Rules,
  first: Day,
  end: Int,
  from: Day,
  until: Int,
) {
  require now == scheduled(was, pool, rules, first, end), first <= from <= end, from <= until
  decreases until - from
  claim scheduled(now, pool, rules, from, until)
    == scheduled(was, pool, rules, first, max(end, until))

  if until > from {
    schedule_resumes(was, now, pool, rules, first, end, from, until - 1)
    if Day.of(until - 1) is some(day) {
      order_is_ignored(
        scheduled(now, pool, rules, from, day),
        scheduled(was, pool, rules, first, max(end, day)),
        day,
        pool,
        rules,
      )
      if day < end { past_day_is_settled(was, pool, rules, first, end, day) }
    }
  }
}

proof fn later_days_leave_day_alone(
  was: Schedule,
  pool: [Puzzle],
  rules: Rules,
  first: Day,
  end: Int,
  day: Day,
) {
  require first <= day < end
  claim scheduled(was, pool, rules, first, end).get(day)
    == scheduled(was, pool, rules, first, day + 1).get(day)
}
