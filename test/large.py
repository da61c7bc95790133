#!/usr/bin/env python3
"""Publishes ten years from 10,000 puzzles with the built program, and checks the file it writes."""
import datetime
import itertools
import json
import os
import random
import subprocess

SIDE, COLORS, GAP_DAYS = 10, "abcd", 90
PATTERN = ["easy", "easy", "medium", "medium", "medium", "hard", "hard"]
rng = random.Random(1)


def turns(rows):
    for _ in range(4):
        rows = ["".join(column) for column in zip(*reversed(rows))]
        yield rows
        yield rows[::-1]


def disguises(rows):
    for turned in turns(rows):
        for palette in itertools.permutations(COLORS):
            yield "".join(turned).translate(str.maketrans(COLORS, "".join(palette)))


def run(*arguments, exit_code=0):
    done = subprocess.run([os.environ["PROGRAM"], *arguments], capture_output=True, text=True, timeout=120)
    assert done.returncode == exit_code, (done.returncode, done.stdout[-500:], done.stderr)
    return done


def entries():
    with open("calendar.json") as file:
        return json.load(file)["entries"]


# Each family is a board and four disguised copies: one exact, and three with a cell repainted. So a
# family's boards are near each other, and its first two are repeats.
os.mkdir("pool")
for family in range(2000):
    original = rng.choices(COLORS, k=SIDE * SIDE)
    for member in range(5):
        cells = list(original)
        if member >= 2:
            cells[member] = rng.choice(COLORS.replace(cells[member], ""))
        text = "".join(cells).translate(str.maketrans(COLORS, "".join(rng.sample(COLORS, 4))))
        rows = rng.choice(list(turns([text[at : at + SIDE] for at in range(0, len(text), SIDE)])))
        with open(f"pool/{family:04}-{member}.txt", "w") as file:
            file.write(f"difficulty: {rng.choice(PATTERN)}\n" + "\n".join(rows) + "\n")

run("init", "calendar.json")
run("extend", "calendar.json", "pool", "--days", "1825", "--from", "2100-01-01")
first_half = entries()
report = run("extend", "calendar.json", "pool", "--days", "3650", "--from", "2100-01-01").stdout
published = entries()
assert len(published) == 3650 and published[:1825] == first_half
assert report.count(" repeats ") == 2000 and report.count("runs out on") == 3

seen, last_date_of_family = set(), {}
for entry in published:
    date = datetime.date.fromisoformat(entry["date"])
    assert entry["difficulty"] == PATTERN[date.weekday()], entry
    least = min(disguises(entry["rows"]))
    assert least not in seen, entry
    seen.add(least)
    family = entry["puzzle"][:4]
    assert (date - last_date_of_family.get(family, datetime.date.min)).days >= GAP_DAYS, entry
    last_date_of_family[family] = date

# Once every published file has gained a row, each is reported, and none gets another date.
for entry in published:
    with open(f"pool/{entry['puzzle']}", "a") as file:
        file.write(entry["rows"][0] + "\n")
third = run("extend", "calendar.json", "pool", "--days", "4000", "--from", "2100-01-01", exit_code=1)
assert third.stderr.splitlines() == sorted(
    f"puzzles: skipped {entry['puzzle']}: {entry['date']} has another board under that name; "
    "place it there only if you changed it to replace that board, or else rename it or take it out of the pool"
    for entry in published
)
assert len({entry["puzzle"] for entry in entries()}) == 4000 and entries()[:3650] == published

# A changed file is corrected in place, and withdrawn boards get no date when their dates are refilled.
before = entries()
first = before[0]
placed = run("place", "calendar.json", first["date"], f"pool/{first['puzzle']}", "--near-cells=10", "--gap-days=3660")
assert placed.stdout == "".join(f"{first['date']}: {verb} {first['puzzle']}\n" for verb in ["removed", "placed"])
withdrawn = before[-5:]
for entry in withdrawn:
    assert run("withdraw", "calendar.json", entry["date"]).stdout == f"{entry['date']}: withdrew {entry['puzzle']}\n"
fourth = run("extend", "calendar.json", "pool", "--days", "4000", "--from", "2100-01-01", exit_code=1)
assert all(f"{entry['puzzle']} has a board that was withdrawn" in fourth.stdout for entry in withdrawn)
after = entries()
assert after[0] == {**first, "rows": first["rows"] + first["rows"][:1]} and after[1:-5] == before[1:-5]
assert not {min(disguises(entry["rows"])) for entry in after[-5:]} & {min(disguises(entry["rows"])) for entry in withdrawn}
assert [line.split()[3] for line in run("list", "calendar.json").stdout.splitlines()] == [entry["puzzle"] for entry in after]
with open("calendar.json") as file:
    assert len(after) == 4000 and json.load(file)["withdrawn"] == withdrawn

# A swap changes just its two dates, and is refused if it would put a board beside one of its family.
one, another = after[1], after[-1]
swapped = run("swap", "calendar.json", another["date"], one["date"], "--near-cells=10")
assert swapped.stdout == "".join(
    f"{to['date']}: moved {moved['puzzle']} from {moved['date']}\n" for to, moved in [(one, another), (another, one)]
)
after[1], after[-1] = {**another, "date": one["date"]}, {**one, "date": another["date"]}
at, kin = next((at, kin) for at in range(2, 100) for kin in after[at + 2 :] if kin["puzzle"][:4] == after[at]["puzzle"][:4])
assert " is near " in run("swap", "calendar.json", after[at + 1]["date"], kin["date"], exit_code=2).stderr
with open("calendar.json") as file:
    assert json.load(file) == {"entries": after, "withdrawn": withdrawn}
