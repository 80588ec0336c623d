#!/usr/bin/env python3
"""Runs the built program on generated plans that are too large to try every setlist of.

The proofs show that a refusal is true, but not that the search ends or that its checks pass.
"""
import re

from harness import KEYS, check_seeds, clock, run, tempo_slots, total_of, window_line

GAP = 15


def draw_songs(rng):
    keys = rng.sample(KEYS, rng.choice([2, 3, 6, 24]))
    weights = [1 / place for place in range(1, len(keys) + 1)]
    step = rng.choice([1, 5, 30])
    return [
        {
            "key": rng.choices(keys, weights)[0],
            "tempo": rng.randint(60, 180),
            "seconds": step * rng.randint(120 // step, 420 // step),
        }
        for _ in range(rng.randint(100, 400))
    ]


def plan(tempos, shortest, longest):
    """Each slot asks for a range of tempos."""
    return [window_line(shortest, longest), f"gap: {clock(GAP)}"] + tempo_slots(tempos)


def titles_in(text):
    return [int(number) for number in re.findall(r"Song(\d+)", text)]


def expect_setlist(songs, tempos, total):
    result = run(songs, plan(tempos, total, total))
    assert result.returncode == 0, result.stderr
    picks = titles_in(result.stdout)
    played = [songs[pick] for pick in picks]
    assert len(set(picks)) == len(picks) == len(tempos)
    assert all(low <= song["tempo"] <= high for (low, high), song in zip(tempos, played))
    assert all(a["key"] != b["key"] for a, b in zip(played, played[1:]))
    assert total_of(played, GAP) == total


def finds_a_hidden_setlist(rng):
    songs = draw_songs(rng)
    hidden, slot_count = [], rng.randint(10, 50)
    for song in rng.sample(songs, len(songs)):
        if len(hidden) < slot_count and (not hidden or hidden[-1]["key"] != song["key"]):
            hidden.append(song)
    spread = rng.choice([0, 1, 3, 30])
    tempos = [(s["tempo"] - rng.randint(0, spread), s["tempo"] + rng.randint(0, spread)) for s in hidden]

    expect_setlist(songs, tempos, total_of(hidden, GAP))


def can_fill(candidates):
    holders = {}

    def place(slot, tried):
        for song in candidates[slot]:
            if song not in tried:
                tried.add(song)
                if song not in holders or place(holders[song], tried):
                    holders[song] = slot
                    return True
        return False

    return all(place(slot, set()) for slot in range(len(candidates)))


def blames_only_the_crowded_slots(rng):
    songs = draw_songs(rng)
    slow = [song for song in songs if song["tempo"] < 80]
    centers = [rng.choice(slow)["tempo"] for _ in range(2 * len(slow))]
    tempos = [(center - rng.randint(0, 5), min(center + rng.randint(0, 5), 79)) for center in centers]
    tempos += [(80, 180)] * 10
    rng.shuffle(tempos)

    result = run(songs, plan(tempos, 0, 86400))
    assert result.returncode == 1, result
    blamed = [tempos[int(number) - 1] for number in re.findall(r"  slot (\d+)", result.stderr)]
    candidates = [[i for i, s in enumerate(songs) if low <= s["tempo"] <= high] for low, high in blamed]
    assert f"these {len(blamed)} slots have only {len(blamed) - 1} song" in result.stderr
    assert titles_in(result.stderr) == sorted(set().union(*candidates))
    assert not can_fill(candidates)
    assert all(can_fill(candidates[:i] + candidates[i + 1 :]) for i in range(len(blamed)))


def blames_only_the_run_that_is_short_of_keys(rng):
    """A run of 2n slots needs n songs outside its main key, and is given one too few."""
    songs, half = draw_songs(rng), rng.randint(2, 8)
    main, *others = rng.sample(KEYS, len(KEYS))
    for key in [main] * 20 + rng.choices(others, k=half - 1):
        songs.insert(rng.randrange(len(songs)), {"key": key, "tempo": 200, "seconds": 200})
    before = rng.randint(0, 10)
    tempos = [(60, 180)] * before + [(200, 200)] * 2 * half + [(60, 180)] * rng.randint(0, 10)

    result = run(songs, plan(tempos, 0, 86400))
    assert result.returncode == 1 and "same key" in result.stderr, result
    blamed = [int(number) - 1 for number in re.findall(r"  slot (\d+)", result.stderr)]
    assert blamed == list(range(before, before + 2 * half)), result.stderr


def draw_mostly_rounded(rng):
    """Most lengths are rounded. The rest are exact, and suit either a few slots or most of them."""
    songs, step = draw_songs(rng), rng.choice([10, 15, 30, 60])
    for song in songs:
        song["seconds"] -= song["seconds"] % step
    tempos = [(rng.randint(60, 100), rng.randint(140, 180)) for _ in range(rng.randint(8, 30))]
    exact = rng.sample(songs, rng.choice([2, 3, 5, 8, 30]))
    for song in exact:
        song["seconds"] += rng.randrange(1, step)
    if rng.random() < 0.7:
        for song in exact:
            song["tempo"] = rng.choice([200, 210])
        for slot in rng.sample(range(len(tempos)), rng.randint(1, 3)):
            tempos[slot] = rng.choice([(60, 200), (60, 210), (200, 210)])
    return songs, tempos, step


def finds_a_setlist_that_needs_exact_lengths(rng):
    songs, tempos, step = draw_mostly_rounded(rng)
    unplayed, hidden = rng.sample(songs, len(songs)), []
    # The set is far from the average length, as well as off the rounding.
    sign = rng.choice([-1, 0, 1])
    unplayed.sort(key=lambda s: (s["seconds"] % step == 0, sign * s["seconds"]))
    for low, high in list(tempos):
        fitting = [s for s in unplayed if not hidden or hidden[-1]["key"] != s["key"]]
        song = next((s for s in fitting if low <= s["tempo"] <= high), None)
        if song is None:
            tempos.pop(len(hidden))
            continue
        hidden.append(song)
        unplayed = [s for s in unplayed if s is not song]
    expect_setlist(songs, tempos, total_of(hidden, GAP))


def sees_that_exact_lengths_miss_the_window(rng):
    """The window is a time that no filling has, even going by the seconds past the rounding alone."""
    missed = []
    while not missed:
        songs, tempos, step = draw_mostly_rounded(rng)
        candidates = [[s for s in songs if low <= s["tempo"] <= high] for low, high in tempos]
        if not can_fill([[id(s) for s in own] for own in candidates]):
            continue
        reached = {GAP * (len(tempos) - 1) % step}
        for own in candidates:
            reached = {(so_far + s["seconds"]) % step for so_far in reached for s in own}
        missed = sorted(set(range(step)) - reached)
    middle = len(tempos) * (255 + GAP)
    total = middle - middle % step + rng.choice(missed)

    # Keys would come first as a reason, so they're spread out.
    for number, song in enumerate(songs):
        song["key"] = KEYS[number % len(KEYS)]
    result = run(songs, plan(tempos, total, total))
    assert result.returncode == 1 and "too narrow" in result.stderr, result


check_seeds(finds_a_hidden_setlist, 200)
check_seeds(blames_only_the_crowded_slots, 50)
check_seeds(blames_only_the_run_that_is_short_of_keys, 30)
check_seeds(finds_a_setlist_that_needs_exact_lengths, 100)
check_seeds(sees_that_exact_lengths_miss_the_window, 50)
