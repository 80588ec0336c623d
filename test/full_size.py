#!/usr/bin/env python3
"""Runs the built program on 500 songs and 60 slots, and checks what it prints against the spec."""
import random
import re

from harness import clock, run, seconds_of, window_line

GAP = 25
SPELLINGS = [["E"], ["A"], ["G"], ["Am"], ["C#", "Db"], ["F#m", "Gbm"], ["Bb", "A#"]]
CONDITIONS = [
    ('tempo >= 140 and energy = "high"', lambda s: s["tempo"] >= 140 and s["energy"] == "high"),
    ("any", lambda s: True),
    ('singer = "Ann"', lambda s: s["singer"] == "Ann"),
    ('tag = "ballad"', lambda s: s["tag"] == "ballad"),
    ('duration < "4:00" or tempo < 90', lambda s: s["seconds"] < 240 or s["tempo"] < 90),
]
SLOTS = CONDITIONS * 12


def draw_song(rng):
    song = {
        "spellings": rng.choices(SPELLINGS, [8, 4, 2, 1, 1, 1, 1])[0],
        "tempo": rng.randint(60, 180),
        "seconds": 2 * rng.randint(60, 200),
        "energy": rng.choice(["low", "medium", "high"]),
        "singer": rng.choice(["Ann", "Bo", "Cy"]),
        "tag": rng.choice(["ballad", "rock", "soul", ""]),
    }
    return {**song, "key": rng.choice(song["spellings"])}


def plan(shortest, longest):
    return [window_line(shortest, longest), f"gap: {clock(GAP)}"] + [f"slot: {text}" for text, _ in SLOTS]


def expect_setlist(songs, shortest, longest):
    result = run(songs, plan(shortest, longest))
    assert result.returncode == 0, result.stderr
    rows = [line.split() for line in result.stdout.splitlines()[1:-2]]
    played = [songs[int(row[2].removeprefix("Song"))] for row in rows]
    assert len({row[2] for row in rows}) == len(rows) == len(SLOTS)
    assert all(accepts(song) for (_, accepts), song in zip(SLOTS, played))
    assert all(a["spellings"] != b["spellings"] for a, b in zip(played, played[1:]))
    end = -GAP
    for row, song in zip(rows, played):
        start, end = end + GAP, end + GAP + song["seconds"]
        assert [seconds_of(cell) for cell in row[-3:]] == [song["seconds"], start, end]
    assert shortest <= end <= longest
    assert seconds_of(re.search(r"Total ([\d:]+)", result.stdout)[1]) == end


def expect_refusal(songs, shortest, longest, words):
    result = run(songs, plan(shortest, longest))
    assert (result.returncode, result.stdout) == (1, "") and words in result.stderr, result
    return result.stderr


rng = random.Random(1)
songs = [draw_song(rng) for _ in range(500)]
least = seconds_of(re.search(r"run ([\d:]+)", expect_refusal(songs, 0, 60, "too long"))[1])
most = seconds_of(re.search(r"run ([\d:]+)", expect_refusal(songs, 86000, 86400, "too short"))[1])
expect_setlist(songs, 4 * 3600, 4 * 3600 + 300)
expect_setlist(songs, 0, least + 120)
expect_setlist(songs, most - 120, 86400)

# Every song is an even number of seconds, and the 59 gaps make the total odd.
expect_setlist(songs, 15001, 15001)
expect_refusal(songs, 15000, 15000, "too narrow")
