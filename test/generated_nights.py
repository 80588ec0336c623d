#!/usr/bin/env python3
"""Runs the built program on nights that are too large to try every choice of songs for.

Each is made to have a known answer. The proofs show that a refusal is true, but not that the search
ends or that its checks pass.
"""
import itertools
import re

from harness import KEYS, USUAL_TIME_LIMIT, check_seeds, clock, run, seconds_of, tempo_slots, total_of, window_line

GAP, BREAK = 20, 900
ANY = (60, 180)

# A night at the edge of its sets' windows should take about a second. This leaves room for a slow or
# busy machine.
EDGE_TIME_LIMIT = 20


def draw_songs(rng, at_least, step=1):
    count = max(at_least, rng.choice([40, 60, 80, 150, 500]))
    return [
        {
            "key": KEYS[number % len(KEYS)],
            "tempo": rng.randint(*ANY),
            "seconds": step * rng.randint(150 // step, 330 // step),
        }
        for number in range(count)
    ]


def plan(sets, window, pause):
    """Each set is a window, and a range of tempos for each slot."""
    lines = [f"gap: {clock(GAP)}", f"break: {clock(pause)}"]
    if window:
        lines.append(window_line(*window))
    for number, (own_window, tempos) in enumerate(sets):
        lines += [f"[Set{number}]", window_line(*own_window), *tempo_slots(tempos)]
    return lines


def expect_night(songs, sets, window=None, pause=BREAK, time_limit=USUAL_TIME_LIMIT):
    result = run(songs, plan(sets, window, pause), time_limit)
    assert result.returncode == 0, result.stderr
    picks = [int(number) for number in re.findall(r"Song(\d+)", result.stdout)]
    assert len(set(picks)) == len(picks) == sum(len(tempos) for _, tempos in sets)
    headings = re.findall(r"^Set\d+ \((\S+) to ([\d:]+)(.*)\)$", result.stdout, re.M)
    assert len(headings) == len(sets)
    end, last_key = -pause, None
    for ((shortest, longest), tempos), (*heading, cue) in zip(sets, headings):
        played = [songs[picks.pop(0)] for _ in tempos]
        assert all(low <= song["tempo"] <= high for (low, high), song in zip(tempos, played))
        assert all(a["key"] != b["key"] for a, b in zip(played, played[1:]))
        assert shortest <= total_of(played, GAP) <= longest
        assert cue == (", straight on" if last_key and not pause else "")
        assert pause or played[0]["key"] != last_key
        last_key = played[-1]["key"]
        start, end = end + pause, end + pause + total_of(played, GAP)
        assert [seconds_of(time) for time in heading] == [start, end]
    assert seconds_of(re.search(r"The night runs ([\d:]+)", result.stdout)[1]) == end
    assert not window or window[0] <= end <= window[1]


def expect_refusal(songs, sets, window, words, pause=BREAK, time_limit=USUAL_TIME_LIMIT):
    result = run(songs, plan(sets, window, pause), time_limit)
    assert (result.returncode, result.stdout) == (1, "") and words in result.stderr, result


def all_named(count, reason="repeating a song"):
    return f"{reason}: " + "; ".join(f"Set{number}" for number in range(count)) + ".\n"


def pauses(count):
    return count * 14 * GAP + (count - 1) * BREAK


def finds_a_hidden_night(rng, pause=BREAK):
    """The night is made of the shortest songs, the longest or any, and has little room to spare."""
    count, sign = rng.randint(2, 4), rng.choice([-1, 0, 1])
    songs = draw_songs(rng, 15 * count, rng.choice([1, 5, 30]))
    keys = rng.sample(KEYS, rng.choice([4, 8, 24]))
    for song in songs:
        song["key"] = rng.choice(keys)
    unplayed = sorted(songs, key=lambda song: sign * song["seconds"])[: 15 * count]
    rng.shuffle(unplayed)
    sets, night, spread = [], -pause, rng.choice([3, 20, 120])
    last_key = None
    for _ in range(count):
        hidden, last_key = [], None if pause else last_key
        for song in unplayed:
            if len(hidden) < 15 and song["key"] != last_key:
                hidden.append(song)
                last_key = song["key"]
        unplayed = [song for song in unplayed if not any(song is other for other in hidden)]
        shortest = max(total_of(hidden, GAP) - rng.choice([10, 90, 170]), 0)
        tempos = [(s["tempo"] - rng.randint(0, spread), s["tempo"] + rng.randint(0, spread)) for s in hidden]
        sets.append(((shortest, shortest + 180), tempos))
        night += pause + total_of(hidden, GAP)
    earliest = night - rng.choice([10, 120, 230])
    expect_night(songs, sets, (earliest, earliest + 240), pause)


def finds_a_hidden_night_with_no_breaks(rng):
    finds_a_hidden_night(rng, 0)


def knows_the_shortest_and_longest_night_to_the_second(rng):
    count = rng.randint(2, 4)
    songs = draw_songs(rng, 15 * count)
    lengths = sorted(song["seconds"] for song in songs)
    least = sum(lengths[: 15 * count]) + pauses(count)
    most = sum(lengths[-15 * count :]) + pauses(count)
    sets = [((0, 7200), [ANY] * 15)] * count
    expect_night(songs, sets, (least - 240, least))
    expect_refusal(songs, sets, (least - 240, least - 1), "the night is too long")
    expect_night(songs, sets, (most, most + 240))
    expect_refusal(songs, sets, (most + 1, most + 240), "the night is too short")


def sees_that_there_are_too_few_short_songs(rng):
    count = rng.randint(2, 4)
    songs = draw_songs(rng, 80)
    shortest_songs = sum(sorted(song["seconds"] for song in songs)[: 15 * count])
    longest = (shortest_songs - 1) // count + 14 * GAP
    expect_refusal(songs, [((longest - 180, longest), [ANY] * 15)] * count, None, all_named(count))


def shares_out_the_songs_in_other_keys(rng):
    """A set of 15 needs 7 songs outside the main key."""
    count = rng.randint(2, 4)
    songs = draw_songs(rng, 80)
    for song in songs[7 * count :]:
        song["key"] = "E"
    for song in songs[: 7 * count]:
        song["key"] = rng.choice(["A", "D", "Gm"])
    sets = [((3600, 4200), [ANY] * 15)] * count
    expect_night(songs, sets)
    songs[0]["key"] = "E"
    expect_refusal(songs, sets, None, all_named(count))


def needs_more_songs_in_other_keys_to_run_on(rng):
    """With no breaks, half of the night's songs have to be outside the main key, rounding down."""
    count = rng.randint(2, 4)
    songs, needed = draw_songs(rng, 80), 15 * count // 2
    for number, song in enumerate(songs):
        song["key"] = rng.choice(["A", "D", "Gm"]) if number < needed else "E"
    sets = [((3600, 4200), [ANY] * 15)] * count
    expect_night(songs, sets, pause=0)
    songs[0]["key"] = "E"
    expect_night(songs, sets)
    expect_refusal(songs, sets, None, all_named(count, "two songs in a row in the same key"), pause=0)


def shares_out_the_medleys(rng):
    """With no medley a set runs 1:27:10 at most."""
    count = rng.randint(2, 4)
    songs = draw_songs(rng, 80)
    for song in songs[:count]:
        song["seconds"] = rng.randint(1500, 1600)
    sets = [((5240, 5540), [ANY] * 15)] * count
    expect_night(songs, sets)
    expect_refusal(songs[1:], sets, None, all_named(count))


def sees_that_rounded_lengths_miss_the_window(rng):
    count = rng.randint(2, 4)
    songs = draw_songs(rng, 80, 30)
    sets = [((3700, 4000), [ANY] * 15)] * count
    total = count * 3600 + pauses(count)
    expect_night(songs, sets, (total, total))
    expect_refusal(songs, sets, (total + 1, total + 29), "is too narrow")


def expect_edge(songs, sets, side, shortfall):
    """The sets can together come this near to one end of their windows, 0 or 1, and no nearer."""
    edge = sum(window[side] for window, _ in sets) + BREAK * (len(sets) - 1)
    if side == 0:
        reached, missed = (edge - 300, edge + shortfall), (edge - 300, edge + shortfall - 1)
    else:
        reached, missed = (edge - shortfall, edge + 300), (edge - shortfall + 1, edge + 300)
    words = "the night is too long" if side == 0 else "the night is too short"
    expect_night(songs, sets, reached, time_limit=EDGE_TIME_LIMIT)
    expect_refusal(songs, sets, missed, words, time_limit=EDGE_TIME_LIMIT)


def setlists_of(songs, window, tempos):
    candidates = [[i for i, s in enumerate(songs) if low <= s["tempo"] <= high] for low, high in tempos]
    for picks in itertools.product(*candidates):
        played = [songs[pick] for pick in picks]
        changes_key = all(a["key"] != b["key"] for a, b in zip(played, played[1:]))
        if len(set(picks)) == len(picks) and changes_key and window[0] <= total_of(played, GAP) <= window[1]:
            yield set(picks), total_of(played, GAP)


def knows_how_near_short_sets_come_to_their_ends(rng):
    """The long sets can reach any second, and every choice for the one or two short ones is tried."""
    shortfalls = []
    while not shortfalls:
        songs, side, size = draw_songs(rng, 80), rng.randrange(2), rng.choice([1, 1, 2, 2, 3, 4])
        for song in songs:
            song["key"] = rng.choice(KEYS[:6])
        spread = {1: 120, 2: 20, 3: 8, 4: 5}[size] * 80 // len(songs)
        lows = [rng.randint(60, 180 - spread) for _ in range(size)]
        short = ((180 * size, 60 * (4 * size + 1)), [(low, low + spread) for low in lows])
        ways = [(picks, abs(short[0][side] - total)) for picks, total in setlists_of(songs, *short)]
        count = rng.randint(1, 2)
        for chosen in itertools.combinations(ways, count):
            if len(set().union(*(picks for picks, _ in chosen))) == count * size:
                shortfalls.append(sum(shortfall for _, shortfall in chosen))
    long = ((2400, 2700), [ANY] * 10)
    expect_edge(songs, [short] * (count - 1) + [long] * rng.randint(2, 4) + [short], side, min(shortfalls))


def knows_how_near_mostly_rounded_sets_come_to_their_ends(rng):
    """Rounded songs can make up any number of steps, so only the odd ones' leftover seconds matter."""
    step, count = rng.choice([(10, 4), (15, 3), (15, 4), (15, 4), (20, 4), (30, 3), (60, 2)])
    songs, side, slots = draw_songs(rng, 150, step), rng.randrange(2), rng.choice([11, 12])
    leftovers = {(GAP * (slots - 1) % step,) * count}
    for song in rng.sample(songs, rng.randint(4, 15)):
        song["seconds"] += rng.randrange(1, step)
        leftovers |= {
            tuple(sorted((*own[:i], (own[i] + song["seconds"]) % step, *own[i + 1 :])))
            for own in leftovers
            for i in range(count)
        }
    shortfall = min(sum((-left if side else left) % step for left in own) for own in leftovers)
    expect_edge(songs, [((2700, 3000), [ANY] * slots)] * count, side, shortfall)


check_seeds(finds_a_hidden_night, 150)
check_seeds(finds_a_hidden_night_with_no_breaks, 150)
check_seeds(knows_the_shortest_and_longest_night_to_the_second, 10)
check_seeds(sees_that_there_are_too_few_short_songs, 15)
check_seeds(shares_out_the_songs_in_other_keys, 15)
check_seeds(needs_more_songs_in_other_keys_to_run_on, 15)
check_seeds(shares_out_the_medleys, 15)
check_seeds(sees_that_rounded_lengths_miss_the_window, 15)
check_seeds(knows_how_near_short_sets_come_to_their_ends, 100)
check_seeds(knows_how_near_mostly_rounded_sets_come_to_their_ends, 100)
