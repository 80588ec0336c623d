"""What the scripts share: writing a catalog and a plan, and running the built program on them."""
import os
import random
import subprocess

TONICS = ["C", "C#", "D", "Eb", "E", "F", "F#", "G", "Ab", "A", "Bb", "B"]
KEYS = TONICS + [tonic + "m" for tonic in TONICS]

# In seconds, for one run of the program.
USUAL_TIME_LIMIT = 60


def clock(seconds):
    return f"{seconds // 60}:{seconds % 60:02}"


def seconds_of(text):
    return sum(int(part) * 60**place for place, part in enumerate(reversed(text.split(":"))))


def total_of(played, gap):
    return sum(song["seconds"] + gap for song in played) - gap


def window_line(shortest, longest):
    return f"window: {clock(shortest)} to {clock(longest)}"


def tempo_slots(tempos):
    return [f"slot: tempo >= {low} and tempo <= {high}" for low, high in tempos]


def write_catalog(songs):
    """A song has a key, a tempo and seconds, and may have the rest. Its title is Song and its position."""
    with open("songs.csv", "w") as file:
        print("title,key,tempo,duration,energy,singer,tags", file=file)
        for number, song in enumerate(songs):
            cells = [f"Song{number}", song["key"], song["tempo"], clock(song["seconds"])]
            rest = [song.get("energy", "low"), song.get("singer", ""), song.get("tag", "")]
            print(*cells, *rest, sep=",", file=file)


def run(songs, plan_lines, time_limit=USUAL_TIME_LIMIT):
    write_catalog(songs)
    with open("gig", "w") as file:
        print(*plan_lines, sep="\n", file=file)
    command = [os.environ["PROGRAM"], "songs.csv", "gig"]
    return subprocess.run(command, capture_output=True, text=True, timeout=time_limit)


def check_seeds(check, count):
    """Calls the check with each of this many random generators, and names the one that fails."""
    for seed in range(count):
        try:
            check(random.Random(seed))
        except Exception:
            print(f"{check.__name__} failed with seed {seed}")
            raise
