// Goes from the files' text to the printed text, and checks every line for a lone set against a
// model. The model for a night is in night_builder.tests.
import random { Rng }
import ./builder
import ./model { ModelSong, Rule, shown }
import ./night_plan

data ModelSet {
  songs: List<ModelSong>,
  slots: List<List<Rule>>,
  gap: Int,
  shortest: Int,
  longest: Int,
}

// Slots often share a condition, so that they compete for songs.
fn draw(edit rng: Rng) -> ModelSet {
  songs = model.draw_songs(rng.between(8, 12), model.pick([2, 2, 3, 4, 24], edit rng), edit rng)
  conditions = List.filled_by(4, _ => draw_condition(songs, edit rng))
  slots = List.filled_by(rng.between(2, 8), _ => model.pick(conditions, edit rng))
  gap = 15 * rng.below(3)
  shortest = 15 * rng.between(14 * slots.size, 19 * slots.size)
  ModelSet {
    songs,
    slots,
    gap,
    shortest,
    longest: shortest + model.pick([0, 14, 30, 90], edit rng),
  }
}

// Most conditions that leave few songs are drawn again, or nearly every plan would end there.
fn draw_condition(songs: [ModelSong], edit rng: Rng) -> List<Rule> {
  loop {
    parts = model.draw_parts(songs, 1, edit rng)
    left = model.joined_by_and(parts).meets.count(is_met => is_met)
    if left > 2 or rng.chance(0.05) { return parts }
  }
}

fn ModelSet.plan_text(self) -> Text {
  slots = @all_slots().map(slot => "s{slot}: {@rule(slot).text}\n").join("")
  "window: {model.clock(@shortest)} to {model.clock(@longest)}\ngap: {model.clock(@gap)}\n{slots}"
}

fn ModelSet.all_slots(self) -> List<Int> { List.filled_by(@slots.size, slot => slot) }
fn ModelSet.rule(self, slot: Int) -> Rule { model.joined_by_and(@slots[slot]) }

// The total of every way to fill these slots. Ways are merged if they've used the same songs, as a
// set of bits, and end in the same key.
fn ModelSet.totals(self, slots: [Int], must_change_key: Bool) -> List<Int> {
  var ways = Map<(Int, Int), Int>()
  ways[(0, -1)] = -@gap
  for slot in slots {
    meets = @rule(slot).meets
    var longer = Map<(Int, Int), Int>()
    for (used, last_key), total in ways {
      for i, song in @songs {
        is_clash = must_change_key and slots.has(slot - 1) and song.key == last_key
        if not meets[i] or ((used >> i) & 1) == 1 or is_clash { continue }
        longer[(used | (1 << i), if must_change_key { song.key } else { -1 })] =
          total + @gap + song.seconds
      }
    }

    ways = longer
  }

  ways.values()
}

fn ModelSet.fits(self, total: Int) -> Bool { @shortest <= total <= @longest }

// The slots can't be filled, but can without any one of them.
fn ModelSet.are_to_blame(self, slots: [Int], must_change_key: Bool) -> Bool {
  @totals(slots, must_change_key).is_empty()
    and slots.all(
      slot => not @totals(slots.filter(other => other != slot), must_change_key).is_empty()
    )
}

fn ModelSet.songs_for(self, slots: [Int]) -> List<Int> {
  rules = slots.map(slot => @rule(slot))
  List.filled_by(@songs.size, song => song).filter(song => rules.any(rule => rule.meets[song]))
}

fn ModelSet.slot_line(self, slot: Int) -> Text { "  slot {slot + 1} (s{slot}): {@rule(slot).text}" }

fn ModelSet.window(self) -> Text { "{shown(@shortest)} to {shown(@longest)}" }

fn ModelSet.gaps(self) -> Text {
  if @gap == 0 {
    ""
  } else {
    ", with {(@slots.size - 1).with_noun("gap", "gaps")} of {shown(@gap)}"
  }
}

// The first reason that applies, in the order that NOTES.md gives, and the lines that it prints.
// Several sets of slots may be to blame, so the model is told which were, and checks those.
fn ModelSet.refusal(self, blamed: [Int], spelled_keys: [Text]) -> (Text, List<Text>)? {
  all = @all_slots()
  if all.first_where(slot => @songs_for([slot]).is_empty()) is some(slot) {
    return ("no song", @no_song_lines(slot))
  }

  totals = @totals(all, false)
  (some(least), some(most)) =
    (totals.min(), totals.max()) else return ("crowded", @crowded_lines(blamed))
  if least > @longest {
    return (
      "too long",
      [
        "the set is too long for the window of {@window()}.",
        "Even the shortest songs that fill the slots run {shown(least)}{@gaps()}.",
      ],
    )
  }

  if most < @shortest {
    return (
      "too short",
      [
        "the set is too short for the window of {@window()}.",
        "Even the longest songs that fill the slots run {shown(most)}{@gaps()}.",
      ],
    )
  }

  keeping_keys = @totals(all, true)
  if keeping_keys.is_empty() { return ("key clash", @key_clash_lines(blamed, spelled_keys)) }
  if not totals.any(total => @fits(total)) {
    return (
      "no such total",
      [
        "the window of {@window()} is too narrow.",
        "The songs that fill the slots can run shorter or longer, but never add up to a time in it.",
      ],
    )
  }

  if keeping_keys.any(total => @fits(total)) { return none }
  (
    "keys or window",
    [
      "every set that fits the window of {@window()} has two songs in a row in the same key.",
      "The keys can be kept apart if the window is wider.",
    ],
  )
}

fn ModelSet.no_song_lines(self, slot: Int) -> List<Text> {
  var lines: List<Text> = [
    "no song meets this slot's condition.",
    @slot_line(slot),
    "The catalog has {@songs.size} songs.",
  ]
  for i, part in @slots[slot] {
    left = model.joined_by_and(@slots[slot][..i + 1]).meets.count(is_met => is_met)
    lines.push("  {part.text} leaves {left}")
    if left == 0 { break }
  }

  lines
}

fn ModelSet.crowded_lines(self, blamed: [Int]) -> List<Text> {
  if not @are_to_blame(blamed, false) { return ["other slots are to blame"] }

  supply = (blamed.size - 1).with_noun("song", "songs")
  var lines: List<Text> = ["these {blamed.size} slots have only {supply} between them."]
  lines.append(blamed.map(slot => @slot_line(slot)))
  lines.push("No song can be played twice, and all that they can have is:")
  lines + @songs_for(blamed).map(song => "  {@songs[song].title}")
}

fn ModelSet.key_clash_lines(self, blamed: [Int], spelled_keys: [Text]) -> List<Text> {
  if not @are_to_blame(blamed, true) { return ["other slots are to blame"] }

  var lines: List<Text> = ["however these slots are filled, two in a row are in the same key."]
  lines.append(blamed.map(slot => @slot_line(slot)))
  lines.push("The songs that they can have, by key:")
  listed = @songs_for(blamed)
  for first in listed {
    group = listed.filter(song => @songs[song].key == @songs[first].key)
    if group[0] != first { continue }
    titles = group.first_items(5).map(song => @songs[song].title).join("; ")
    more = if group.size > 5 { "; and {group.size - 5} more" } else { "" }
    lines.push("  {spelled_keys[first]}: {titles}{more}")
  }

  lines
}

// Whether the printed songs keep every rule, and the printed times add up.
fn ModelSet.is_served_by(self, printed: Str) -> Bool {
  lines = printed.lines()
  var played = List<Int>(), end = -@gap
  for slot in @all_slots() {
    cells =
      lines[slot + 1].split_text("  ").map(cell => Text(cell.trim())).filter(cell => cell != "")
    song = @songs.find_where(song => song.title == cells[2]) else return false
    if played.has(song) or not @rule(slot).meets[song] { return false }
    if played.last() is some(last) and @songs[last].key == @songs[song].key { return false }

    played.push(song)
    start = end + @gap
    end = start + @songs[song].seconds
    if cells.last_items(3) != [shown(end - start), shown(start), shown(end)] { return false }
  }

  @fits(end)
    and lines[@slots.size + 1..] == ["", "Total {shown(end)}{@gaps()}. The window is {@window()}."]
}

test "every line that's printed for a lone set is what the model expects" {
  set_time_limit(120s)
  var seen = Map<Text, Int>()
  for seed in 0..3000 {
    var rng = random.new(seed)
    drawn = draw(edit rng)
    songs = catalog.parse(model.catalog_text(drawn.songs, edit rng))
    gig = plan.parse(drawn.plan_text())
    setlist = builder.build(gig, songs, seed) catch refusal {
      printed = refusal_text(refusal, gig, songs)
      blamed = drawn.all_slots().filter(slot => printed.contains("\n  slot {slot + 1} ("))
      (kind, lines) = drawn.refusal(blamed, songs.map(song => song.written_key))
        else panic("seed {seed} has a setlist")
      expect printed == "No setlist: {lines.join("\n")}"
      seen.increment(kind)
      continue
    }

    expect drawn.is_served_by(setlist_text(setlist))
    seen.increment("setlist")
  }

  expect seen.size == 8 and seen.values().all(count => count >= 10)  // Each answer is well tried.
}

// The sets play the catalog's songs in order, one each.
fn printed_night(plan_text: Str) -> Text {
  songs = catalog.parse(
    "title,key,tempo,duration,energy,singer\nOne,E,90,3:00,low,Bo\nTwo,E,90,4:10,low,Bo"
  )
  planned = night_plan.parse(plan_text) else panic("it has sets")
  chosen: List<List<Song>> = List.filled_by(planned.sets.size, set => [songs[set]])
  night_text(night.Night.checked(planned, chosen) else panic("that's a night"))
}

const one_song = "window: 3:00 to 5:00\na: any\n"

test "each set of a night has its times above it, and starts its own afresh" {
  expected = """
    Early (0:00 to 3:00)
    #  Slot  Song  Key  Tempo  Energy  Singer  Length  Starts  Ends
    1  a     One   E       90  low     Bo        3:00    0:00  3:00

    Total 3:00. The window is 3:00 to 5:00.

    Late (58:00 to 1:02:10)
    #  Slot  Song  Key  Tempo  Energy  Singer  Length  Starts  Ends
    1  a     Two   E       90  low     Bo        4:10    0:00  4:10

    Total 4:10. The window is 3:00 to 5:00.

    The night runs 1:02:10, with 55:00 of breaks. The window is 1:00:00 to 1:10:00.

    """
  expect printed_night(
    "window: 60:00 to 70:00\nbreak: 55:00\n[Early]\n{one_song}[Late]\n{one_song}"
  ) == expected
}

test "the last line leaves out the breaks of one set, and a window that the night lacks" {
  expect printed_night("break: 5:00\n[A]\n{one_song}").ends_with("\n\nThe night runs 3:00.\n")
  expect printed_night("window: 1:00 to 9:00\n[A]\n{one_song}")
    .ends_with("\n\nThe night runs 3:00. The window is 1:00 to 9:00.\n")
}

test "a night's only set doesn't run straight on from anything" {
  expect printed_night("break: 0:00\n[A]\n{one_song}") == printed_night("[A]\n{one_song}")
}

test "a set's name can't send controls to the terminal" {
  expect printed_night("[A\u{1b}B]\n{one_song}").starts_with("A\u{fffd}B (0:00 to 3:00)\n")
}
