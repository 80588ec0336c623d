// Goes from the files' text to the printed text, and checks that against a model that tries every
// night. The model follows "A night of sets" and "When there's no setlist" in README.md, and shares
// no code with the night's search.
import ./model { shown }
import ./night_plan
import ./report
import ./setlist

data ModelSong { key: Int, tempo: Int, seconds: Int }

// Each slot asks for a range of tempos.
data ModelSet { tempos: List<(Int, Int)>, gap: Int, least: Int, most: Int, pause: Int }

data ModelNight { songs: List<ModelSong>, sets: List<ModelSet>, window: (Int, Int)? }

// There are few songs, keys and lengths, so that the sets often get in each other's way.
fn draw(may_run_on: Bool, edit rng: Rng) -> ModelNight {
  key_count = rng.between(2, 5)
  songs = List.filled_by(rng.between(6, 10), _ => ModelSong {
    key: rng.below(key_count),
    tempo: rng.between(1, 4),
    seconds: 30 * rng.between(4, 10) + if rng.chance(0.2) { rng.below(30) } else { 0 },
  })

  var sets: List<ModelSet> = List.filled_by(rng.between(1, 4), _ => draw_set(edit rng))
  for edit set in sets {
    if may_run_on and rng.chance(0.7) { set.pause = 0 }
  }

  middle = sets.sum(set => (set.least + set.most) / 2 + set.pause) - sets[sets.size - 1].pause
  least = max(middle + rng.between(-120, 120), 0)
  most = least + model.pick([0, 10, 60], edit rng)
  ModelNight { songs, sets, window: if rng.chance(0.8) { (least, most) } else { none } }
}

fn draw_set(edit rng: Rng) -> ModelSet {
  tempos = List.filled_by(rng.between(1, 3), _ => (rng.between(0, 2), rng.between(3, 5)))
  least = 30 * rng.between(4 * tempos.size, 8 * tempos.size)
  ModelSet {
    tempos,
    gap: 10 * rng.below(3),
    least,
    most: least + 30 * rng.between(1, 5),
    pause: 300 * rng.between(1, 2),
  }
}

fn ModelNight.catalog_text(self) -> Text {
  var text = "title,key,tempo,duration,energy,singer\n"
  for i, song in @songs {
    text.add(
      "song{i},{model.keys[song.key][i % 2]},{song.tempo},{model.clock(song.seconds)},low,\n"
    )
  }

  text
}

fn condition_text(tempos: (Int, Int)) -> Text { "tempo >= {tempos.0} and tempo <= {tempos.1}" }

fn ModelSet.text(self) -> Text {
  slots = @tempos.map(tempos => "s: {condition_text(tempos)}\n").join("")
  "window: {model.clock(@least)} to {model.clock(@most)}\ngap: {model.clock(@gap)}\n{slots}"
}

fn ModelNight.plan_text(self) -> Text {
  usual = if @songs.size % 2 == 0 and @sets.any(set => set.pause == 0) { 0 } else { 300 }
  var text = "gap: 1:00\nbreak: {model.clock(usual)}\n"
  if @window is some((least, most)) {
    text.add("window: {model.clock(least)} to {model.clock(most)}\n")
  }

  for i, set in @sets {
    text.add("[Set {i}]\n{set.text()}")
    if set.pause != usual and i + 1 < @sets.size { text.add("break: {model.clock(set.pause)}\n") }
  }

  text
}

fn ModelNight.songs_for(self, tempos: (Int, Int)) -> List<Int> {
  List
    .filled_by(@songs.size, song => song)
    .filter(song => tempos.0 <= @songs[song].tempo <= tempos.1)
}

// Every way to give each of these slots a song of its own.
fn ModelNight.fillings(self, slots: [(Int, Int)]) -> List<List<Int>> {
  (tempos, rest) = (slots.last() else return [[]], slots[..slots.size - 1])
  @fillings(rest).flat_map(way => {
    @songs_for(tempos).filter(song => not way.has(song)).map(song => way + [song])
  })
}

fn ModelNight.length(self, set: Int, way: [Int]) -> Int {
  way.sum(song => @songs[song].seconds) + @sets[set].gap * (way.size - 1)
}

fn ModelNight.setlists(self, set: Int) -> List<List<Int>> {
  @fillings(@sets[set].tempos).filter(way => {
    way.chunks_by(song => @songs[song].key).size == way.size
      and @sets[set].least <= @length(set, way) <= @sets[set].most
  })
}

// Some songs, as bits. The first key is only given if it has to differ from the last one before it.
data Choice { songs: Int, time: Int = 0, first_key: Int? = none, last_key: Int = 0 }

// Takes a choice from each list, with no song twice, and returns the times that they can add up to.
fn combine(choices: [List<Choice>]) -> List<Int> {
  var ways = Set.of([(0, 0, 0)])
  for own in choices {
    var longer = Set<(Int, Int, Int)>()
    for (used, total, key) in ways {
      for Choice { songs, time, first_key, last_key } in own {
        if (used & songs) == 0 and first_key != key {
          longer.add((used | songs, total + time, last_key))
        }
      }
    }

    ways = longer
  }

  ways.map(way => way.1)
}

// The time that these sets take, without their breaks, in every way that they can all be played.
fn ModelNight.totals(self, sets: [Int], takes_breaks: Bool = false) -> List<Int> {
  combine(sets.map(set => {
    is_in_a_row = not takes_breaks and sets.has(set - 1) and @sets[set - 1].pause == 0
    @setlists(set).map(way => Choice {
      songs: way.sum(song => 1 << song),
      time: @length(set, way),
      first_key: if is_in_a_row { @songs[way[0]].key } else { none },
      last_key: @songs[way[way.size - 1]].key,
    })
  }))
}

fn ModelNight.can_fill(self, slots: [(Int, Int)]) -> Bool {
  not combine(slots.map(tempos => @songs_for(tempos).map(song => Choice { songs: 1 << song })))
    .is_empty()
}

fn ModelNight.all_sets(self) -> List<Int> { List.filled_by(@sets.size, set => set) }
fn ModelNight.breaks(self) -> Int { @sets[..@sets.size - 1].sum(set => set.pause) }

// The first reason that applies, and its text. Several groups of slots or sets may be to blame, so
// the model reads which were, and checks those.
fn ModelNight.refusal(self, printed: Str, songs: [Song]) -> (Text, Text)? {
  if @all_sets().first_where(set => @setlists(set).is_empty()) is some(set) {
    lone = plan.parse(@sets[set].text())
    _ = builder.build(lone, songs, 1) catch reason {
      text = report.refusal_text(reason, lone, songs)
      return ("by itself", text.replace("No setlist:", "No setlist for Set {set}:"))
    }

    panic("a lone set was built that the model can't")
  }

  if not @can_fill(@sets.flat_map(set => set.tempos)) { return ("crowded", @crowded_text(printed)) }

  totals = @totals(@all_sets()).map(total => total + @breaks())
  if totals.is_empty() { return @blame_for_sets(printed) }

  (least, most) = try @window
  window = "window of {shown(least)} to {shown(most)}"
  if totals.any(total => least <= total <= most) {
    none
  } else if totals.all(total => total > most) {
    ("too long", "No setlist: the night is too long for the {window}.")
  } else if totals.all(total => total < least) {
    ("too short", "No setlist: the night is too short for the {window}.")
  } else {
    ("too narrow", "No setlist: the night's {window} is too narrow.")
  }
}

fn ModelNight.crowded_text(self, printed: Str) -> Text {
  var blamed = List<(Int, Int)>(), lines = ""
  for i, set in @sets {
    for slot, tempos in set.tempos {
      line = "  Set {i}, slot {slot + 1} (s): {condition_text(tempos)}\n"
      if printed.contains(line) {
        blamed.push(tempos)
        lines.add(line)
      }
    }
  }

  is_each_needed =
    List.filled_by(blamed.size, i => i).all(i => @can_fill(blamed[..i] + blamed[i + 1..]))
  if @can_fill(blamed) or not is_each_needed { return "other slots are to blame" }

  songs = Set.of(blamed.flat_map(tempos => @songs_for(tempos))).keys().sorted()
  "No setlist: these {blamed.size} slots have only {songs.size.with_noun("song", "songs")} "
    + "between them.\n{lines}No song can be played twice, and all that they can have is:\n"
    + songs.map(song => "  song{song}").join("\n")
}

fn ModelNight.blame_for_sets(self, printed: Str) -> (Text, Text) {
  blamed = @all_sets().filter(set => printed.contains("Set {set}"))
  is_each_needed = blamed.all(set => not @totals(blamed.filter(other => other != set)).is_empty())
  if not @totals(blamed).is_empty() or not is_each_needed {
    return ("wrong", "other sets are to blame")
  }

  names = blamed.map(set => "Set {set}").join("; ")
  opening = "No setlist: these sets can't all be played without"
  if @totals(blamed, takes_breaks: true).is_empty() {
    return ("rivals", "{opening} repeating a song: {names}.")
  }

  cure = "They could be played with breaks between them, instead of running straight on."
  ("keys", "{opening} two songs in a row in the same key: {names}.\n{cure}")
}

// What should be printed for the songs that were, or why they won't do.
fn ModelNight.text_for(self, printed: Str, songs: [Song]) -> Text {
  played = printed.words().filter_map(word => (try word.strip_prefix("song")).to_int())
  if Set.of(played).size != played.size { return "a song is repeated" }

  var text = "", from = 0, end = 0
  for i, set in @sets {
    way = played[from..from + set.tempos.size]
    if not @setlists(i).has(way) { return "set {i} breaks a rule" }

    runs_on = i > 0 and @sets[i - 1].pause == 0
    if runs_on and @songs[played[from - 1]].key == @songs[way[0]].key {
      return "set {i} runs on in one key"
    }

    from += way.size
    start = if i == 0 { 0 } else { end + @sets[i - 1].pause }
    end = start + @length(i, way)
    lone = setlist.Setlist.checked(plan.parse(set.text()), way.map(song => songs[song]))
      else return "set {i} isn't a setlist"
    cue = if runs_on { ", straight on" } else { "" }
    text.add("Set {i} ({shown(start)} to {shown(end)}{cue})\n{report.setlist_text(lone)}\n")
  }

  breaks = if @breaks() > 0 { ", with {shown(@breaks())} of breaks" } else { "" }
  text.add("The night runs {shown(end)}{breaks}.")
  (least, most) = @window else return "{text}\n"
  if not least <= end <= most { return "the night misses its window" }
  "{text} The window is {shown(least)} to {shown(most)}.\n"
}

// Returns the kind of answer.
fn check_night(seed: Int, may_run_on: Bool = false) -> Text {
  var rng = random.new(seed)
  drawn = draw(may_run_on, edit rng)
  songs = catalog.parse(drawn.catalog_text())
  planned = night_plan.parse(drawn.plan_text()) else panic("it has sets")
  built = build(planned, songs, seed) catch refusal {
    printed = report.night_refusal_text(refusal, planned, songs)
    (kind, expected) = drawn.refusal(printed, songs) else panic("seed {seed} has a night")
    expect printed == expected
    return kind
  }

  printed = report.night_text(built)
  expect printed == drawn.text_for(printed, songs)
  "night"
}

test "every line that's printed for a night is what the model expects" {
  set_time_limit(120s)
  var seen = Map<Text, Int>()
  for seed in 0..2000 { seen.increment(check_night(seed)) }
  expect seen.size == 7 and seen.values().all(count => count >= 30)  // Each answer is well tried.
}

test "every line that's printed for sets that run straight on is what the model expects" {
  set_time_limit(120s)
  var seen = Map<Text, Int>()
  for seed in 2000..4000 { seen.increment(check_night(seed, may_run_on: true)) }
  expect seen.size == 8 and seen.values().all(count => count >= 30)
}

test "a night that's drawn from any seed is printed as the model expects" (seed: u32) {
  _ = check_night(seed, each(false, true))
}
