import random
import ./times

// The model's view of a song and a gig. It shares nothing with the code but the files' text.
data ModelSong { key: Int, tempo: Int, seconds: Int }

data ModelGig {
  songs: List<ModelSong>,
  tempos: List<(Int, Int)>,
  gap: Int,
  shortest: Int,
  longest: Int,
}

// Each row is one key, spelled in two ways.
const spellings: List<List<Text>> = [["C#", "Db"], ["C#m", "Db minor"], ["E", "Fb"]]

fn draw(edit rng: random.Rng) -> ModelGig {
  songs = List.filled_by(rng.between(3, 7), _ => ModelSong {
    key: rng.below(3),
    tempo: rng.between(1, 4),
    seconds: 60 * rng.between(2, 5),
  })

  tempos = List.filled_by(rng.between(1, 5), _ => (rng.between(0, 2), rng.between(2, 5)))
  shortest = 30 * rng.between(5 * tempos.size, 10 * tempos.size)
  ModelGig {
    songs,
    tempos,
    gap: 30 * rng.below(3),
    shortest,
    longest: shortest + 30 * rng.below(4),
  }
}

fn ModelGig.build(self) -> Setlist {
  var catalog_text = "title,key,tempo,duration,energy,singer\n"
  for i, song in @songs {
    key = spellings[song.key][i % 2]
    catalog_text.add("{i},{key},{song.tempo},{song.seconds / 60}:00,low,Ann\n")
  }

  var plan_text = "window: {times.format(@shortest)} to {times.format(@longest)}\n"
  plan_text.add("gap: {times.format(@gap)}\n")
  for (low, high) in @tempos { plan_text.add("slot: tempo >= {low} and tempo <= {high}\n") }
  build(plan.parse(plan_text), catalog.parse(catalog_text), 1)
}

// Every way to give each of these slots a song of its own that meets its condition.
fn ModelGig.fillings(self, slots: [Int]) -> List<List<Int>> {
  var ways: List<List<Int>> = [[]]
  for slot in slots {
    (low, high) = @tempos[slot]
    var longer = List<List<Int>>()
    for way in ways {
      for i, song in @songs {
        if low <= song.tempo <= high and not way.has(i) { longer.push(way + [i]) }
      }
    }

    ways = longer
  }

  ways
}

fn ModelGig.changes_key(self, slots: [Int], way: [Int]) -> Bool {
  for i in 1..way.size {
    if slots[i] == slots[i - 1] + 1 and @songs[way[i]].key == @songs[way[i - 1]].key {
      return false
    }
  }

  true
}

fn ModelGig.can_change_key(self, slots: [Int]) -> Bool {
  @fillings(slots).any(way => @changes_key(slots, way))
}

fn ModelGig.total(self, way: [Int]) -> Int { way.sum(i => @songs[i].seconds + @gap) - @gap }
fn ModelGig.fits(self, way: [Int]) -> Bool { @shortest <= @total(way) <= @longest }

// Whether what the refusal says is true, and whether each slot that it blames is needed for that.
fn ModelGig.bears_out(self, refusal: Refusal, slots: [Int]) -> Bool {
  ways = @fillings(slots)
  totals = ways.map(way => @total(way))
  match refusal {
    :no_song(slot, _) => @fillings([slot]).is_empty()
    :crowded(blamed, _) => @fillings(blamed).is_empty()
      and blamed.all(slot => not @fillings(blamed.filter(other => other != slot)).is_empty())
    :too_long(at_least) => totals.min() == at_least and at_least > @longest
    :too_short(at_most) => totals.max() == at_most and at_most < @shortest
    :key_clash(blamed, _) => not @fillings(blamed).is_empty()
      and not @can_change_key(blamed)
      and blamed.all(slot => @can_change_key(blamed.filter(other => other != slot)))
    :no_such_total => not ways.any(way => @fits(way))
      and totals.any(total => total < @shortest)
      and totals.any(total => total > @longest)
    :keys_or_window => ways.any(way => @fits(way)) and @can_change_key(slots)
  }
}

table kind(refusal: Refusal) -> Str {
  :no_song(_, _)   => "no song"
  :crowded(_, _)   => "crowded"
  :too_long(_)     => "too long"
  :too_short(_)    => "too short"
  :key_clash(_, _) => "key clash"
  :no_such_total   => "no such total"
  :keys_or_window  => "keys or window"
}

test "agrees with trying every setlist, and every refusal is true" {
  set_time_limit(120s)
  var rng = random.new(1), seen = Map<Text, Int>()
  for _ in 0..2000 {
    gig = draw(edit rng)
    slots: List<Int> = List.filled_by(gig.tempos.size, slot => slot)
    setlists = gig.fillings(slots).filter(way => gig.changes_key(slots, way) and gig.fits(way))
    setlist = gig.build() catch Refusal(refusal) {
      expect setlists.is_empty() and gig.bears_out(refusal, slots)
      seen.increment(kind(refusal))
      continue
    }

    expect setlists.has(setlist.songs.filter_map(song => song.title.to_int()))
    seen.increment("setlist")
  }

  expect seen.size == 8 and seen.values().all(count => count >= 10)  // Each answer is well tried.
}
