// The words that the band leader reads. Slots are numbered from 1 here.
import printf
import unicode { Align }
import ./catalog { Song }
import ./night
import ./night_plan { NightPlan }
import ./night_refusal { Booking, NightRefusal }
import ./plan { Plan, Slot, Window }
import ./refusal { Gig, Refusal, Narrowing }
import ./setlist { Setlist }
import ./times

table Column | heading: Str | align: Align {
  number     | "#"          | :right
  slot       | "Slot"       | :left
  song       | "Song"       | :left
  key        | "Key"        | :left
  tempo      | "Tempo"      | :right
  energy     | "Energy"     | :left
  singer     | "Singer"     | :left
  length     | "Length"     | :right
  starts     | "Starts"     | :right
  ends       | "Ends"       | :right
}

pub fn setlist_text(setlist: Setlist) -> Text {
  timings = setlist.timings()
  var rows: List<List<Text>> = [Column.all.map(column => Text(column.heading))]
  for i, song in setlist.songs {
    rows.push(Column.all.map(column => match column {
      :number => "{i + 1}"
      :slot => setlist.plan.slots[i].name
      :song => song.title
      :key => song.written_key
      :tempo => "{song.tempo}"
      :energy => Text(song.energy.name)
      :singer => song.singer
      :length => times.format(song.duration)
      :starts => times.format(timings[i].start)
      :ends => times.format(timings[i].end)
    }))
  }

  grid = unicode.format_table(rows, Column.all.map(column => column.align))
  total = times.format(timings[timings.size - 1].end)
  "{grid}\nTotal {total}{with_gaps(setlist.plan)}. The window is {window_text(setlist.plan.window)}.\n"
}

pub fn night_text(played: night.Night) -> Text {
  timings = played.timings()
  var text = ""
  for i, timing in timings {
    name = printf.replace_control_chars(played.plan.sets[i].name)
    cue = if played.plan.runs_on(i) { ", straight on" } else { "" }
    text.add("{name} ({times.format(timing.start)} to {times.format(timing.end)}{cue})\n")
    text.add("{setlist_text(played.setlist(i))}\n")
  }

  text.add("The night runs {times.format(timings[timings.size - 1].end)}")
  if played.plan.total_breaks() > 0 {
    text.add(", with {times.format(played.plan.total_breaks())} of breaks")
  }

  if played.plan.window is some(window) { text.add(". The window is {window_text(window)}") }
  "{text}.\n"
}

pub fn warnings(slots: [Slot], songs: [Song]) -> List<Text> {
  names = Set.of(slots.flat_map(slot => slot.condition.unknown_names(songs)))
  names.map(name => "the plan names the {name}, which no song has")
}

pub fn refusal_text(refusal: Refusal, plan: Plan, songs: [Song]) -> Text {
  proved require Gig { plan, songs }.bears_out(refusal)

  "No setlist: {safe_text(refusal_lines(refusal, plan, songs))}"
}

pub fn night_refusal_text(refusal: NightRefusal, plan: NightPlan, songs: [Song]) -> Text {
  proved require Booking { plan, songs }.bears_out(refusal)

  lines: List<Text> = match refusal {
    :in_set(set, reason) => {
      name = printf.replace_control_chars(plan.sets[set].name)
      return "No setlist for {name}: {safe_text(refusal_lines(reason, plan.sets[set].plan, songs))}"
    }
    :crowded(places, listed) => {
      slot_lines = places.map(place => {
        set = plan.sets[place.set]
        "  {set.name}, {slot_text(set.plan, place.slot)}"
      })

      crowded_lines(slot_lines, listed.map(song => songs[song]))
    }
    :rivals(sets) => [
      "these sets can't all be played without repeating a song: {names(plan, sets)}.",
    ]
    :key_clash(sets) => [
      "these sets can't all be played without two songs in a row in the same key: {names(plan, sets)}.",
      "They could be played with breaks between them, instead of running straight on.",
    ]
    :too_long => ["the night is too long for the {night_window(plan)}."]
    :too_short => ["the night is too short for the {night_window(plan)}."]
    :too_narrow => ["the night's {night_window(plan)} is too narrow."]
  }

  "No setlist: {safe_text(lines)}"
}

fn names(plan: NightPlan, sets: [Int]) -> Text { sets.map(set => plan.sets[set].name).join("; ") }

fn night_window(plan: NightPlan) -> Text {
  "window of {window_text(plan.window else panic("only a window that's given is blamed"))}"
}

fn safe_text(lines: [Text]) -> Text {
  lines.map(line => printf.replace_control_chars(line)).join("\n")
}

fn refusal_lines(refusal: Refusal, plan: Plan, songs: [Song]) -> List<Text> {
  window = "the window of {window_text(plan.window)}"
  match refusal {
    :no_song(slot, narrowings) => no_song_lines(slot, narrowings, plan, songs)
    :crowded(slots, listed) => {
      crowded_lines(slots.map(slot => slot_line(plan, slot)), listed.map(song => songs[song]))
    }
    :key_clash(slots, by_key) => key_clash_lines(slots, by_key, plan, songs)
    :too_long(at_least) => [
      "the set is too long for {window}.",
      "Even the shortest songs that fill the slots run {times.format(at_least)}{with_gaps(plan)}.",
    ]
    :too_short(at_most) => [
      "the set is too short for {window}.",
      "Even the longest songs that fill the slots run {times.format(at_most)}{with_gaps(plan)}.",
    ]
    :no_such_total => [
      "{window} is too narrow.",
      "The songs that fill the slots can run shorter or longer, but never add up to a time in it.",
    ]
    :keys_or_window => [
      "every set that fits {window} has two songs in a row in the same key.",
      "The keys can be kept apart if the window is wider.",
    ]
  }
}

fn no_song_lines(slot: Int, narrowings: [Narrowing], plan: Plan, songs: [Song]) -> List<Text> {
  lines: List<Text> = [
    "no song meets this slot's condition.",
    slot_line(plan, slot),
    "The catalog has {songs.size.with_noun("song", "songs")}.",
  ]
  lines + narrowings.map(narrowing => "  {narrowing.part.text} leaves {narrowing.left.size}")
}

fn crowded_lines(slot_lines: [Text], fitting: [Song]) -> List<Text> {
  supply = fitting.size.with_noun("song", "songs")
  var lines: List<Text> = ["these {slot_lines.size} slots have only {supply} between them."]
  lines.extend(slot_lines)
  lines.push("No song can be played twice, and all that they can have is:")
  lines + fitting.map(song => "  {song.title}")
}

fn key_clash_lines(slots: [Int], by_key: [List<Int>], plan: Plan, songs: [Song]) -> List<Text> {
  var lines: List<Text> = ["however these slots are filled, two in a row are in the same key."]
  lines.append(slots.map(slot => slot_line(plan, slot)))
  lines.push("The songs that they can have, by key:")
  for positions in by_key {
    group = positions.map(song => songs[song])
    lines.push("  {group[0].written_key}: {some_titles(group)}")
  }

  lines
}

const titles_shown = 5

fn some_titles(songs: [Song]) -> Text {
  titles = songs.first_items(titles_shown).map(song => song.title).join("; ")
  if songs.size > titles_shown { "{titles}; and {songs.size - titles_shown} more" } else { titles }
}

fn slot_line(plan: Plan, slot: Int) -> Text { "  {slot_text(plan, slot)}" }

fn slot_text(plan: Plan, slot: Int) -> Text {
  "slot {slot + 1} ({plan.slots[slot].name}): {plan.slots[slot].condition.text}"
}

fn window_text(window: Window) -> Text {
  "{times.format(window.shortest)} to {times.format(window.longest)}"
}

fn with_gaps(plan: Plan) -> Text {
  if plan.total_gaps() == 0 { return "" }
  ", with {(plan.slots.size - 1).with_noun("gap", "gaps")} of {times.format(plan.gap)}"
}
