// The words that the band leader reads. Slots are numbered from 1 here.
import printf
import unicode { Align }
import ./catalog { Song }
import ./night
import ./plan { Plan, Window }
import ./refusal { Gig, Refusal, Step }
import ./setlist { Setlist }
import ./times

table Column | heading: Str | align: Align {
  number     | "#"          | :right
  slot       | "Slot"       | :left
  song       | "Song"       | :left
  key        | "Key"        | :left
  tempo      | "Tempo"      | :right
  energy     | "Energy"     | :left
  singer     | "Singer"     | :left
  length     | "Length"     | :right
  starts     | "Starts"     | :right
  ends       | "Ends"       | :right
}

pub fn setlist_text(setlist: Setlist) -> Text {
  timings = setlist.timings()
  var rows: List<List<Text>> = [Column.all.map(column => Text(column.heading))]
  for i, song in setlist.songs {
    rows.push(Column.all.map(column => match column {
      :number => "{i + 1}"
      :slot => setlist.plan.slots[i].name
      :song => song.title
      :key => song.written_key
      :tempo => "{song.tempo}"
      :energy => Text(song.energy.name)
      :singer => song.singer
      :length => times.format(song.duration)
      :starts => times.format(timings[i].start)
      :ends => times.format(timings[i].end)
    }))
  }

  grid = unicode.format_table(rows, Column.all.map(column => column.align))
  total = times.format(timings[timings.size - 1].end)
  "{grid}\nTotal {total}{with_gaps(setlist.plan)}. The window is {window_text(setlist.plan.window)}.\n"
}

pub fn night_text(played: night.Night) -> Text {
  timings = played.timings()
  var text = ""
  for i, timing in timings {
    name = printf.replace_control_chars(played.plan.sets[i].name)
    text.add("{name} ({times.format(timing.start)} to {times.format(timing.end)})\n")
    text.add("{setlist_text(played.setlist(i))}\n")
  }

  text.add("The night runs {times.format(timings[timings.size - 1].end)}")
  if timings.size > 1 {
    text.add(", with {times.format(played.plan.total_breaks())} of breaks")
  }

  if played.plan.window is some(window) { text.add(". The window is {window_text(window)}") }
  "{text}.\n"
}

pub fn warnings(plan: Plan, songs: [Song]) -> List<Text> {
  names = Set.of(plan.slots.flat_map(slot => slot.condition.unknown_names(songs)))
  names.map(name => "the plan names the {name}, which no song has")
}

pub fn refusal_text(refusal: Refusal, plan: Plan, songs: [Song]) -> Text {
  proved require Gig { plan, songs }.bears_out(refusal)

  window = "the window of {window_text(plan.window)}"
  lines: List<Text> = match refusal {
    :no_song(slot, steps) => no_song_lines(slot, steps, plan, songs)
    :crowded(slots, listed) => crowded_lines(slots, listed.map(song => songs[song]), plan)
    :key_clash(slots, by_key) => key_clash_lines(slots, by_key, plan, songs)
    :too_long(at_least) => [
      "the set is too long for {window}.",
      "Even the shortest songs that fill the slots run {times.format(at_least)}{with_gaps(plan)}.",
    ]
    :too_short(at_most) => [
      "the set is too short for {window}.",
      "Even the longest songs that fill the slots run {times.format(at_most)}{with_gaps(plan)}.",
    ]
    :no_such_total => [
      "{window} is too narrow.",
      "The songs that fill the slots can run shorter or longer, but never add up to a time in it.",
    ]
    :keys_or_window => [
      "every set that fits {window} has two songs in a row in the same key.",
      "The keys can be kept apart if the window is wider.",
    ]
  }

  "No setlist: {lines.map(line => printf.replace_control_chars(line)).join("\n")}"
}

fn no_song_lines(slot: Int, steps: [Step], plan: Plan, songs: [Song]) -> List<Text> {
  lines: List<Text> = [
    "no song meets this slot's condition.",
    slot_line(plan, slot),
    "The catalog has {songs.size.with_noun("song", "songs")}.",
  ]
  lines + steps.map(step => "  {step.part.text} leaves {step.left.size}")
}

fn crowded_lines(slots: [Int], fitting: [Song], plan: Plan) -> List<Text> {
  supply = fitting.size.with_noun("song", "songs")
  var lines: List<Text> = ["these {slots.size} slots have only {supply} between them."]
  lines.append(slots.map(slot => slot_line(plan, slot)))
  lines.push("No song can be played twice, and all that they can have is:")
  lines + fitting.map(song => "  {song.title}")
}

fn key_clash_lines(slots: [Int], by_key: [List<Int>], plan: Plan, songs: [Song]) -> List<Text> {
  var lines: List<Text> = ["however these slots are filled, two in a row are in the same key."]
  lines.append(slots.map(slot => slot_line(plan, slot)))
  lines.push("The songs that they can have, by key:")
  for positions in by_key {
    group = positions.map(song => songs[song])
    lines.push("  {group[0].written_key}: {some_titles(group)}")
  }

  lines
}

const titles_shown = 5

fn some_titles(songs: [Song]) -> Text {
  titles = songs.first_items(titles_shown).map(song => song.title).join("; ")
  if songs.size > titles_shown { "{titles}; and {songs.size - titles_shown} more" } else { titles }
}

fn slot_line(plan: Plan, slot: Int) -> Text {
  "  slot {slot + 1} ({plan.slots[slot].name}): {plan.slots[slot].condition.text}"
}

fn window_text(window: Window) -> Text {
  "{times.format(window.shortest)} to {times.format(window.longest)}"
}

fn with_gaps(plan: Plan) -> Text {
  if plan.total_gaps() == 0 { return "" }
  ", with {(plan.slots.size - 1).with_noun("gap", "gaps")} of {times.format(plan.gap)}"
}
