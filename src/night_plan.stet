// The plan for a night of sets. Each set is written like a lone one, below its name:
//
//   window: 1:40:00 to 1:50:00
//   break: 20:00
//
//   [Early]
//   window: 40:00 to 45:00
//   opener: tempo >= 140
import unicode
import ./input { Mistake }
import ./plan { Entry, Plan, Section, Window }
import ./times { Seconds }

// With a break of 0, the next set runs straight on. The last set's is always 0.
pub data PlannedSet { name: Text, plan: Plan, break_after: Seconds }

pub data NightPlan { sets: List<PlannedSet>, window: Window? }
  where sets.size > 0 and sets[sets.size - 1].break_after == 0

// The length is from the first note to the last.
pub spec fn NightPlan.allows_length(self, length: Int) -> Bool {
  window = @window else return true
  window.shortest <= length <= window.longest
}

// Whether this set begins the second that the one before it ends.
pub fn NightPlan.runs_on(self, set: Int) -> Bool {
  require 0 <= set < @sets.size

  set > 0 and @sets[set - 1].break_after == 0
}

// The same sets, with a break of a second wherever one ran straight on.
pub fn NightPlan.with_breaks(self) -> NightPlan {
  claim result.sets.size == @sets.size
  claim every i in 0..@sets.size { identical(result.sets[i].plan, @sets[i].plan) }
  claim every i in 1..@sets.size { result.sets[i - 1].break_after > 0 }

  sets = List.filled_by(@sets.size, i => {
    if i + 1 < @sets.size and @runs_on(i + 1) {
      PlannedSet { ..@sets[i], break_after: 1 }
    } else {
      @sets[i]
    }
  })

  NightPlan { sets, window: @window }
}

pub fn NightPlan.total_breaks(self) -> Int { @sets.sum(set => Int(set.break_after)) }

// Returns none if no line begins a set.
pub fn parse(text: Str) -> NightPlan? {
  lines = plan.trimmed_lines(text)
  headings = lines.map(content => read_heading(content))
  starts = List.filled_by(lines.size, at => at).filter(at => headings[at] is not none)
  top = read_top(lines[..try starts.first()])

  var sets = List<PlannedSet>(), first_lines = Map<Text, Int>()
  for i, start in starts {
    name = headings[start] else panic("a set starts at its heading")
    line = start + 1
    if name.is_empty() {
      fail Mistake { line, message: "the set needs a name, as in [Early]" }
    }

    if first_lines.get(unicode.name_key(name)) is some(first) {
      fail Mistake { line, message: "a set called \"{name}\" is already on line {first}" }
    }

    first_lines[unicode.name_key(name)] = line
    next = starts.get(i + 1)
    part = read_set(lines[..next else lines.size], start + 1)
    sets.push(PlannedSet {
      name,
      plan: part.plan(top, name, line),
      break_after: part.break_after(top, name, next.map(at => at + 1)),
    })
  }

  NightPlan { sets, window: top.section.window }
}

fn read_heading(content: Str) -> Text? {
  unicode.trim(try (try content.strip_prefix("[")).strip_suffix("]"))
}

// The lines above the first set, or those of one set.
type Part { section: Section = Section {}, pause: Break? = none }
type Break { length: Seconds, line: Int }

fn read_top(lines: [Text]) -> Part {
  var top = Part {}
  for index, content in lines {
    entry = plan.read_entry(content, index + 1) else continue
    if entry.name.lower_ascii() is not "window" | "gap" | "break" {
      fail Mistake { line: entry.line, message: "this slot is above the first set" }
    }

    top.add(entry)
  }

  top
}

fn read_set(lines: [Text], from: Int) -> Part {
  var part = Part {}
  for index in from..lines.size {
    if plan.read_entry(lines[index], index + 1) is some(entry) { part.add(entry) }
  }

  part
}

fn Part.add(edit self, entry: Entry) {
  if entry.name.lower_ascii() != "break" { return @section.add(entry) }
  if @pause is not none { fail entry.given_twice() }

  line = entry.line
  length = times.parse(entry.value)
    else fail Mistake { line, message: "the break must be {times.expected_form}" }
  @pause = Break { length, line }
}

fn Part.plan(self, top: Part, name: Str, line: Int) -> Plan {
  if @section.slots.is_empty() {
    fail Mistake { line, message: "the set \"{name}\" has no slots" }
  }

  window = @section.window else fail Mistake {
    line,
    message: "the set \"{name}\" needs a line like window: 40:00 to 45:00",
  }

  Plan { slots: @section.slots, window, gap: @section.gap else top.section.gap else 0 }
}

// `next_line` is where the next set begins, if there is one.
fn Part.break_after(self, top: Part, name: Str, next_line: Int?) -> Seconds {
  // The next set runs straight on only if a break of 0:00 was given, and this set's own comes
  // first.
  claim if succeeds and next_line is not none {
    (result == 0) == (@pause?.length == 0 or (@pause is none and top.pause?.length == 0))
  }

  if next_line is none {
    own = @pause else return 0
    fail Mistake { line: own.line, message: "the last set can't have a break after it" }
  }

  pause = @pause else top.pause else fail Mistake {
    line: next_line,
    message: "there's no break between \"{name}\" and this set. Add a line like break: 20:00",
  }

  pause.length
}
