// Finds the best shapes for a chord. It chooses what each string does in turn, and drops a branch
// as soon as it can't meet the rules or can't beat the shapes that it already has.

import ./fingering { Stop, easiest_fingering, extends_barre, finger_effort }
import ./names { Chord, Interval, Note }
import ./rules
import ./shape { Fret, Guitar, Shape }

// What counts against a shape, besides its fingers' effort. These are tuned so that the shapes in a
// chord book come first in standard tuning.
// A strum can simply begin after the strings below, but each one thins the sound more than the
// last.
const muted_below_penalty = 2
const muted_above_penalty = 9
const muted_between_penalty = 15
const inversion_penalty = 12
const omitted_note_penalty = 1
const position_penalty = 2   // For each fret from the capo to the furthest finger.
const wide_span_penalty = 3  // For each fret beyond three that the fingers cover.

// A set of notes, with one bit for each.
type Notes = u16

// One thing that a string can sound.
data Choice { stop: Stop, pitch: Int, note: Note }

// What one string can sound, and what it and the strings after it can do between them.
data Outlook { choices: List<Choice>, notes: Notes, lowest_pitch: Int }

// A chord on one guitar, in the form that the search reads.
data Goal {
  reach: Int,
  capo: Fret,
  required: Notes,
  spelled: Notes,
  // The note that's wanted at the bottom, which is the root unless a bass was named.
  bottom: Note,
  is_bass_named: Bool,
  // One for each string, and an empty one after the last.
  outlooks: List<Outlook>,
}

// What the strings that have been chosen so far add up to.
data Draft {
  notes: Notes = 0,
  lowest_pitch: Int? = none,
  // The pitch of a named bass that the chord's type lacks.
  foreign_pitch: Int? = none,
  frets: (Fret, Fret)? = none,
  // The fewest fingers that could press them.
  fingers: Size = 0,
  // The penalty for muted strings. The last few count as above, unless another string sounds.
  muting: Int = 0,
  muted_since_sound: Size = 0,
}

// The best shapes so far. It keeps up to twice as many as are wanted, so that it seldom sorts.
data Shortlist {
  limit: Int,
  shapes: List<Shape> = [],
  // A shape has to have a lower penalty than this to be of any use.
  cutoff: Int = Int.max_value(),
}

// Returns the best `limit` shapes, or all of them if there are fewer.
pub fn best_shapes(guitar: Guitar, chord: Chord, limit: Int) -> List<Shape> {
  require limit >= 1

  claim every shape in result { rules.is_right(guitar, chord, shape.strings) }
  claim result.size <= limit
  claim every i in 1..result.size { result[i - 1].penalty <= result[i].penalty }

  var shortlist = Shortlist { limit }, stops = List<Stop>()
  explore(goal_for(guitar, chord), Draft {}, edit stops, edit shortlist)
  shortlist.trim()
  for shape in shortlist.shapes {
    if not rules.passes_check(guitar, chord, shape.strings) { panic("a shape breaks the rules") }
  }

  shortlist.shapes
}

fn goal_for(guitar: Guitar, chord: Chord) -> Goal {
  required = notes_above(chord.root, chord.spelling.required)
  spelled = required | notes_above(chord.root, chord.spelling.optional)
  bass: Notes = if chord.bass is some(note) { only(note) } else { 0 }

  var outlooks = List<Outlook>()
  var notes: Notes = 0, lowest_pitch = Int.max_value()
  outlooks.push(Outlook { choices: [], notes, lowest_pitch })
  for open_pitch in reverse guitar.tuning {
    var choices = List<Choice>()
    for fret in guitar.capo..=guitar.last_fret {
      pitch = open_pitch + fret
      note = pitch % 12
      if (only(note) & (spelled | bass)) == 0 { continue }

      choices.push(Choice {
        stop: if fret == guitar.capo { :open } else { :fretted(fret) },
        pitch,
        note,
      })

      notes |= only(note)
      lowest_pitch = min(lowest_pitch, pitch)
    }

    outlooks.push(Outlook { choices, notes, lowest_pitch })
  }

  outlooks.reverse()
  Goal {
    reach: guitar.reach,
    capo: guitar.capo,
    required: required | bass,
    spelled,
    bottom: chord.bass else chord.root,
    is_bass_named: chord.bass is not none,
    outlooks,
  }
}

fn only(note: Note) -> Notes { u16(1) << note }

fn notes_above(root: Note, intervals: [Interval]) -> Notes {
  var notes: Notes = 0
  for interval in intervals { notes |= only((root + interval) % 12) }
  notes
}

// Offers the shortlist each shape that begins with `stops` and could be among the best.
fn explore(goal: Goal, draft: Draft, edit stops: List<Stop>, edit shortlist: Shortlist) {
  require stops.size < goal.outlooks.size

  decreases goal.outlooks.size - stops.size
  claim stops.size == old stops.size

  strings_left = goal.outlooks.size - 1 - stops.size
  penalty = least_penalty(goal, draft, goal.outlooks[stops.size], strings_left) else return
  if penalty + finger_effort * draft.fingers >= shortlist.cutoff { return }

  if strings_left == 0 {
    fingering =
      easiest_fingering(stops) else panic("the draft was counted at four fingers or fewer")
    shortlist.offer(Shape { strings: fingering.strings, penalty: penalty + fingering.effort })
    return
  }

  for choice in goal.outlooks[stops.size].choices {
    next = draft.sounding(goal, stops, choice) else continue
    stops.push(choice.stop)

    // allow(deep-input): it goes one level deeper for each of the instrument's strings.
    explore(goal, next, edit stops, edit shortlist)
    _ = stops.pop()
  }

  stops.push(:muted)
  explore(goal, draft.muted(), edit stops, edit shortlist)
  _ = stops.pop()
}

// Returns a penalty that no shape from this draft can beat, leaving out its fingers' effort. That's
// exact once no strings are left. Returns none if the draft can't lead to a shape.
fn least_penalty(goal: Goal, draft: Draft, outlook: Outlook, strings_left: Size) -> Int? {
  missing = goal.required & ~draft.notes
  if (missing & ~outlook.notes) != 0 or missing.count_ones() > strings_left { return none }

  var penalty = draft.muting
  penalty += omitted_note_penalty * (goal.spelled & ~(draft.notes | outlook.notes)).count_ones()
  if draft.frets is some((low, high)) {
    penalty += position_penalty * (high - goal.capo) + wide_span_penalty * max(high - low - 2, 0)
  }

  // A later string may be tuned lower, so the bottom note isn't settled until none can go beneath
  // it.
  if draft.lowest_pitch is some(pitch)
      and pitch % 12 != goal.bottom
      and pitch <= outlook.lowest_pitch {
    if goal.is_bass_named { return none }
    penalty += inversion_penalty
  }

  penalty
}

// Returns the draft with its next string sounding, or none if that breaks a rule.
fn Draft.sounding(self, goal: Goal, earlier: [Stop], choice: Choice) -> Draft? {
  var next = self
  if choice.stop is :fretted(fret) {
    (low, high) = @frets else (fret, fret)
    if max(high, fret) - min(low, fret) >= goal.reach { return none }
    next.frets = (min(low, fret), max(high, fret))
    if not extends_barre(earlier, fret) { next.fingers += 1 }
    if next.fingers > 4 { return none }
  }

  // With one pitch for this note, and the note at the bottom, it's nowhere else.
  if (only(choice.note) & goal.spelled) == 0 {
    if @foreign_pitch is some(pitch) and pitch != choice.pitch { return none }
    next.foreign_pitch = choice.pitch
  }

  next.notes |= only(choice.note)
  next.lowest_pitch = min(@lowest_pitch else choice.pitch, choice.pitch)
  if @lowest_pitch is not none {
    next.muting += (muted_between_penalty - muted_above_penalty) * @muted_since_sound
  }

  next.muted_since_sound = 0
  next
}

fn Draft.muted(self) -> Draft {
  run = @muted_since_sound + 1
  penalty = if @lowest_pitch is none { muted_below_penalty * run } else { muted_above_penalty }
  Draft { ..self, muting: @muting + penalty, muted_since_sound: run }
}

fn Shortlist.offer(edit self, take shape: Shape) {
  if shape.penalty >= @cutoff { return }
  @shapes.push(shape)
  if @shapes.size / 2 >= @limit { @trim() }
}

// The sort is stable, so a tie goes to the shape that was found first, whatever the limit is.
fn Shortlist.trim(edit self) {
  @shapes.sort_by_int(shape => shape.penalty)
  @shapes.truncate(@limit)
  if @shapes.size == @limit and @shapes.last() is some(worst) { @cutoff = worst.penalty }
}
