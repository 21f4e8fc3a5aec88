// Finds the best shapes for a chord. It chooses what each string does in turn, and drops a branch
// as soon as it can't meet the rules or can't beat the shapes that it already has.

part proofs/pruning, proofs/search

import ./fingering {
  Stop, easiest_fingering, extends_barre, fewest_fingers, finger_effort, has_stops,
}
import ./names { Chord, Interval, Note }
import ./ranking
import ./rules
import ./shape { Fret, Guitar, Shape, Touch }

// What counts against a shape, besides its fingers' effort. These are tuned so that the shapes in a
// chord book come first in standard tuning.
// A strum can simply begin after the strings below, but each one thins the sound more than the
// last.
const muted_below_penalty = 2
const muted_above_penalty = 9
const muted_between_penalty = 15
const inversion_penalty = 12
const omitted_note_penalty = 1
const position_penalty = 2   // For each fret from the capo to the furthest finger.
const wide_span_penalty = 3  // For each fret beyond three that the fingers cover.

// A set of notes, with one bit for each.
type Notes = u16

// One thing that a string can sound.
data Choice { stop: Stop, pitch: Int, note: Note }

// What one string can sound, and what it and the strings after it can do between them.
data Outlook { choices: List<Choice>, notes: Notes, lowest_pitch: Int }

// A chord on one guitar, in the form that the search reads.
data Goal {
  reach: Int,
  capo: Fret,
  required: Notes,
  spelled: Notes,
  // The note that's wanted at the bottom, which is the root unless a bass was named.
  bottom: Note,
  is_bass_named: Bool,
  // How many strings a strum has to sound, or 0 if any string may be muted.
  strum: Int,
  // One for each string, and an empty one after the last.
  outlooks: List<Outlook>,
  guitar: ProofOnly<Guitar>,
  chord: ProofOnly<Chord>,
}

// What the strings that have been chosen so far add up to.
data Draft {
  notes: Notes = 0,
  lowest_pitch: Int? = none,
  // The pitch of a named bass that the chord's type lacks.
  foreign_pitch: Int? = none,
  frets: (Fret, Fret)? = none,
  // The fewest fingers that could press them.
  fingers: Size = 0,
  // The penalty for muted strings. The last few count as above, unless another string sounds.
  muting: Int = 0,
  muted_since_sound: Size = 0,
}

// The best shapes so far. It keeps up to twice as many as are wanted, so that it seldom sorts.
data Shortlist {
  limit: Int,
  shapes: List<Shape> = [],
  // A shape has to have a lower penalty than this to be of any use.
  cutoff: Int? = none,
}

// Returns the best `limit` shapes, or all of them if there are fewer. With a `strum`, it passes
// over those that can't be strummed, and the rest keep their order.
pub fn best_shapes(guitar: Guitar, chord: Chord, limit: Int, strum: Int = 0) -> List<Shape> {
  require limit >= 1, strum >= 0

  claim every shape in result { rules.is_right(guitar, chord, shape.strings) }
  claim every shape in result { rules.suits_strum(shape.strings, strum) }
  claim every shape in result { ranking.is_scored(guitar, chord, shape) }
  claim ranking.are_best(guitar, chord, strum, result, limit)
  claim every strings: List<Touch> {
    if rules.is_right(guitar, chord, strings) and rules.suits_strum(strings, strum) {
      result.size > 0
    }
  }

  claim ranking.are_distinct(result)
  claim result.size <= limit
  claim every i in 1..result.size { result[i - 1].penalty <= result[i].penalty }

  if strum > guitar.tuning.size { return [] }

  var shortlist = Shortlist { limit }, stops = List<Stop>()
  goal = goal_for(guitar, chord, strum)
  explore(goal, Draft {}, edit stops, edit shortlist)
  spec untrimmed = shortlist
  shortlist.trim()

  proof stays_covered(goal, untrimmed, shortlist)
  prove every wanted: List<Stop> {
    if ranking.can_play_frets(guitar, chord, strum, wanted) { shortlist.covers(goal, wanted) }
  } by {
    playable_frets_are_reached(goal, wanted)
  }

  proof ranking.playable_is_offered(guitar, chord, strum, shortlist.shapes, limit)

  // So the check below never fails. It's cheap, and still guards a build that skips the proofs.
  prove every shape in shortlist.shapes { rules.is_right(guitar, chord, shape.strings) }
  for shape in shortlist.shapes {
    if not rules.passes_check(guitar, chord, shape.strings) { panic("a shape breaks the rules") }
  }

  shortlist.shapes
}

// Returns the shape on a chord's list that has these frets, however far down it is. It only scores
// them, by following their branch of the search. `pins.fault_in` decides if they can be played.
pub fn shape_with(guitar: Guitar, chord: Chord, stops: [Stop]) -> Shape {
  proved require ranking.can_play_frets(guitar, chord, 0, stops)

  claim has_stops(result.strings, stops)
    and rules.is_right(guitar, chord, result.strings)
    and ranking.is_scored(guitar, chord, result)

  goal = goal_for(guitar, chord, 0)
  proof playable_frets_are_reached(goal, stops)

  var draft = Draft {}
  for string, stop in stops {
    invariant draft.sums_up(goal, stops[..string]) and can_begin(goal, stops[..string])

    proof start_can_begin(goal, stops[..string] + [stop], stops)
    if stop is :muted {
      proof muting_is_summed(goal, draft, stops[..string])
      draft = draft.muted()
      continue
    }

    pitch = guitar.tuning[string] + if stop is :fretted(fret) { fret } else { guitar.capo }
    choice = Choice { stop, pitch, note: pitch % 12 }
    proof sounding_is_summed(goal, draft, stops[..string], choice)
    next = draft.sounding(goal, stops[..string], choice)

    // So the panic below can't happen.
    prove next is not none
    draft = next else panic("the frets can be played")
  }

  proof least_penalty_is_a_bound(goal, draft, stops, stops)
  proof last_penalty_is_exact(goal, draft, stops)
  penalty = least_penalty(goal, draft, goal.outlooks[stops.size], 0)

  // Nor can this one.
  prove penalty is not none
  finished_shape(proof_only(goal), stops, penalty else panic("the frets can be played"))
}

// Gives a whole set of frets its easiest fingers, and adds their effort to the frets' penalty.
fn finished_shape(goal: ProofOnly<Goal>, stops: [Stop], frets_penalty: Int) -> Shape {
  proved require goal.is_valid() and meets_goal(goal, stops)
  proved require frets_penalty == ranking.frets_penalty(goal.guitar, goal.chord, stops)

  claim has_stops(result.strings, stops) and is_ranked(goal, result)

  // So the panic below can't happen.
  prove fewest_fingers(stops) <= 4
  easiest = easiest_fingering(stops) else panic("the draft was counted at four fingers or fewer")
  proof met_goal_is_right(goal, stops, easiest.strings)
  Shape { strings: easiest.strings, penalty: frets_penalty + easiest.effort }
}

fn goal_for(guitar: Guitar, chord: Chord, strum: Int) -> Goal {
  proved require 0 <= strum <= guitar.tuning.size

  claim result.guitar == guitar and result.chord == chord and result.strum == strum
  claim result.is_valid()

  required = notes_above(chord.root, chord.spelling.required)
  optional = notes_above(chord.root, chord.spelling.optional)
  spelled = required | optional
  bass: Notes = if chord.bass is some(note) { only(note) } else { 0 }

  proof has_only(chord.bass else 0)
  proof has_none(0)
  proof has_either(required, optional)
  proof has_either(required, bass)
  proof has_either(spelled, bass)

  past_last = Outlook { choices: [], notes: 0, lowest_pitch: Int.max_value() }
  var outlooks = List.filled(guitar.tuning.size + 1, past_last)
  for string in reverse 0..guitar.tuning.size {
    invariant has_outlooks(guitar, chord, outlooks, string)

    outlooks[string] =
      outlook_for(guitar, proof_only(chord), string, spelled | bass, outlooks[string + 1])
  }

  Goal {
    reach: guitar.reach,
    capo: guitar.capo,
    required: required | bass,
    spelled,
    bottom: chord.bass else chord.root,
    is_bass_named: chord.bass is not none,
    strum,
    outlooks,
    guitar: proof_only(guitar),
    chord: proof_only(chord),
  }
}

fn outlook_for(
  guitar: Guitar,
  chord: ProofOnly<Chord>,
  string: Size,
  wanted: Notes,
  after: Outlook,
) -> Outlook {
  require string < guitar.tuning.size
  proved require every n in 0..12 { has(wanted, n) == is_wanted(chord, n) }

  claim is_outlook(guitar, chord, string, result, after)

  var choices = List<Choice>(), notes = after.notes, lowest_pitch = after.lowest_pitch
  for fret in guitar.capo..guitar.last_fret + 1 {
    invariant every stop: Stop {
      if can_sound(guitar, chord, string, stop)
          and ranking.pitch_on(guitar, string, stop) < guitar.tuning[string] + fret {
        any choice in choices { choice.stop == stop }
      }
    }

    invariant lowest_pitch <= after.lowest_pitch
    invariant are_rising(choices)
      and every choice in choices { choice.pitch < guitar.tuning[string] + fret }

    pitch = guitar.tuning[string] + fret
    note = pitch % 12
    proof has_note(wanted, note)
    if (only(note) & wanted) == 0 { continue }

    choices.push(Choice {
      stop: if fret == guitar.capo { :open } else { :fretted(fret) },
      pitch,
      note,
    })

    proof has_either(notes, only(note))
    notes |= only(note)
    lowest_pitch = min(lowest_pitch, pitch)
  }

  Outlook { choices, notes, lowest_pitch }
}

fn only(note: Note) -> Notes { u16(1) << note }

fn notes_above(root: Note, intervals: [Interval]) -> Notes {
  claim result < 4096
  claim every n in 0..12 {
    has(result, n) == any i in intervals { (root + i) % 12 == n }
  }

  var notes: Notes = 0
  for interval in intervals { notes |= only((root + interval) % 12) }
  notes
}

// Offers the shortlist each shape that begins with `stops` and could be among the best.
fn explore(goal: Goal, draft: Draft, edit stops: List<Stop>, edit shortlist: Shortlist) {
  require stops.size < goal.outlooks.size
  proved require goal.is_valid() and draft.sums_up(goal, stops) and can_begin(goal, stops)
  proved require shortlist.is_valid() and ranking.are_distinct(shortlist.shapes)
  proved require every shape in shortlist.shapes { not begins_with(shape.strings, stops) }
  proved require every shape in shortlist.shapes { is_ranked(goal, shape) }

  decreases goal.outlooks.size - stops.size
  claim stops == old stops and shortlist.limit == old shortlist.limit and shortlist.is_valid()
  claim every shape in shortlist.shapes { is_ranked(goal, shape) }
  claim ranking.are_distinct(shortlist.shapes)
  claim every shape in shortlist.shapes {
    (old shortlist.shapes).has(shape) or begins_with(shape.strings, old stops)
  }

  // Each playable set of frets that begins this way is kept or outdone, and stays so.
  claim every wanted: List<Stop> {
    if (old shortlist).covers(goal, wanted) or leads_to(goal, old stops, wanted) {
      shortlist.covers(goal, wanted)
    }
  }

  strings_left = goal.outlooks.size - 1 - stops.size
  least = least_penalty(goal, draft, goal.outlooks[stops.size], strings_left)

  // So neither of the two returns below drops a shape that's needed.
  prove every wanted: List<Stop> {
    if leads_to(goal, stops, wanted) {
      least is some(bound)
        and ranking.costs_at_least(
          goal.guitar,
          goal.chord,
          wanted,
          bound + finger_effort * draft.fingers,
        )
    }
  } by {
    least_penalty_is_a_bound(goal, draft, stops, wanted)
  }

  penalty = least else return
  if not shortlist.has_room_for(penalty + finger_effort * draft.fingers) { return }

  if strings_left == 0 {
    proof last_penalty_is_exact(goal, draft, stops)
    shape = finished_shape(proof_only(goal), stops, penalty)
    prove every other in shortlist.shapes {
      ranking.differ(other.strings, shape.strings) and ranking.differ(shape.strings, other.strings)
    }

    shortlist.offer(shape)
    proof stays_covered(goal, old shortlist, shortlist)

    return
  }

  choices = goal.outlooks[stops.size].choices
  for at, choice in choices {
    invariant stops == old stops and shortlist.limit == old shortlist.limit and shortlist.is_valid()
    invariant every shape in shortlist.shapes { is_ranked(goal, shape) }
    invariant ranking.are_distinct(shortlist.shapes)
    invariant every shape in shortlist.shapes {
      (old shortlist.shapes).has(shape)
        or (begins_with(shape.strings, old stops)
          and stops.size < shape.strings.size
          and any i in 0..at {
            fingering.stop_of(shape.strings[stops.size]) == choices[i].stop
          })
    }

    invariant every wanted: List<Stop> {
      if (old shortlist).covers(goal, wanted)
          or any i in 0..at { leads_to(goal, old stops + [choices[i].stop], wanted) } {
        shortlist.covers(goal, wanted)
      }
    }

    proof sounding_is_summed(goal, draft, stops, choice)
    prove every wanted: List<Stop> {
      if leads_to(goal, stops + [choice.stop], wanted) { can_begin(goal, stops + [choice.stop]) }
    } by {
      start_can_begin(goal, stops + [choice.stop], wanted)
    }

    next = draft.sounding(goal, stops, choice) else continue
    prove every i in 0..at { choices[i].stop != choice.stop }
    stops.push(choice.stop)

    // allow(deep-input): it goes one level deeper for each of the instrument's strings.
    explore(goal, next, edit stops, edit shortlist)
    _ = stops.pop()
  }

  proof muting_is_summed(goal, draft, stops)
  proof longer_start(stops, :muted)
  prove every wanted: List<Stop> {
    if leads_to(goal, stops + [Stop.muted], wanted) { can_begin(goal, stops + [Stop.muted]) }
  }

  if draft.can_mute(goal, strings_left) {
    stops.push(:muted)
    explore(goal, draft.muted(), edit stops, edit shortlist)
    _ = stops.pop()
  }

  prove every wanted: List<Stop> {
    if leads_to(goal, old stops, wanted) { shortlist.covers(goal, wanted) }
  } by {
    next_stop_is_tried(goal, old stops, wanted)
  }
}

// Returns a penalty that no shape from this draft can beat, leaving out its fingers' effort. That's
// exact once no strings are left. Returns none if the draft can't lead to a shape.
fn least_penalty(goal: Goal, draft: Draft, outlook: Outlook, strings_left: Size) -> Int? {
  missing = goal.required & ~draft.notes
  if (missing & ~outlook.notes) != 0 or missing.count_ones() > strings_left { return none }

  var penalty = draft.muting
  penalty += omitted_note_penalty * (goal.spelled & ~(draft.notes | outlook.notes)).count_ones()
  if draft.frets is some((low, high)) {
    penalty += position_penalty * (high - goal.capo) + wide_span_penalty * max(high - low - 2, 0)
  }

  // A later string may be tuned lower, so the bottom note isn't settled until none can go beneath
  // it.
  if draft.lowest_pitch is some(pitch)
      and pitch % 12 != goal.bottom
      and pitch <= outlook.lowest_pitch {
    if goal.is_bass_named { return none }
    penalty += inversion_penalty
  }

  penalty
}

// Returns the draft with its next string sounding, or none if that breaks a rule.
fn Draft.sounding(self, goal: Goal, earlier: [Stop], choice: Choice) -> Draft? {
  var next = self
  if choice.stop is :fretted(fret) {
    (low, high) = @frets else (fret, fret)
    if max(high, fret) - min(low, fret) >= goal.reach { return none }
    next.frets = (min(low, fret), max(high, fret))
    if not extends_barre(earlier, fret) { next.fingers += 1 }
    if next.fingers > 4 { return none }
  }

  // With one pitch for this note, and the note at the bottom, it's nowhere else.
  if (only(choice.note) & goal.spelled) == 0 {
    if @foreign_pitch is some(pitch) and pitch != choice.pitch { return none }
    next.foreign_pitch = choice.pitch
  }

  next.notes |= only(choice.note)
  next.lowest_pitch = min(@lowest_pitch else choice.pitch, choice.pitch)
  if @lowest_pitch is not none {
    next.muting += (muted_between_penalty - muted_above_penalty) * @muted_since_sound
  }

  next.muted_since_sound = 0
  next
}

// A strum can skip strings only before the first that sounds, and while enough are left.
fn Draft.can_mute(self, goal: Goal, strings_left: Size) -> Bool {
  goal.strum == 0 or (@lowest_pitch is none and strings_left > goal.strum)
}

fn Draft.muted(self) -> Draft {
  run = @muted_since_sound + 1
  penalty = if @lowest_pitch is none { muted_below_penalty * run } else { muted_above_penalty }
  Draft { ..self, muting: @muting + penalty, muted_since_sound: run }
}

fn Shortlist.has_room_for(self, penalty: Int) -> Bool {
  @cutoff is not some(cutoff) or penalty < cutoff
}

fn Shortlist.offer(edit self, take shape: Shape) {
  proved require @is_valid()

  claim @is_valid() and @limit == old @limit
  claim @follows(old self) and @accounts_for(old shape)
  claim if ranking.are_distinct(old @shapes + [old shape]) { ranking.are_distinct(@shapes) }
  claim every kept in @shapes { kept == old shape or (old @shapes).has(kept) }

  if not @has_room_for(shape.penalty) { return }
  @shapes.push(shape)
  if @shapes.size / 2 >= @limit { @trim() }
}

// The sort is stable, so a tie goes to the shape that was found first, whatever the limit is.
fn Shortlist.trim(edit self) {
  proved require @is_valid()

  claim @is_valid() and @limit == old @limit and @shapes.size <= @limit
  claim @follows(old self)
  claim if ranking.are_distinct(old @shapes) { ranking.are_distinct(@shapes) }
  claim every kept in @shapes { (old @shapes).has(kept) }
  claim every i in 1..@shapes.size { @shapes[i - 1].penalty <= @shapes[i].penalty }

  @shapes.sort_by_int(shape => shape.penalty)
  @shapes.truncate(@limit)
  if @shapes.size == @limit and @shapes.last() is some(worst) { @cutoff = worst.penalty }
}
