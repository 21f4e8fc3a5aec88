// Why the search never drops a branch that has a shape which it should have offered.

part of search

// Whether a set of frets is on the shortlist, or is no better than the shapes that are.
spec fn Shortlist.covers(self, goal: Goal, stops: List<Stop>) -> Bool {
  opaque

  (any shape in @shapes { has_stops(shape.strings, stops) })
    or (@cutoff is some(cutoff) and ranking.costs_at_least(goal.guitar, goal.chord, stops, cutoff))
}

// Whether `wanted` is a playable set of frets that begins with `stops`.
spec fn leads_to(goal: Goal, stops: [Stop], wanted: [Stop]) -> Bool {
  opaque

  meets_goal(goal, wanted) and stops.size <= wanted.size and wanted[..stops.size] == stops
}

// A cutoff is only set once there are enough shapes that are at least that good.
spec fn Shortlist.is_valid(self) -> Bool {
  @limit >= 1
    and if @cutoff is some(cutoff) {
      @shapes.size >= @limit and every shape in @shapes { shape.penalty <= cutoff }
    }
}

// Whether each shape that `before` had or ruled out is one that this has or rules out.
spec fn Shortlist.follows(self, before: Shortlist) -> Bool {
  (if before.cutoff is some(old_cutoff) { @cutoff is some(cutoff) and cutoff <= old_cutoff })
    and every shape in before.shapes { @accounts_for(shape) }
}

spec fn Shortlist.accounts_for(self, shape: Shape) -> Bool {
  @shapes.has(shape) or (@cutoff is some(cutoff) and cutoff <= shape.penalty)
}

proof fn accounted_is_covered(goal: Goal, shortlist: Shortlist, shape: Shape, stops: List<Stop>) {
  require shortlist.accounts_for(shape), is_ranked(goal, shape)
  require has_stops(shape.strings, stops)

  claim shortlist.covers(goal, stops)

  prove every other: List<Stop> {
    if has_stops(shape.strings, other) { other == stops }
  }
}

proof fn stays_covered(goal: Goal, before: Shortlist, after: Shortlist) {
  require after.follows(before)
  require every shape in before.shapes { is_ranked(goal, shape) }

  claim every stops: List<Stop> {
    if before.covers(goal, stops) { after.covers(goal, stops) }
  } by {
    if before.shapes.first_where(shape => has_stops(shape.strings, stops)) is some(shape) {
      accounted_is_covered(goal, after, shape, stops)
    }
  }
}

proof fn right_meets_goal(goal: Goal, strings: [Touch], stops: [Stop]) {
  require rules.is_right(goal.guitar, goal.chord, strings), has_stops(strings, stops)
  require goal.is_valid(), rules.suits_strum(strings, goal.strum)

  claim leads_to(goal, [], stops)

  guitar = goal.guitar
  chord = goal.chord
  fingering.four_fingers_suffice(strings, stops)
  mutes_decide_strum(strings, stops, goal.strum)
  prove every s in 0..stops.size {
    rules.pitch_of(guitar, strings, s) == ranking.pitch_on(guitar, s, stops[s])
  }

  prove every s, stop in stops { stop is :muted or can_sound(guitar, chord, s, stop) }
  prove if ranking.fret_range(stops) is some((low, high)) { high - low < guitar.reach }
}

proof fn playable_frets_are_reached(goal: Goal, stops: [Stop]) {
  require goal.is_valid(), ranking.can_play_frets(goal.guitar, goal.chord, goal.strum, stops)

  claim leads_to(goal, [], stops)

  prove every strings: List<Touch> {
    if has_stops(strings, stops)
        and rules.is_right(goal.guitar, goal.chord, strings)
        and rules.suits_strum(strings, goal.strum) {
      leads_to(goal, [], stops)
    }
  } by {
    right_meets_goal(goal, strings, stops)
  }
}

// More strings never take away a finger, or lessen the penalty for muting.
proof fn costs_only_grow(stops: [Stop], end: Int) {
  require 0 <= end <= stops.size
  decreases stops.size - end

  claim fewest_fingers(stops[..end]) <= fewest_fingers(stops)
  claim ranking.muting_penalty(stops[..end]) <= ranking.muting_penalty(stops)

  if end < stops.size { costs_only_grow(stops, end + 1) }
}

proof fn start_can_begin(goal: Goal, stops: [Stop], wanted: [Stop]) {
  require leads_to(goal, stops, wanted)

  claim can_begin(goal, stops)
}

// The search tries what `wanted` does with the next string.
proof fn next_stop_is_tried(goal: Goal, stops: [Stop], wanted: [Stop]) {
  require goal.is_valid(), leads_to(goal, stops, wanted), stops.size < goal.guitar.tuning.size

  claim leads_to(goal, stops + [Stop.muted], wanted)
    or any choice in goal.outlooks[stops.size].choices {
      leads_to(goal, stops + [choice.stop], wanted)
    }
}

// An outlook allows for whatever its string and the later ones sound.
proof fn outlook_allows(goal: Goal, wanted: [Stop], start: Int) {
  require goal.is_valid(), meets_goal(goal, wanted), 0 <= start <= wanted.size
  decreases wanted.size - start

  claim every s in start..wanted.size {
    wanted[s] is :muted
      or (has(goal.outlooks[start].notes, ranking.pitch_on(goal.guitar, s, wanted[s]) % 12)
        and goal.outlooks[start].lowest_pitch <= ranking.pitch_on(goal.guitar, s, wanted[s]))
  }

  if start < wanted.size {
    outlook_allows(goal, wanted, start + 1)
    prove is_outlook(goal.guitar, goal.chord, start, goal.outlooks[start], goal.outlooks[start + 1])
  }
}

spec fn sounds_from(guitar: Guitar, stops: [Stop], start: Int, note: Int) -> Bool {
  any s in max(start, 0)..stops.size {
    stops[s] is not :muted and ranking.pitch_on(guitar, s, stops[s]) % 12 == note
  }
}

proof fn each_note_takes_a_string(guitar: Guitar, stops: [Stop], start: Int, notes: Notes) {
  require 0 <= start <= stops.size, notes < 4096
  require every n in 0..12 {
    if has(notes, n) { sounds_from(guitar, stops, start, n) }
  }

  decreases stops.size - start

  claim notes.count_ones() <= stops.size - start

  if start < stops.size {
    note = ranking.pitch_on(guitar, start, stops[start]) % 12
    each_note_takes_a_string(guitar, stops, start + 1, notes & ~only(note))
  }
}

// Each note of `wanted` is in the draft already, or is sounded by a later string.
proof fn notes_are_foreseen(goal: Goal, draft: Draft, stops: [Stop], wanted: [Stop]) {
  require goal.is_valid(), draft.sums_up(goal, stops), leads_to(goal, stops, wanted)

  claim stops.size <= wanted.size == goal.guitar.tuning.size
  claim every n in 0..12 {
    if ranking.sounds(goal.guitar, wanted, n) and not has(draft.notes, n) {
      sounds_from(goal.guitar, wanted, stops.size, n) and has(goal.outlooks[stops.size].notes, n)
    }
  }

  outlook_allows(goal, wanted, stops.size)
}

proof fn least_penalty_is_a_bound(goal: Goal, draft: Draft, stops: List<Stop>, wanted: [Stop]) {
  require goal.is_valid(), draft.sums_up(goal, stops), leads_to(goal, stops, wanted)
  require stops.size <= goal.guitar.tuning.size

  claim draft.fingers <= fewest_fingers(wanted)
  claim if least_penalty(
    goal,
    draft,
    goal.outlooks[stops.size],
    goal.guitar.tuning.size - stops.size,
  ) returns answer {
    answer is some(penalty) and penalty <= ranking.frets_penalty(goal.guitar, goal.chord, wanted)
  }

  guitar = goal.guitar
  outlook = goal.outlooks[stops.size]
  prove meets_goal(goal, wanted) and wanted[..stops.size] == stops
  notes_are_foreseen(goal, draft, stops, wanted)

  // The later strings can supply the required notes.
  missing = goal.required & ~draft.notes
  has_first_alone(missing, outlook.notes)
  has_none(missing & ~outlook.notes)
  each_note_takes_a_string(guitar, wanted, stops.size, missing)

  // No part of the penalty is more than it is for `wanted`.
  omitted = goal.spelled & ~(draft.notes | outlook.notes)
  has_either(draft.notes, outlook.notes)
  has_first_alone(goal.spelled, draft.notes | outlook.notes)
  counts_notes(omitted)
  prove every n in 0..12 {
    if has(omitted, n) {
      ranking.is_spelled(goal.chord, n) and not ranking.sounds(guitar, wanted, n)
    }
  }

  costs_only_grow(wanted, stops.size)
  prove if ranking.fret_range(wanted) is some((_, high)) { guitar.capo < high }
  outlook_allows(goal, wanted, stops.size)
}
