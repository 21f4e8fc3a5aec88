// Why the search only finds shapes that meet the rules, and gives each its true penalty.

part of search

// Sets of notes.

spec fn has(notes: Notes, note: Int) -> Bool {
  opaque

  0 <= note < 12 and (notes >> note) & 1 == 1
}

proof fn has_only(note: Note) {
  claim only(note) < 4096
  claim every n in 0..12 { has(only(note), n) == (n == note) } by bits
}

proof fn has_either(a: Notes, b: Notes) {
  claim if a < 4096 and b < 4096 { a | b < 4096 }
  claim every n in 0..12 { has(a | b, n) == (has(a, n) or has(b, n)) } by bits
}

proof fn has_first_alone(a: Notes, b: Notes) {
  claim a & ~b <= a
  claim every n in 0..12 { has(a & ~b, n) == (has(a, n) and not has(b, n)) } by bits
}

proof fn has_note(notes: Notes, note: Note) {
  claim (only(note) & notes != 0) == has(notes, note) by bits
}

proof fn has_none(notes: Notes) {
  require notes < 4096

  claim (notes == 0) == every n in 0..12 { not has(notes, n) } by bits
}

proof fn counts_notes(notes: Notes) {
  require notes < 4096

  claim notes.count_ones() == range_list(0, 12).count(n => has(notes, n))
}

proof fn muting_step(stops: [Stop], stop: Stop) {
  spec is_silent = every each_stop in stops { each_stop is :muted }
  spec run = ranking.muted_at_end(stops)

  claim ranking.muting_penalty(stops + [stop])
    == ranking.muting_penalty(stops)
      + if stop is :muted {
        if is_silent { 2 * (run + 1) } else { 9 }
      } else {
        if is_silent { 0 } else { 6 * run }
      }
}

// The goal.

// Whether a note may be heard, if only in the bass.
spec fn is_wanted(chord: Chord, note: Int) -> Bool {
  ranking.is_spelled(chord, note) or is_named_bass(chord, note)
}

spec fn is_needed(chord: Chord, note: Int) -> Bool {
  ranking.is_required(chord, note) or is_named_bass(chord, note)
}

spec fn is_named_bass(chord: Chord, note: Int) -> Bool { chord.bass is some(bass) and bass == note }

// Whether a string can sound there, and gives a note that's wanted.
spec fn can_sound(guitar: Guitar, chord: Chord, s: Int, stop: Stop) -> Bool {
  (stop is :open or (stop is :fretted(fret) and guitar.capo < fret <= guitar.last_fret))
    and is_wanted(chord, ranking.pitch_on(guitar, s, stop) % 12)
}

spec fn is_choice(guitar: Guitar, chord: Chord, s: Int, choice: Choice) -> Bool {
  can_sound(guitar, chord, s, choice.stop)
    and choice.pitch == ranking.pitch_on(guitar, s, choice.stop)
    and choice.note == choice.pitch % 12
}

spec fn are_rising(choices: [Choice]) -> Bool {
  every j in 0..choices.size {
    every i in 0..j { choices[i].pitch < choices[j].pitch }
  }
}

spec fn is_outlook(guitar: Guitar, chord: Chord, s: Int, outlook: Outlook, after: Outlook) -> Bool {
  (every choice in outlook.choices {
    is_choice(guitar, chord, s, choice)
      and has(outlook.notes, choice.note)
      and outlook.lowest_pitch <= choice.pitch
  })
    and (every stop: Stop {
      if can_sound(guitar, chord, s, stop) {
        any choice in outlook.choices { choice.stop == stop }
      }
    })
    and (every n in 0..12 {
      if has(after.notes, n) { has(outlook.notes, n) }
    })
    and outlook.lowest_pitch <= after.lowest_pitch
    and are_rising(outlook.choices)
}

spec fn has_outlooks(guitar: Guitar, chord: Chord, outlooks: [Outlook], start: Int) -> Bool {
  outlooks.size == guitar.tuning.size + 1
    and start >= 0
    and outlooks[guitar.tuning.size].notes == 0
    and outlooks[guitar.tuning.size].lowest_pitch == Int.max_value()
    and every s in start..guitar.tuning.size {
      is_outlook(guitar, chord, s, outlooks[s], outlooks[s + 1])
    }
}

spec fn Goal.is_valid(self) -> Bool {
  @reach == @guitar.reach
    and @capo == @guitar.capo
    and 0 <= @strum <= @guitar.tuning.size
    and @required < 4096
    and @spelled < 4096
    and (every n in 0..12 { has(@required, n) == is_needed(@chord, n) })
    and (every n in 0..12 { has(@spelled, n) == ranking.is_spelled(@chord, n) })
    and @bottom == (@chord.bass else @chord.root)
    and @is_bass_named == (@chord.bass is not none)
    and has_outlooks(@guitar, @chord, @outlooks, 0)
}

// Drafts.

// Whether a string sounds a note that the chord's type lacks.
spec fn is_foreign(goal: Goal, s: Int, stop: Stop) -> Bool {
  stop is not :muted
    and not ranking.is_spelled(goal.chord, ranking.pitch_on(goal.guitar, s, stop) % 12)
}

// Whether the first few strings break no rule by themselves.
spec fn can_begin(goal: Goal, stops: [Stop]) -> Bool {
  opaque

  (every s, stop in stops {
    stop is :muted or can_sound(goal.guitar, goal.chord, s, stop)
  })
    and (if ranking.fret_range(stops) is some((low, high)) { high - low < goal.guitar.reach })
    and fewest_fingers(stops) <= 4
    and mutes_suit_strum(stops, goal.guitar.tuning.size, goal.strum)
    and every a in 0..stops.size {
      every b in 0..stops.size {
        if is_foreign(goal, a, stops[a]) and is_foreign(goal, b, stops[b]) {
          ranking.pitch_on(goal.guitar, a, stops[a]) == ranking.pitch_on(goal.guitar, b, stops[b])
        }
      }
    }
}

// Whether each muted string follows only muted ones, and leaves enough after it for a strum.
spec fn mutes_suit_strum(stops: [Stop], strings: Int, strum: Int) -> Bool {
  strum == 0 or every s in 0..stops.size {
    if stops[s] is :muted {
      s + strum < strings and every t in 0..s { stops[t] is :muted }
    }
  }
}

proof fn mutes_decide_strum(strings: [Touch], stops: [Stop], strum: Int) {
  require has_stops(strings, stops), 0 <= strum <= stops.size

  claim rules.suits_strum(strings, strum) == mutes_suit_strum(stops, stops.size, strum)

  first = strings.find_where(touch => touch is not :muted) else strings.size
  prove strings[..first].count(touch => touch is not :muted) == 0
  if every s in first..strings.size { strings[s] is not :muted } {
    prove strings[first..].count(touch => touch is not :muted) == strings.size - first
  }
}

// The rules, in the search's terms.
spec fn meets_goal(goal: Goal, stops: [Stop]) -> Bool {
  stops.size == goal.guitar.tuning.size
    and can_begin(goal, stops)
    and (every n in 0..12 {
      if is_needed(goal.chord, n) { ranking.sounds(goal.guitar, stops, n) }
    })
    and (goal.chord.bass is none or not ranking.is_inverted(goal.guitar, goal.chord, stops))
}

spec fn Draft.sums_up(self, goal: Goal, stops: [Stop]) -> Bool {
  opaque

  (every n in 0..12 { has(@notes, n) == ranking.sounds(goal.guitar, stops, n) })
    and @lowest_pitch == ranking.lowest_pitch(goal.guitar, stops)
    and (every s, stop in stops {
      if is_foreign(goal, s, stop) {
        @foreign_pitch is some(pitch) and pitch == ranking.pitch_on(goal.guitar, s, stop)
      }
    })
    and (if @foreign_pitch is not none {
      any s in 0..stops.size { is_foreign(goal, s, stops[s]) }
    })
    and @frets == ranking.fret_range(stops)
    and @fingers == fewest_fingers(stops)
    and @muting == ranking.muting_penalty(stops)
    and @muted_since_sound == ranking.muted_at_end(stops)
}

// Whether a shape meets the rules, and has the penalty that the formula gives.
spec fn is_ranked(goal: Goal, shape: Shape) -> Bool {
  opaque

  rules.is_right(goal.guitar, goal.chord, shape.strings)
    and rules.suits_strum(shape.strings, goal.strum)
    and ranking.is_scored(goal.guitar, goal.chord, shape)
}

proof fn sounds_step(guitar: Guitar, stops: [Stop], stop: Stop) {
  claim every n in 0..12 {
    ranking.sounds(guitar, stops + [stop], n)
      == (ranking.sounds(guitar, stops, n)
        or (stop is not :muted and ranking.pitch_on(guitar, stops.size, stop) % 12 == n))
  }
}

proof fn muting_is_summed(goal: Goal, draft: Draft, stops: [Stop]) {
  require draft.sums_up(goal, stops), can_begin(goal, stops)
  require stops.size <= goal.guitar.tuning.size

  claim if draft.muted() returns next { next.sums_up(goal, stops + [Stop.muted]) }
  claim can_begin(goal, stops + [Stop.muted])
    == draft.can_mute(goal, goal.guitar.tuning.size - stops.size)

  muting_step(stops, :muted)
}

proof fn sounding_is_summed(goal: Goal, draft: Draft, stops: List<Stop>, choice: Choice) {
  require goal.is_valid(), draft.sums_up(goal, stops), can_begin(goal, stops)
  require is_choice(goal.guitar, goal.chord, stops.size, choice)

  claim if draft.sounding(goal, stops, choice) returns answer {
    (answer is not none) == can_begin(goal, stops + [choice.stop])
      and (if answer is some(next) { next.sums_up(goal, stops + [choice.stop]) })
  }

  prove (stops + [choice.stop])[..stops.size] == stops

  sounds_step(goal.guitar, stops, choice.stop)
  muting_step(stops, choice.stop)
  has_only(choice.note)
  has_note(goal.spelled, choice.note)
  has_either(draft.notes, only(choice.note))
}

proof fn last_penalty_is_exact(goal: Goal, draft: Draft, stops: [Stop]) {
  require goal.is_valid(), draft.sums_up(goal, stops), can_begin(goal, stops)
  require stops.size == goal.guitar.tuning.size

  claim if least_penalty(goal, draft, goal.outlooks[stops.size], 0) is some(penalty) {
    meets_goal(goal, stops) and penalty == ranking.frets_penalty(goal.guitar, goal.chord, stops)
  }

  missing = goal.required & ~draft.notes
  omitted = goal.spelled & ~draft.notes
  has_first_alone(goal.required, draft.notes)
  has_none(missing)
  has_first_alone(goal.spelled, draft.notes)
  counts_notes(omitted)
  prove omitted.count_ones() == ranking.omitted_notes(goal.guitar, goal.chord, stops)
}

proof fn met_goal_is_right(goal: Goal, stops: [Stop], strings: [Touch]) {
  require goal.is_valid(), meets_goal(goal, stops)
  require has_stops(strings, stops), rules.fits_four_fingers(strings)

  claim rules.is_right(goal.guitar, goal.chord, strings) and rules.suits_strum(strings, goal.strum)

  mutes_decide_strum(strings, stops, goal.strum)
  guitar = goal.guitar
  chord = goal.chord
  prove every s in 0..stops.size {
    rules.pitch_of(guitar, strings, s) == ranking.pitch_on(guitar, s, stops[s])
  }

  prove every interval in chord.spelling.required {
    ranking.sounds(guitar, stops, (chord.root + interval) % 12)
  }

  prove rules.has_bass_lowest(guitar, chord, strings)
  prove rules.is_within_reach(guitar, strings)
}

// Repeats.

spec fn begins_with(strings: [Touch], stops: [Stop]) -> Bool {
  stops.size <= strings.size
    and every s in 0..stops.size { fingering.stop_of(strings[s]) == stops[s] }
}

proof fn longer_start(stops: [Stop], stop: Stop) {
  claim every strings: List<Touch> {
    begins_with(strings, stops + [stop])
      == (begins_with(strings, stops)
        and stops.size < strings.size
        and fingering.stop_of(strings[stops.size]) == stop)
  }
}
