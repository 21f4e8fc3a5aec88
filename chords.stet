// Finds playable fingerings for chord names in any tuning.

pub module

import ./fingering
import ./names { Chord }
import ./pins { Pinned }
import ./problem
import ./promises
import ./ranking
import ./refinger
import ./route
import ./rules
import ./search
import ./shape
import ./sheet
import ./sheet_types

pub type Entry = sheet_types.Entry
pub type Fault = problem.Fault
pub type Finger = shape.Finger
pub type Fret = shape.Fret
pub type Guitar = shape.Guitar
pub type Interval = names.Interval
pub type Pin = pins.Pin
pub type Pitch = shape.Pitch
pub type Press = shape.Press
pub type Problem = problem.Problem
pub type Shape = shape.Shape
pub type Sheet = sheet_types.Sheet
pub type SheetOptions = sheet_types.SheetOptions
pub type Smoothness = route.Smoothness
pub type Spelling = names.Spelling
pub type Stop = fingering.Stop
pub type Touch = shape.Touch

// A guitar and the chord types that its player uses. It never changes, so retuning needs another.
pub type Chart { guitar: Guitar, spellings: List<Spelling> }
  claim names.are_valid(@spellings)

export fn Chart.new(guitar: Guitar, spellings: [Spelling]) -> Chart fails Problem {
  claim succeeds == names.are_valid(spellings)
  claim if succeeds { result.guitar == guitar and result.spellings == spellings }

  names.check_spellings(spellings)
  Chart { guitar, spellings }
}

// Returns up to `limit` shapes for a name such as "F#m7/E", with the best first. The list is empty
// if the chord can't be played.
export fn Chart.shapes(self, name: Str, limit: Int) -> List<Shape> fails Problem {
  require limit >= 1

  claim succeeds == any chord: Chord { @means(name, chord) }
  claim if succeeds {
    every found in result { @plays(name, found) }
  }

  claim (succeeds and result.size > 0) == @has_shape(name)
  claim every chord: Chord {
    if @means(name, chord) {
      succeeds and ranking.are_best(@guitar, chord, 0, result, limit)
    }
  }

  claim if succeeds { result.size <= limit and ranking.are_distinct(result) }
  claim if succeeds {
    every i in 1..result.size { result[i - 1].penalty <= result[i].penalty }
  }

  search.best_shapes(@guitar, names.read_chord(@spellings, name), limit)
}

// Returns a shape for each name, with the frets of one of that chord's best `choices`, and with any
// fingers that are at most 2 harder. They have the least cost, which is their penalties plus
// `smoothness` times the hand's movement. 20 and 2 are good values.
export fn Chart.progression(
  self,
  chords: [Text],
  choices: Int,
  smoothness: Smoothness,
) -> List<Shape> fails Problem {
  require choices >= 1

  claim succeeds == every name in chords { @has_shape(name) }
  claim if fails problem {
    any at in 0..chords.size {
      @is_refusal(chords[at], choices, problem) and every i in 0..at { @has_shape(chords[i]) }
    }
  }

  claim if succeeds {
    result.size == chords.size
      and every at in 0..chords.size { @plays_as_fingered(chords[at], result[at]) }
  }

  claim if succeeds {
    every at in 0..chords.size { @is_nearly_as_easy(chords[at], choices, result[at]) }
  }

  claim if succeeds { @offers(chords, choices, result) }
  claim if succeeds {
    every other: List<Shape> {
      if @offers(chords, choices, other) {
        route.cost_from(result, 0, smoothness) <= route.cost_from(other, 0, smoothness)
      }
    }
  }

  claim if succeeds {
    every other: List<Shape> {
      if @offers(chords, choices, other) { not route.beats(other, result) }
    }
  }

  var allowed = List<List<Shape>>()
  for at, name in chords {
    invariant allowed.size == at
    invariant every i in 0..at { @has_shape(chords[i]) }
    invariant every i in 0..at {
      allowed[i].size > 0
        and every shape: Shape { allowed[i].has(shape) == @allows(chords[i], choices, shape) }
    }

    invariant every i in 0..at {
      every found in allowed[i] {
        @plays_as_fingered(chords[i], found) and @is_nearly_as_easy(chords[i], choices, found)
      }
    }

    listed = @shapes(name, choices)
    if listed.is_empty() { fail :unplayable(name) }
    allowed.push(refinger.with_allowed_fingers(@guitar, names.read_chord(@spellings, name), listed))
  }

  route.smoothest(allowed, smoothness)
}

// Returns a place for the capo, and one shape for each of a song's different chords. It has the
// fewest chords that can't be strummed, and then the least cost, as a progression measures that.
// A chord that's pinned keeps its frets, so a capo where they can't be played is passed over.
export fn Chart.sheet(self, chords: [Text], options: SheetOptions) -> Sheet fails Problem {
  require options.choices >= 1, options.strum >= 0
  require (options.highest_capo else @guitar.capo) >= @guitar.capo

  claim succeeds == promises.has_sheet(@guitar, @spellings, chords, options)
  claim if fails problem {
    promises.is_refusal(@guitar, @spellings, chords, options, problem)
  }

  claim if succeeds {
    any different: List<Chord> {
      promises.lists_chords(@spellings, chords, different, result) and any pinned: Pinned {
        promises.lists_pins(@spellings, options.pins, pinned)
          and promises.is_right(@guitar, different, pinned, options, result)
          and promises.is_best(@guitar, different, pinned, options, result)
      }
    }
  }

  // Whatever she wrote, she can play what's at that place, and is only told to pick it if she must.
  claim if succeeds {
    every at, name in chords {
      result.places.get(at) is some(place)
        and result.entries.get(place) is some(entry)
        and @serves(name, result.capo, options, entry)
    }
  }

  // Wherever she wrote a chord that she pinned, by any name, it has her frets.
  claim if succeeds {
    every at, name in chords {
      every pin in options.pins {
        if promises.are_one_chord(@spellings, pin.name, name) {
          result.places.get(at) is some(place)
            and result.entries.get(place) is some(entry)
            and fingering.has_stops(entry.shape.strings, pin.frets)
        }
      }
    }
  }

  sheet.best_sheet(@guitar, @spellings, chords, options)
}

spec fn Chart.means(self, name: Str, chord: Chord) -> Bool {
  names.is_name_of(@spellings, name, chord)
}

// Whether a name is known, and any shape at all meets the rules for it.
spec fn Chart.has_shape(self, name: Str) -> Bool {
  any chord: Chord {
    @means(name, chord) and any strings: List<Touch> { rules.is_right(@guitar, chord, strings) }
  }
}

// Whether a shape meets all the rules for a chord name, and has the right penalty.
spec fn Chart.plays(self, name: Str, found: Shape) -> Bool {
  every chord: Chord {
    if @means(name, chord) {
      rules.is_right(@guitar, chord, found.strings) and ranking.is_scored(@guitar, chord, found)
    }
  }
}

// The same, for a shape that may have any of its allowed fingerings.
spec fn Chart.plays_as_fingered(self, name: Str, found: Shape) -> Bool {
  every chord: Chord {
    if @means(name, chord) {
      rules.is_right(@guitar, chord, found.strings)
        and ranking.is_scored_as_fingered(@guitar, chord, found)
    }
  }
}

// Whether an entry meets the rules for a name at a capo, and is marked just if it can't be
// strummed. Unless she pinned it, that's only so if no shape there can be.
spec fn Chart.serves(self, name: Str, capo: Int, options: SheetOptions, entry: Entry) -> Bool {
  guitar = promises.with_capo(@guitar, capo)
  guitar.capo == capo and any chord: Chord {
    @means(name, chord)
      and rules.is_right(guitar, chord, entry.shape.strings)
      and entry.is_marked == not rules.suits_strum(entry.shape.strings, options.strum)
      and if entry.is_marked and promises.pin_for(@spellings, options.pins, chord) is none {
        every strings: List<Touch> {
          not (rules.is_right(guitar, chord, strings) and rules.suits_strum(strings, options.strum))
        }
      }
  }
}

// Whether a route has, for each name, one of the shapes that `shapes` gives, with allowed fingers.
spec fn Chart.offers(self, chords: [Text], choices: Int, shapes: [Shape]) -> Bool {
  shapes.size == chords.size
    and every at in 0..chords.size { @allows(chords[at], choices, shapes[at]) }
}

spec fn Chart.allows(self, name: Str, choices: Int, found: Shape) -> Bool {
  any listed in @offered(name, choices) { refinger.is_fingering_of(listed, found) }
}

spec fn Chart.is_nearly_as_easy(self, name: Str, choices: Int, found: Shape) -> Bool {
  any listed in @offered(name, choices) { refinger.is_nearly_as_easy(listed, found) }
}

spec fn Chart.offered(self, name: Str, choices: Int) -> List<Shape> {
  if choices < 1 { return [] }
  @shapes(name, choices) catch _ { [] }
}

// Whether a problem is the reason that a name has no shape.
spec fn Chart.is_refusal(self, name: Str, choices: Int, problem: Problem) -> Bool {
  if choices < 1 { return false }
  shapes = @shapes(name, choices) catch its_problem { return problem == its_problem }
  shapes.is_empty() and problem is :unplayable(named) and named == name
}

// Says what's wrong, in words for the player.
export fn describe(problem: Problem) -> Text { "{problem}" }
