// The reasons for which the library refuses a call.

// Each case holds the suffix or the chord name that's at fault.
pub type Problem =
  | no_required_notes(Text)
  | repeated_suffix(Text)
  | ambiguous_suffix(Text)
  | no_root(Text)
  | unknown_type(Text)
  | unplayable(Text)
  | wrong_size_pin(Text)
  | repeated_pin(Text)
  | unplayable_as_pinned(Text, Fault)
  | no_common_capo(Text)

// What's wrong with a pin's frets.
pub table Fault    | words: Str {
  missing_note     | "a required note is missing"
  outside_note     | "a note is outside the chord"
  bass_not_lowest  | "the bass isn't lowest"
  too_many_fingers | "it needs too many fingers"
  too_wide         | "it's wider than your reach"
  not_above_capo   | "a fret isn't above the capo"
  past_neck        | "a fret is past the neck"
}

Problem is Shown {
  fn text(self) -> Text {
    match self {
      :no_required_notes(suffix) => "the chord type \"{suffix}\" requires no notes"
      :repeated_suffix(suffix) => "the chord type \"{suffix}\" is spelled twice"
      :ambiguous_suffix(suffix) =>
        "the chord type \"{suffix}\" would be read as part of a root or a bass"
      :no_root(name) => "\"{name}\" doesn't begin with a note from A to G"
      :unknown_type(name) => "\"{name}\" isn't a known type of chord"
      :unplayable(name) => "\"{name}\" can't be played with this tuning, capo and reach"
      :wrong_size_pin(name) => "the pin for \"{name}\" has the wrong number of strings"
      :repeated_pin(name) => "the pin for \"{name}\" is a second pin for the same chord"
      :unplayable_as_pinned(name, fault) =>
        "\"{name}\" can't be played as it's pinned: {fault.words}"
      :no_common_capo(name) =>
        "no one capo suits every chord, and \"{name}\" can't be played at the chart's capo"
    }
  }
}
