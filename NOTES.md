# Notes

## Open questions
SPEC.md leaves these open. Each has the answer that the library gives today.

- **What is reach measured in?** Frets, counting both ends: a reach of 4 covers frets 1 to 4. It's
  the same all along the neck, though real frets get closer together.
- **May a named bass be a note that the chord type lacks, as in Am/F#?** Yes, but then only as the
  lowest pitch. In a higher octave it counts as a note outside the chord.
- **With a capo, does "D" mean the sound or the shape?** The sound.
- **Where does the neck end?** The caller says, since a shape past the last fret is of no use.
- **How much ease should a progression give up for less movement?** The caller says, by
  `smoothness`. By movement alone it would mute strings just to keep a finger still.
- **May a progression change a shape's fingers to suit its neighbors?** No, and that costs movement.
  Em is always on fingers 1 and 2, so E Em E takes a thin E (xx2100), where a player would hold the
  full E and lift one finger. The alternative is to weigh every fingering of each shape, which is
  slower, and may give other fingers than the chord's own list shows.
- **May fingers cross on one fret, as in an A that's fingered 2-1-3?** No. Allowing it would give
  more fingerings, but no more sets of frets.
- **May a barre stop short of a string that rings beyond it?** Yes, at a penalty, since the finger
  has to bend backward. The alternative is to rule such shapes out.
- **Does reach limit the gap between neighboring fingers?** No, only the whole hand's span. A wide
  gap just adds to the penalty.
- **Are a twelve-string's pairs pressed together?** No, each string is on its own, so a shape may
  split a pair. Giving just each pair's lower pitch avoids that, but then a bass from outside the
  chord may ring an octave up too. The alternative is for a tuning to name its pairs.

## Rules that must always hold
1. Every shape sounds all the notes that my chord requires.
2. No shape sounds a note outside my chord.
3. If I name a bass note, it's the lowest pitch that I hear, whichever string it's on.
4. No shape needs more than my four fingers. A finger laid across strings counts once, and never
   has to leave a string beneath it open or silent.
5. No shape is wider than my reach, behind my capo or past the end of my neck.
6. If I can play a chord, I'm offered a shape for it, and the best shapes come first.
7. A progression gives me a shape for each chord, in order, and no other choice among the same
   shapes is both as easy and less movement for my hand.

## Other rules
- Each set of frets is offered once, with its easiest fingering.
- A higher-numbered finger is never on a lower fret, and the thumb isn't used.
- On one fret, a higher-numbered finger is never nearer the thumb's side. The easiest fingering is
  chosen from those that keep to this.
- Any string may be muted, even between two that sound, and muting takes no finger.
- The root isn't implied. A type that leaves 0 out of its required notes may get rootless shapes.
- A note that's both required and optional is required.
- A type has to require a note, and no two types may have the same suffix.
- Names are case-sensitive, and spaces aren't trimmed.
- Shapes with the same penalty keep their order, however many are asked for.
- A chord that can't be played has an empty list of shapes. In a progression it's an error, which
  names the first chord that's unknown or unplayable.
- A slide counts even if it's made while only open strings ring. The hand may start anywhere.
- A progression doesn't count the move from its last chord back to its first.
