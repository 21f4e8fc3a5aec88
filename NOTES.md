# Notes

## Open questions
None.

## Rules that must always hold
Rules 1 to 5 hold whichever fingers a progression or a sheet gives me. On a sheet, they hold at the
sheet's capo. They and rule 10 hold for a chord that I pinned, too.

1. Every shape sounds all the notes that my chord requires.
2. No shape sounds a note outside my chord.
3. If I name a bass note, it's the lowest pitch that I hear, whichever string it's on.
4. No shape needs more than my four fingers. A finger laid across strings counts once, and never
   has to leave a string beneath it open or silent.
5. No shape is wider than my reach, behind my capo or past the end of my neck.
6. If I can play a chord, I'm offered a shape for it, and the best shapes come first.
7. A progression gives me a shape for each chord, in order, and no other choice among the same
   frets and their allowed fingerings is both as easy and less movement for my hand.
8. A progression never gives me a fingering more than 2 harder than the easiest for its frets.
9. On a sheet, a chord has one shape throughout my song, and no other choice of one candidate for
   each chord, at that capo, costs less.
10. When I'm strumming, a chord is marked only if none of its candidates at that capo can be
    strummed, and I can strum all the rest.
11. On any sheet that I'm given, a chord that I pinned has exactly my frets.
12. No other choice of candidates that keeps my pins, at that capo, costs less.
13. If some chord in my song can't be played at any capo that's tried, a refusal as unplayable names
    the first such chord. Any reason that it gives is true.
14. However quickly a sheet comes, no capo and no choice of candidates makes a better one.

## Other rules
- Reach is in frets, counting both ends, so a reach of 4 covers frets 1 to 4. It's the same all
  along the neck, and limits only the whole hand's span. A wide gap between neighboring fingers
  just adds to the penalty.
- A named bass may be from outside the chord, as in Am/F#, and then sounds only as the lowest pitch.
- With a capo, a name means the sound, and not the shape.
- The caller gives the last fret and the smoothness.
- Each string is on its own, even if it's one of a twelve-string's pairs.
- A chord's list has each set of frets once, with its easiest fingering.
- A higher-numbered finger is never on a lower fret, and the thumb isn't used.
- Fingers don't cross on one fret: a higher-numbered finger is never nearer the thumb's side, so an
  A is never fingered 2-1-3. The easiest fingering is chosen from those that keep to this.
- A barre may stop short of a string that rings beyond it. If it has to bend clear of one that's
  open or on a lower fret, that costs 6, or 18 if it lies across four strings or more, counting both
  ends. That goes for any finger, in lists, progressions and sheets.
- Any string may be muted, even between two that sound, and muting takes no finger.
- The root isn't implied. A type that leaves 0 out of its required notes may get rootless shapes.
- A note that's both required and optional is required.
- A type has to require a note, and no two types may have the same suffix.
- Names are case-sensitive, and spaces aren't trimmed.
- Shapes with the same penalty keep their order, however many are asked for.
- A chord that can't be played has an empty list of shapes. In a progression it's an error, which
  names the first chord that's unknown or unplayable.
- A progression may play each of a chord's best `choices` sets of frets with any fingering that
  keeps the rules for fingers, and whose penalty is at most 2 above the one on the chord's list.
  Those are its allowed fingerings, and they don't count toward `choices`.
- Each shape in a progression has the penalty of the fingers that it shows.
- Where routes tie, any may be given, but the same call always gives the same one. A progression of
  one chord gives the first shape on that chord's list, fingers and all.
- A song of 200 chords, on six strings at the default settings, takes under half a second.
- A slide counts even if it's made while only open strings ring. The hand may start anywhere.
- A progression doesn't count the move from its last chord back to its first.

### Sheets
- Names with the same root note, suffix and bass note are one chord, so C#m is Dbm. C and C/C are
  different, and so are two suffixes that spell the same notes.
- A sheet has an entry for each different chord, in order of first appearance, with the name as it
  was first written.
- A shape can be strummed if at least `strum` strings sound, and every muted string is on the
  thumb's side of all that sound. `strum` is 4 by default, and 0 turns strumming off.
- An unpinned chord's candidates are the first `choices` sets of frets on its list that can be
  strummed, however far down they are, with their allowed fingerings. A playable chord that has none
  keeps its ordinary best `choices`, and is marked "pick this". With strumming off, none is marked.
- A `strum` above the number of strings is accepted, and marks every chord.
- The total penalty counts a chord each time that it's played, once through the song. The cost is
  that plus `smoothness` times the movement.
- Movement is measured as in a progression. If the song repeats, it's what each further time round
  adds, so the way back to the start counts, as does a slide across open chords there.
- Each capo from the chart's to the highest is tried, stopping at the last fret, however high the
  highest is. One where any chord can't be played is passed over.
- The sheet has the fewest marked entries, then the least cost, then (only at smoothness 0) the
  least movement, then the lowest capo. Other ties may go either way, but the same call always gives
  the same sheet.
- A number that's out of range is refused first, even for an empty song. That includes a negative
  `strum`, a highest capo below the chart's, and a pin's fret outside 0 to 127. Next comes the
  song's first unknown name, and then the first pin that's at fault. Last, it's refused as
  unplayable if no capo can play it.
- If each chord has a capo but none suits them all, the error says so, and names the first chord
  that's unplayable at the chart's capo.
- An empty song gives an empty sheet, at the chart's capo.
- On six strings, at the default settings, 200 chords with eight different ones take under 2 seconds
  over eight capos. So does a repeating jazz standard with 22 different chords.
- With 200 `choices` and strumming off, a song of 73 chords with 25 different ones takes under 10
  seconds over eight capos, though at one of them the open strings can sound 13 of its chords.

### Pins
- A sheet takes a list of pins, which is empty by default. A pin is a chord's name and, for each
  string in the tuning's order, muted, open or a fret counted from the nut. It has no fingers.
- A pinned chord's candidates are just those frets, with their allowed fingerings and their usual
  penalty, however far down its list they are and whatever `choices` is.
- A pin applies to the same chord by any name. The entry has the name as the song first wrote it.
- A pin for a chord that isn't in the song changes nothing, even if its frets couldn't be played.
- Pins are checked in order, used or not, even for an empty song. Each is refused for an unknown
  name as in a song, or else as a bad pin for the wrong number of strings, or else as a bad pin for
  being a chord's second, even with the same frets. The error has the pin's own name.
- A pin doesn't move with the capo, and its open strings ring from the capo. A fret that the capo is
  on isn't taken to mean open.
- A pinned chord is unplayable at a capo where its frets break any of rules 1 to 5.
- When I'm strumming, a pinned chord is marked exactly when its frets can't be strummed, whatever
  its other shapes are. That never rules out a capo or a song, and the mark counts like any other.
- If a refusal is for a pinned chord that no capo can play, the error is that it can't be played as
  it's pinned. It has the name as the song first wrote it, and isn't a bad pin. It gives one thing
  that's wrong with the frets at the chart's capo. If several are, any will do.
