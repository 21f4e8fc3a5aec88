# Notes

## Open questions
None.

## Rules that must always hold
Rules 1 to 5 hold whichever fingers a progression or a sheet gives me, and for a chord that I
pinned. On a sheet, they hold at the sheet's capo.

1. Every shape sounds all the notes that my chord requires.
2. No shape sounds a note outside my chord.
3. If I name a bass note, it's the lowest pitch that I hear, whichever string it's on.
4. No shape needs more than my four fingers. A finger laid across strings counts once, and never
   has to leave a string beneath it open or silent.
5. No shape is wider than my reach, behind my capo or past the end of my neck.
6. If I can play a chord, I'm offered a shape for it, and the best shapes come first.
7. A progression gives me a shape for each chord, in order, and no other choice of candidates is
   both as easy and less movement for my hand.
8. A progression never gives me a fingering more than 2 harder than the easiest for its frets.
9. On a sheet, a chord has one shape throughout my song, and one that I pinned has exactly my frets.
10. However quickly a sheet comes, no capo that's tried and no choice of candidates that keeps my
    pins makes a better one.
11. When I'm strumming, a chord is marked only if none of its candidates at that capo can be
    strummed, and I can strum all the rest. So a pinned chord goes by its own frets, whatever its
    other shapes are. Its mark counts like any other, and no mark rules out a capo or a song.
12. If some chord in my song can't be played at any capo that's tried, a refusal as unplayable names
    the first such chord. Any reason that it gives is true.

## Other rules

### Names and chord types
- Names are case-sensitive, and spaces aren't trimmed.
- With a capo, a name means the sound, and not the shape.
- A named bass may be from outside the chord, as in Am/F#, and then sounds only as the lowest pitch.
- The root isn't implied. A type that leaves 0 out of its required notes may get rootless shapes.
- A note that's both required and optional is required.
- A type has to require a note, and no two types may have the same suffix.

### Shapes and lists
- Reach counts the frets at both ends. It's the same all along the neck, and limits only the whole
  hand's span. A wide gap between neighboring fingers just adds to the penalty.
- A higher-numbered finger is never on a lower fret, and the thumb isn't used.
- Fingers don't cross on one fret: a higher-numbered finger is never nearer the thumb's side, so an
  A is never fingered 2-1-3. The easiest fingering is chosen from those that keep to this.
- A barre may stop short of a string that rings beyond it. If it has to bend clear of one that's
  open or on a lower fret, that costs 6, or 18 if it lies across four strings or more, counting both
  ends. That goes for any finger, in lists, progressions and sheets.
- Any string may be muted, even between two that sound.
- A list is never longer than was asked for, and it's empty if the chord can't be played.
- Shapes with the same penalty keep their order, however many are asked for.

### Progressions and sheets
- A candidate may have any fingering that keeps the rules for fingers and is at most 2 harder. Those
  don't count toward `choices`, and each shape has the penalty of the fingers that it shows.
- A progression with a chord that's unknown or unplayable is refused, and the first is named.
- The hand may start anywhere. A progression doesn't count the move from its last chord back to its
  first. A sheet that repeats does, along with a slide across open chords there.
- Where answers still tie, any may be given, but the same call always gives the same one. A
  progression of one chord gives the first shape on that chord's list, fingers and all.

### Sheets
- Names with the same root note, suffix and bass note are one chord, so C#m is Dbm. C and C/C are
  different, and so are two suffixes that spell the same notes.
- Entries are in order of first appearance. Each has the name as the song first wrote it, and so
  does an error that blames it.
- The frets that can be strummed are candidates however far down the chord's list they are.
- A `strum` above the number of strings is accepted, and marks every chord.
- The total penalty counts a chord each time that it's played, once through the song.
- No capo past the last fret is tried, however high `highest_capo` is.
- An empty song gives an empty sheet, at the chart's capo.

### Pins
- There are none by default. A pin has muted, open or a fret for each string in the tuning's order,
  and has no fingers. It applies to its chord by any name.
- A pin's frets have their usual penalty and fingerings, however far down the chord's list they are
  and whatever `choices` is.
- A pin for a chord that isn't in the song changes nothing, even if its frets couldn't be played.
- A pin doesn't move with the capo, though its open strings ring from there. A fret that the capo is
  on isn't taken to mean open.
- A pin is unplayable at just those capos where its frets break any of rules 1 to 5.
- The demo takes `--pin NAME FRETS` once for each pin. `x` is muted and `0` is open, and if a fret
  has two digits, commas go between them all, as in `8,10,10,9,8,8`.

### A sheet's refusals
They come in this order, and all but the last apply even to an empty song.

1. A number is out of range. That includes a negative `strum`, a highest capo below the chart's,
   and a pin's fret outside 0 to 127.
2. The song has an unknown name, and the first is named.
3. A pin is at fault, whether or not it's used, and the first is named by its own name. Each is
   refused for an unknown name as in a song, or else as `Error::bad_pin` for the wrong number of
   strings, or else as `Error::bad_pin` for being a chord's second, even with the same frets.
4. No capo can play the song, which is `Error::unplayable`.
   - If rule 12 names a pinned chord, the error is that it can't be played as it's pinned. Its
     reason is that a required note is missing, a note is outside the chord, the bass isn't lowest,
     it needs too many fingers, it's wider than my reach, or a fret isn't above the capo or is past
     the neck. If several are true, any will do.
   - If each chord has a capo but none suits them all, the error says so, and names the first chord
     that's unplayable at the chart's capo.

### Promised times
These are on six strings, and at the default settings unless they say otherwise.

- A progression of 200 chords takes under half a second.
- A sheet of 200 chords with eight different ones takes under 2 seconds over eight capos. So does a
  repeating jazz standard with 22 different chords.
- With 200 `choices` and strumming off, a sheet of 73 chords with 25 different ones takes under 10
  seconds over eight capos, though at one of them the open strings can sound 13 of its chords.
