# Reviews

## 2027-01-07, at cd8d924

**No bug found.**

### What was tried
All of it went through the release build, from C++.

- About 100,000 random songs on 1 to 7 strings were compared with a separate model that tries every
  set of frets, fingering, choice and capo. That gave 60,000 sheets (36,000 with pins), 42,000
  refusals and 33,000 progressions, with each chord's whole list. None differed. The model's weights
  came from plain.tests, so this doesn't judge the weights.
- Adding an unused pin and shuffling the pins never changed a sheet. Pinning a sheet's own shapes
  never made it cost more.
- Numbers at and past their limits, empty and invalid text, a 5 MB name, a million chords, the
  largest `choices`, a 64 KB stack, eight threads on one chart, and a chart that outlives its
  arguments. Each worked or threw the right error, and AddressSanitizer reported nothing.
- About 80,000 songs with 8 to 24 different chords were timed over eight capos, in open tunings too,
  with and without pins. None took over 5 s, and the kinds that NOTES.md promises in 2 s took under
  1 s.

### For the owner to decide
README.md, NOTES.md or a ticket allows each of these, but each could hurt a player. The commands
are the demo's arguments, and STD is `40,45,50,55,59,64`.

1. **A familiar pin that can't be strummed loses the whole sheet.** `--sheet --pin G 3x0003 STD 0 4
   G D` is refused, and so are D/F# as 2x0232 and E5 as 022xxx. The way round is `--strum 0`, which
   stops the other chords being kept strummable too. Should the pin be given, and marked "pick
   this"? This is the open question in NOTES.md.
2. **One list of pins doesn't serve songs with a capo.** `--sheet --pin Em 022000 STD 2 4 G D Em C`
   is refused, though it has a sheet without the pin. With the chart's capo at 0 and a highest capo
   of 7, that pin rules out every other capo, and the sheet doesn't say so. Should a pin that can't
   be played at a capo be set aside there?
3. **A refusal can blame the wrong pin, and doesn't say what's wrong.** In `--sheet --highest-capo 7
   --pin Eb x65040 --pin Ab 466545 STD 0 4 Eb Ab Cm Bb`, the slip is in Ab, and 466544 gives a sheet
   at capo 3. The error says that Eb can't be played as it's pinned, since it goes by the chart's
   capo. A wrong note, too wide a reach and a muted string all get those same words. Should it name
   a chord that no capo can play, and the rule that's broken?
4. **A sheet can take minutes, and the caller can't stop it.** Three songs of 2,000 chords, drawn at
   random from 200 different ones, were each stopped after 120 s. With 60 different in 1,000 chords,
   the slowest of 765 took 11 s. Nothing like a real song came near that. Should a call take a time
   limit?
5. **A twelve-string's best shape may split a pair.** `52,40,57,45,62,50,67,55,59,59,64,64 0 4 C`
   first gives x x x 3 2 2 o o 1 1 o o, which mutes one A string and frets the other. G's splits a
   pair too. Should a tuning be able to name its pairs?
6. **Muting takes no finger, even between two open strings.** `STD 0 4 Bdim/F` first gives 120x01,
   so the player has to find a way to damp the G string, or skip it. If it rings, it's outside the
   chord. That's rare: 3 of about 8,000 first shapes in three tunings. Should it count as a finger?
