# Reviews

## 2027-01-07, at cd8d924

**No bug found.**

### What was tried
All of it went through the release build, from C++.

- About 100,000 random songs on 1 to 7 strings were compared with a separate model that tries every
  set of frets, fingering, choice and capo. That gave 60,000 sheets (36,000 with pins), 42,000
  refusals and 33,000 progressions, with each chord's whole list. None differed. The model's weights
  came from plain.tests, so this doesn't judge the weights.
- Adding an unused pin and shuffling the pins never changed a sheet. Pinning a sheet's own shapes
  never made it cost more.
- Numbers at and past their limits, empty and invalid text, a 5 MB name, a million chords, the
  largest `choices`, a 64 KB stack, eight threads on one chart, and a chart that outlives its
  arguments. Each worked or threw the right error, and AddressSanitizer reported nothing.
- About 80,000 songs with 8 to 24 different chords were timed over eight capos, in open tunings too,
  with and without pins. None took over 5 s, and the kinds that NOTES.md promises in 2 s took under
  1 s.

### For the owner to decide
README.md, NOTES.md or a ticket allows each of these, but each could hurt a player. The commands
are the demo's arguments, and STD is `40,45,50,55,59,64`.

1. **A familiar pin that can't be strummed loses the whole sheet.** `--sheet --pin G 3x0003 STD 0 4
   G D` is refused, and so are D/F# as 2x0232 and E5 as 022xxx. The way round is `--strum 0`, which
   stops the other chords being kept strummable too. Should the pin be given, and marked "pick
   this"? This is the open question in NOTES.md.
2. **One list of pins doesn't serve songs with a capo.** `--sheet --pin Em 022000 STD 2 4 G D Em C`
   is refused, though it has a sheet without the pin. With the chart's capo at 0 and a highest capo
   of 7, that pin rules out every other capo, and the sheet doesn't say so. Should a pin that can't
   be played at a capo be set aside there?
3. **A refusal can blame the wrong pin, and doesn't say what's wrong.** In `--sheet --highest-capo 7
   --pin Eb x65040 --pin Ab 466545 STD 0 4 Eb Ab Cm Bb`, the slip is in Ab, and 466544 gives a sheet
   at capo 3. The error says that Eb can't be played as it's pinned, since it goes by the chart's
   capo. A wrong note, too wide a reach and a muted string all get those same words. Should it name
   a chord that no capo can play, and the rule that's broken?
4. **A sheet can take minutes, and the caller can't stop it.** Three songs of 2,000 chords, drawn at
   random from 200 different ones, were each stopped after 120 s. With 60 different in 1,000 chords,
   the slowest of 765 took 11 s. Nothing like a real song came near that. Should a call take a time
   limit?
5. **A twelve-string's best shape may split a pair.** `52,40,57,45,62,50,67,55,59,59,64,64 0 4 C`
   first gives x x x 3 2 2 o o 1 1 o o, which mutes one A string and frets the other. G's splits a
   pair too. Should a tuning be able to name its pairs?
6. **Muting takes no finger, even between two open strings.** `STD 0 4 Bdim/F` first gives 120x01,
   so the player has to find a way to damp the G string, or skip it. If it rings, it's outside the
   chord. That's rare: 3 of about 8,000 first shapes in three tunings. Should it count as a finger?

## 2027-01-07, a second review, at 0fbf30f

**No bug found.** The code is the same as above, so this looked where that review didn't.

### What was tried
All of it went through the release build, from C++.

- **Fingers on 8 to 12 strings,** with reaches of 1 to 7. About 480,000 pairs of random shapes were
  pinned as chords spelled from their own notes, and compared with a model that tries every finger
  on every string. All 404,000 sheets had the least cost, and all 73,000 refusals had a shape that
  no fingers fit. The model's weights came from plain.tests.
- **Calls that have to agree,** for 2,756 songs on 4 to 12 strings. A sheet cost the same when its
  song was reversed, or transposed along with the tuning or the capo. A song that repeats cost the
  same from another starting place, and double when written twice. A short list began a longer one.
- **Times away from the defaults:** 360 sheets over nine tunings of 4 to 12 strings, and 3,738
  random songs built from verses and choruses, at up to 200 `choices` and a smoothness of up to
  1,000,000. See 7 below. A search for a slow song of 200 chords with eight different ones, at the
  defaults, found none near the 2 s that NOTES.md promises.
- **As part of a studio program:** in a plug-in that was loaded and closed 1,500 times, on fibers of
  16 KB and up, before and after `main`, from two source files, as C++17, 20 and 23, and with static
  linking and LTO. Each gave the same answer. 20,000 short threads with refused calls didn't grow
  the heap. README.md's example builds and runs.
- **The weights,** by reading the first two shapes of 120 chords in standard tuning. The open chords
  get their usual shapes. See 9 below.
- Odd names, and mistyped arguments to the demo. Each was read rightly or refused.

### For the owner to decide
These follow on from 1 to 6, which are still open. README.md or NOTES.md allows each of them.

7. **A song of ordinary length can take two minutes, on a capo that isn't chosen.** This adds to 4.
   Take STD with a reach of 3, a last fret of 22, a highest capo of 7, `strum` 0 and smoothness 5.
   The song has 73 chords, 25 of them different, in the sections 1 2 3 4 2 3 3 4 3 3.

   | Section | Chords |
   |-|-|
   | 1 | Bb Gm11 Abadd9 Eb Fm11 Ebmaj7 C7sus4 |
   | 2 | Fm7/Eb Bb7sus4 Ab6 Gm C#/Eb Fm7 |
   | 3 | Fm9/G Eb/Eb Ab6/G Gm11/Eb Ab Ebadd9 Bbsus2 C#add9 |
   | 4 | Fm Bb7sus4 Ebsus4 Bb5 Bbsus2 Ab6/9 C7sus4 |

   The types are the demo's, with m11 (0 3 10 17, and optionally 7 14), m9 (0 3 10 14, and
   optionally 7) and 7sus4 (0 5 10, and optionally 7). It took 0.2 s with 20 `choices`, 4 s with 50
   and 117 s with 200, which is far more than their square. The last two both give capo 6, at a cost
   of 2693. That capo alone takes 1 s. Nearly all the time goes to capo 1, which costs 2987, and
   where 13 of the chords have a candidate of open strings. README.md warns of such chords, but its
   worst time for a song like this is 7 s. Of the 3,738 songs, 35 took over 5 s and two were stopped
   at 60 s. All 35 had `strum` 0 and at least 100 `choices`. Should such settings be made faster, or
   be warned against?
8. **Asking a sheet for every shape can take gigabytes.** G D Em C, repeating, with `strum` 0 and
   1,000,000 `choices`, took 91 MB on six strings, 629 MB on seven and 3.1 GB on eight
   (`30,35,40,45,50,55,59,64`). README.md says how the time grows with `choices`, but not the
   memory, and chords.hpp has no way to cap it. Should a call take a limit on memory?
9. **A shape that few hands could play may come first, with no warning.** `STD 0 4 Fm7b5` first
   gives 121101 with the fingers 1411-3. The index finger lies across four strings and has to clear
   the open B, while the ring finger is on the same fret beyond it. The usual xx3444 is fifth. Such
   a barre is rare: 2 of 816 first shapes in four tunings. Likewise, a pin that players fret with
   the thumb gets fingers instead. In `--sheet --strum 0 --pin F 1x3211 STD 0 4 C F`, F is 1-4322,
   and C becomes -43-2- to suit it. Should those cost more, or may a pin use the thumb?
