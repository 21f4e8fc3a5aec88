// Why a name can be put together in only one way, which is the one that the reader finds.

part of names

proof fn shifts_add_up(text: [u8], at: Int) {
  require 0 <= at <= text.size
  decreases text.size

  claim if shift_of(text[..at]) is some(before) {
    match shift_of(text[at..]) {
      some(after) => shift_of(text) is some(total) and total == before + after
      none => shift_of(text) is none
    }
  }

  if first_sign(text[..at]) is some((_, size)) { shifts_add_up(text[size..], at - size) }
}

// A note that's followed by a sharp or a flat is another note.
proof fn sign_extends_note(text: [u8], end: Int, note: Int) {
  require 0 <= end <= text.size, is_note(text[..end], note)

  claim if first_sign(text[end..]) is some((semitones, size)) {
    is_note(text[..end + size], (note + semitones).floor_mod(12))
  }

  if first_sign(text[end..]) is some((semitones, size)) {
    signs = text[..end + size][1..]
    shifts_add_up(signs, end - 1)
  }
}

// If the start of a text is a note and no sharp or flat follows, no longer start is a note.
proof fn note_ends_there(text: [u8], end: Int, other: Int) {
  require 0 <= end <= text.size, 0 <= other <= text.size

  claim if note_of(text[..end]) is not none
      and note_of(text[..other]) is not none
      and first_sign(text[end..]) is none {
    other <= end
  }

  if 1 <= end < other {
    signs = text[..other][1..]
    shifts_add_up(signs, end - 1)
  }
}

proof fn ending_has_no_sign(text: [u8], suffix: [u8], bass: Note?) {
  require is_ending(text, suffix, bass), is_unambiguous(suffix)

  claim first_sign(text) is none
}
