// What the other tests share.

import ./names { Spelling }

pub fn spellings() -> List<Spelling> {
  [
    Spelling { suffix: "", required: [0, 4, 7], optional: [] },
    Spelling { suffix: "m", required: [0, 3, 7], optional: [] },
    Spelling { suffix: "5", required: [0, 7], optional: [] },
    Spelling { suffix: "7", required: [0, 4, 10], optional: [7] },
    Spelling { suffix: "m7", required: [0, 3, 10], optional: [7] },
    Spelling { suffix: "maj7", required: [0, 4, 11], optional: [7] },
    Spelling { suffix: "sus4", required: [0, 5, 7], optional: [] },
    Spelling { suffix: "6/9", required: [0, 4, 9, 14], optional: [7] },
    Spelling { suffix: "13", required: [4, 10, 21], optional: [0, 7, 14] },
  ]
}
