// Finds playable fingerings for chord names in any tuning.

pub module

import ./names
import ./problem

pub type Interval = names.Interval

pub type Spelling = names.Spelling
pub type Problem = problem.Problem
