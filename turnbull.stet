// Estimates when events happen from observations that only bracket them, by Turnbull's method.

pub module

import ./brackets

pub type Bracket = brackets.Bracket
pub type End = brackets.End
pub type BadBracket = brackets.BadBracket
