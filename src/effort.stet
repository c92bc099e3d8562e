// How the effort, which is a number of steps, is shared out. The fractions are judgments, and no
// rule depends on them. But they decide where a search stops, so changing one changes the answers.

// The three searches get a share each: the fractional plan, rounding it, and improving the result.
// Rounding also gets whatever the fractional plan leaves. Raising the minimum takes nothing from
// them. It sizes its tables by the same share, and most orders need far smaller ones.
pub fn for_stage(steps: Int) -> Int { steps / 3 }

// A second try at the minimum, with finer points or with the coils set apart, comes on top of the
// first and may gain nothing. There can be several, so each has smaller tables.
pub fn for_second_try(steps: Int) -> Int { steps / 4 }

// Trying every pattern is all wasted if it doesn't finish, and the tables still have to follow. So
// it gives up early.
pub fn for_trying_all(steps: Int) -> Int { steps / 10 }
