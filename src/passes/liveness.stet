// The words that changes, sight and prune share.
//
// Each walks backward through a block, to find which places are live. A place is live if a path
// from it gets to the walk's target, and dead otherwise. They differ in the target:
//
//   changes   the test of a loop, in statements. A write in a dead place is on the loop's way out.
//   sight     a claim, in steps. What's known in a dead place is in no claim.
//   prune     the end of a loop, in steps. A dead place is no part of how that loop can end.
//
// Each is told `is_end_live`, which is about the place just after its block. changes and prune also
// follow a break to where it lands, so they need Landings. sight doesn't, since a claim after a
// loop learns of the breaks from one fact, which is made from the loop's steps before flattening.

// For each loop around a place, from the outermost inward, whether the place after it is live. Only
// the loops that the walk has gone into are listed, since a break of any other misses the target.
pub type Landings = List<Bool>

// True if a break of so many levels lands in a live place.
pub fn lands_live(levels: Int, landings: [Bool]) -> Bool {
  1 <= levels <= landings.size and landings[landings.size - levels]
}
