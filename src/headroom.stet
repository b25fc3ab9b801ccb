// Says how far from zero a sum can be at each stage of the search, which is how the proofs know
// that no i128 overflows. None of these limits the input.
//
// Each stage takes some amounts off the sums of the one before it, so each needs a wider bound. The
// exact figures don't matter, so long as each leaves room for that.

// A group's net. A list holds at most 2^48 amounts, and each is less than 2^63.
pub const max_net: i128 = 1 << 111

// What one search is asked for. For a suspect, that's the net less the suspect's own amount.
pub const max_target: i128 = 1 << 112

// What's left of a target once the search has taken some amounts.
pub const max_rest: i128 = 1 << 119

// What's left of that for the regular amounts, once some outliers are taken too.
pub const max_regular_rest: i128 = 1 << 120

// What a window may need, once some regular amounts are taken off that.
pub const max_needed: i128 = 1 << 121

// The ends of a layer's span, which move by an amount with each layer.
pub const max_span_end: i128 = 1 << 124
