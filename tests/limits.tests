// The limits on bytes examined that README.md promises. They're written out here, and not taken
// from the code, so that a change there can't loosen a test.

// These are for each selected byte.
pub const search_limit = 5
pub const replace_limit = 6
pub const try_replace_limit = 11

// This is for each byte of the pattern.
pub const prepare_limit = 12
