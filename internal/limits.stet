// No list or text can have more than 2^48 items, which is where these two come from. The proofs use
// them to show that sums and products fit.

// The most slots in a builder, a table or an image. README.md gives this limit on an image's
// counts, so changing it would change which images open.
pub const most_slots = 1 << 48

// The most bytes in a builder's text, and so in any of its strings or in the block.
pub const most_bytes = 1 << 48
