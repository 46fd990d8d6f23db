// How much one import may have. The page tests a file's size before it sends it.
pub const max_items = 5_000
pub const max_bytes = 5_000_000

pub const too_large = "That file is larger than 5 MB, which is the limit. Split it into several."
