// How many characters an item's texts may have, whether they come from a form or an import. A
// `where`'s message can't have a hole, so those in src/records.stet spell the numbers out.
pub const max_title = 160
pub const max_location = 300
