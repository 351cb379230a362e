// The game takes up this much of the window, and is never drawn in part.

pub const width = 80
pub const min_rows = 23

pub fn has_room(columns: Int, rows: Int) -> Bool { columns >= width and rows >= min_rows }
