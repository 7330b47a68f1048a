// What a terminal sends for the keys that have no letter.
pub const up = "\x1b[A"
pub const down = "\x1b[B"
pub const right = "\x1b[C"
pub const left = "\x1b[D"
pub const escape = "\x1b"
pub const page_down = "\x1b[6~"
pub const delete = "\x1b[3~"
pub const ctrl_c = "\x03"

// These lead from the sample plan's first course to other places in it.
pub const to_math_210: Text = down + down + right
pub const to_cs_301: Text = down.repeat(6)
pub const to_summer_2029: Text = down.repeat(7)
