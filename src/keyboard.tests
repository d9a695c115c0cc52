// What a terminal sends for each key. Enter and Tab need no names, since they're just \r and \t.
pub const up = "\x1b[A"
pub const down = "\x1b[B"
pub const right = "\x1b[C"
pub const left = "\x1b[D"
pub const home = "\x1b[H"
pub const end = "\x1b[F"
pub const page_up = "\x1b[5~"
pub const page_down = "\x1b[6~"
pub const shift_tab = "\x1b[Z"
pub const delete = "\x1b[3~"
pub const backspace = "\x7f"
pub const escape = "\x1b"
pub const ctrl_c = "\x03"
pub const ctrl_u = "\x15"  // This clears the line at a prompt.

pub fn alt(key: Str) -> Text { escape + key }

// Text that's pasted from another program.
pub fn paste(text: Str) -> Text { "\x1b[200~{text}\x1b[201~" }
