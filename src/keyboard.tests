// What a terminal sends for each key that the tests press.

pub const tab = "\t"
pub const shift_tab = "\x1b[Z"
pub const enter = "\r"
pub const escape = "\x1b"
pub const insert = "\x1b[2~"
pub const delete = "\x1b[3~"
pub const backspace = "\x7f"
pub const alt_backspace = "\x1b\x7f"
pub const ctrl_backspace = "\x1b[127;5u"

pub const up = "\x1b[A"
pub const down = "\x1b[B"
pub const right = "\x1b[C"
pub const left = "\x1b[D"
pub const page_up = "\x1b[5~"
pub const end = "\x1b[F"
pub const ctrl_home = "\x1b[1;5H"
pub const ctrl_end = "\x1b[1;5F"

pub const f1 = "\x1bOP"
pub const f2 = "\x1bOQ"
pub const f3 = "\x1bOR"
pub const f4 = "\x1bOS"

pub const alt_d = "\x1bd"
pub const ctrl_a = "\x01"
pub const ctrl_c = "\x03"
pub const ctrl_g = "\x07"
pub const ctrl_k = "\x0b"
pub const ctrl_l = "\x0c"
pub const ctrl_n = "\x0e"
pub const ctrl_o = "\x0f"
pub const ctrl_p = "\x10"
pub const ctrl_q = "\x11"
pub const ctrl_r = "\x12"
pub const ctrl_s = "\x13"
pub const ctrl_u = "\x15"
pub const ctrl_w = "\x17"
pub const ctrl_y = "\x19"
pub const ctrl_z = "\x1a"

pub fn paste(text: Str) -> Text { "\x1b[200~{text}\x1b[201~" }
