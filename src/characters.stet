// The kinds of character that times, IDs and quoted values in a line of output are told by.

pub const digits = ascii_set_where(byte => byte.is_digit())
pub const letters = ascii_set_where(byte => byte.is_letter())
pub const alphanumerics = ascii_set_where(byte => byte.is_letter() or byte.is_digit())

// What a random name may have besides letters and digits.
pub const name_symbols = ascii_set("_-+/")
