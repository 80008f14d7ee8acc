// Which shortcut a key stands for, on any keyboard.

// `code` is the key's place, and `typed` is what it types there.
pub fn shortcut_for(code: Str, typed: Str, shift: Bool) -> Text { typed }
