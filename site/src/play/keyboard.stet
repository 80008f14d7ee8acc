// Which shortcut a key stands for, on any keyboard.
import unicode

// `code` is the key's place, and `typed` is what it types there. A key of another alphabet goes by
// its place on a US keyboard.
pub fn shortcut_for(code: Str, typed: Str, shift: Bool) -> Text {
  if not typed.chars.any(is_of_another_alphabet) { return typed }
  if code.strip_prefix("Key") is some(letter) { return letter.lower_ascii() }
  if code == "Slash" and shift { "?" } else { typed }
}

// Unicode calls a vowel sign of Hindi or Thai a mark, and not a letter.
fn is_of_another_alphabet(typed: Char) -> Bool {
  (unicode.is_letter(typed) or unicode.mark_category(typed) is not none)
    and unicode.script(typed) is not (:latin | :common | :inherited)
}
