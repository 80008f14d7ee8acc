const letters = "abcdefghijklmnopqrstuvwxyz"

// Each is a run of letters, from the first to the last. Hindi's and Thai's vowel signs have keys of
// their own, so they count.
const other_alphabets: List<(Int, Int)> = [
  (0x3b1, 0x3c9),    // Greek
  (0x400, 0x45f),    // Cyrillic, in both cases
  (0x561, 0x586),    // Armenian
  (0x5d0, 0x5ea),    // Hebrew
  (0x621, 0x63a),    // Arabic
  (0x915, 0x939),    // Devanagari
  (0x93e, 0x94c),    // Its vowel signs
  (0xe01, 0xe39),    // Thai
  (0x10d0, 0x10f0),  // Georgian
  (0x3041, 0x3096),  // Hiragana
  (0x3131, 0x3163),  // Hangul
]

test "a key that types a letter of another alphabet acts as the US key in its place" {
  shift = each(false, true)
  for (first, last) in other_alphabets {
    for number in first..=last {
      typed = "{Char(number)}"
      for i in 0..26 {
        letter = letters[i..=i]
        expect shortcut_for("Key{letter.upper_ascii()}", typed, shift) == letter
      }

      expect (shortcut_for("Slash", typed, shift) == "?") == shift
      for code in ["Semicolon", "Comma", "Digit1", "BracketLeft", ""] {
        expect not letters.contains(shortcut_for(code, typed, shift))
      }
    }
  }
}

test "one Arabic key types two letters" { expect shortcut_for("KeyT", "لإ", true) == "t" }

test "a key that types a Latin letter, or no letter, goes by what it types" (shift: Bool) {
  code = each("KeyP", "KeyL", "KeyQ", "Slash")
  for typed in "l L é ß ı ğ ư ł ə ? ; 7 ٣ ؟ ׳ № € µ Dead Process Enter".words() {
    expect shortcut_for(code, typed, shift) == typed
  }
}
