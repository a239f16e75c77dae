// The names that tracks are saved under.
import unicode
import ./track { BuiltIn }

pub const unsaved = "Unsaved"

pub table BadName | words: Str {
  blank           | "Give the track a name."
  too_long        | "A name can have 24 characters at most."
  reserved        | "A track can't be named “Unsaved”, or after a built-in one."
}

// Two names that differ only in their capitals have the same key.
pub type Name { pub readonly text: Text, pub readonly key: Text }
  claim 1 <= unicode.grapheme_count(@text) <= 24
  claim @key == unicode.name_key(@text)
  claim @key != unicode.name_key(unsaved)
  claim every which: BuiltIn { @key != unicode.name_key(which.title) }

pub fn Name.new(typed: Str) -> Name {
  claim if succeeds { result.text == unicode.trim(typed) }

  text = unicode.trim(typed)
  (characters, key) = (unicode.grapheme_count(text), unicode.name_key(text))
  if characters == 0 { fail BadName.blank }
  if characters > 24 { fail BadName.too_long }
  if key == unicode.name_key(unsaved)
      or BuiltIn.all.any(which => key == unicode.name_key(which.title)) {
    fail BadName.reserved
  }

  Name { text, key }
}

expect Name("  Alps ").text == "Alps"
expect Name("ÉTÉ").key == Name("été").key

expect Name(each("A", "a".repeat(24), "e\u{301}".repeat(24), "🇨🇭".repeat(24), "Big Dippers")).key
  != ""

expect Name(each("", "   ", "\u{a0}\t")) fails BadName.blank
expect Name("a".repeat(25)) fails BadName.too_long
expect Name(each("camelback", " BIG DIPPER ", "Twin loops", "unSaved")) fails BadName.reserved
