// Decides when two spellings are the same name, and when one is no name at all.
import unicode
import ./catalog { Catalog }

// Returns the form in which names are compared. It's empty for a blank cell.
//
// Accents and punctuation still count. To ignore them would be a guess, and an alias can say so.
pub fn fold(name: Str) -> Text {
  claim if name.is_empty() { result.is_empty() }

  if name.is_empty() { return "" }
  var visible = Text(name)
  if has_unseen(name) {
    visible = Text.from_chars(name.char_list().filter(c => not is_unseen(c)))
  }

  unicode.name_key(unicode.words(visible).join(" "))
}

// Most texts that match are spelled alike, which is quicker to see.
pub fn is_same(one: Str, another: Str) -> Bool { one == another or fold(one) == fold(another) }

// What a column of names reads as a blank. The words are folded.
pub type Blanks { words: Set<Text> }

pub fn Blanks.new(words: [Text]) -> Blanks {
  claim result.is_of(words)

  Blanks { words: Set.of(words.map(word => fold(word))) }
}

// A word isn't a blank in a column whose collection has it as a name.
pub fn Blanks.has(self, catalog: Catalog, collection: Str, folded: Str) -> Bool {
  folded.is_empty() or @words.has(folded) and not catalog.has_name(collection, folded)
}

internal spec fn Blanks.is_of(self, words: [Text]) -> Bool {
  opaque
  every folded: Text {
    @words.has(folded) == any word in words { fold(word) == folded }
  }
}

// Brings a name up to date that was folded when fewer characters were ignored.
pub fn refold(folded: Str) -> Text {
  if has_unseen(folded) { fold(folded) } else { folded }
}

fn has_unseen(name: Str) -> Bool { name.chars.any(c => is_unseen(c)) }

// These come along with pasted text. U+200C and U+200D count, since some languages spell with them.
fn is_unseen(c: Char) -> Bool {
  match c {
    // A soft hyphen, a zero-width space, a word joiner and a byte order mark.
    '\u{ad}' | '\u{200b}' | '\u{2060}' | '\u{feff}' => true
    // Direction marks, embeddings, overrides and isolates.
    '\u{61c}' | '\u{200e}' | '\u{200f}' | '\u{202a}'..='\u{202e}' | '\u{2066}'..='\u{2069}' => true
    else => false
  }
}

expect fold("  New\u{a0} YORK\t") == "new york"
expect fold("\u{feff}Ac\u{ad}counts\u{200b}") == "accounts"
expect fold("Zu\u{308}rich") == fold("ZÜRICH")
expect fold("Zurich") != fold("Zürich")
expect fold(" \t\u{200b}") == ""
