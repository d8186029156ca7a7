// Decides when two spellings are the same name.
import unicode

// Returns the form in which names are compared. It's empty for a blank cell.
//
// Accents and punctuation still count. To ignore them would be a guess, and an alias can say so.
pub fn fold(name: Str) -> Text {
  // A byte order mark, a zero-width space and a soft hyphen come along unseen with pasted text.
  visible = name.replace("\u{feff}", "").replace("\u{200b}", "").replace("\u{ad}", "")
  unicode.name_key(unicode.words(visible).join(" "))
}

expect fold("  New\u{a0} YORK\t") == "new york"
expect fold("\u{feff}Ac\u{ad}counts\u{200b}") == "accounts"
expect fold("Zu\u{308}rich") == fold("ZÜRICH")
expect fold("Zurich") != fold("Zürich")
expect fold(" \t\u{200b}") == ""
