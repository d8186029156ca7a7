// Finds the names that are within a few edits of a text, without going through them all.
//
// An edit adds, drops or changes a character, or swaps two neighbors, and edits don't overlap.

// The names are sorted, so those that start the same way are side by side, as in a trie.
pub type NameIndex { names: List<List<Char>> }

pub fn NameIndex.new(names: [Text]) -> NameIndex {
  var sorted = names.map(name => name.char_list())
  sorted.sort()
  NameIndex { names: sorted }
}

// Returns each name that's at most `limit` edits away, with the fewest that it takes.
pub fn NameIndex.near(self, text: Str, limit: Size) -> Map<Text, Size> {
  var search = Search { limit, found: Map() }
  search.explore(Branch { names: @names, depth: 0 }, text.char_list(), edits: 0)
  search.found
}

data Search { limit: Size, found: Map<Text, Size> }

// Finds the branch's names that end in `text`, after as many more edits as are allowed.
// allow(may-not-terminate): each level uses up an edit.
fn Search.explore(edit self, start: Branch, text: [Char], edits: Size) {
  var branch = start
  for at in 0..=text.size {
    if branch.names.is_empty() { return }
    if edits < @limit { @edit_first(branch, text[at..], edits + 1) }
    if at < text.size { branch = branch.after(text[at]) }
  }

  if branch.names[0].size == branch.depth {
    edit fewest = @found.get_or_insert(Text.from_chars(branch.names[0]), edits)
    fewest = min(fewest, edits)
  }
}

// Tries each edit at the start of the text. `edits` includes that one.
fn Search.edit_first(edit self, branch: Branch, text: [Char], edits: Size) {
  if text.size >= 1 { @explore(branch, text[1..], edits) }
  if text.size >= 2 {
    @explore(branch.after(text[1]).after(text[0]), text[2..], edits)
  }

  // A character that's added, or changed to, has to be one that some name has next.
  var rest = branch.longer()
  while rest.names.first() is some(name) {
    next = rest.after(name[rest.depth])
    @explore(next, text, edits)
    if text.size >= 1 and text[0] != name[rest.depth] { @explore(next, text[1..], edits) }
    rest.names = rest.names[next.names.size..]
  }
}

// Names that have their first `depth` characters in common.
data Branch { names: [List<Char>], depth: Size }

// Leaves out the name that has no more than those characters.
fn Branch.longer(self) -> Branch {
  Branch { names: @names[@names.partition_point(name => name.size == @depth)..], depth: @depth }
}

// Returns the names that go on with this character.
fn Branch.after(self, next: Char) -> Branch {
  rest = @names[@names.partition_point(name => name.size == @depth or name[@depth] < next)..]
  Branch { names: rest[..rest.partition_point(name => name[@depth] == next)], depth: @depth + 1 }
}
