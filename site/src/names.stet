// Checks on the names that the clerk types. Two with one name couldn't be told apart on the board.
import unicode

pub fn tidy(typed: Str) -> Text { unicode.trim(typed) }

// Where a name is in a list. Capitals and outer spaces make no difference.
pub fn find(typed: Str, listed: [Text]) -> Int? {
  key = unicode.name_key(typed)
  listed.find_where(name => unicode.name_key(name) == key)
}

// The names of all but the one that's being changed, which may keep its own.
pub fn of_others<Id: Key, T>(all: Map<Id, T>, own: Id?, name_of: fn(T) -> Text) -> List<Text> {
  var found = List<Text>()
  for id, item in all {
    if own != id { found.push(name_of(item)) }
  }

  found
}

// What's wrong with a name, if anything, given the others of its kind.
pub fn problem(typed: Str, others: [Text]) -> Text? {
  if tidy(typed).is_empty() { return "Enter a name." }
  if find(typed, others) is none { none } else { "“{tidy(typed)}” is already listed." }
}

pub fn first_letters(name: Str, count: Size) -> Text {
  var letters = ""
  for letter in unicode.upper(tidy(name)).chars {
    if letters.char_count() < count and letter != ' ' { letters.push_char(letter) }
  }

  letters
}

// Initials for a new party, which differ from those that are taken.
pub fn initials(name: Str, taken: [Text]) -> Text {
  var chosen = first_letters(name, 3), number = 1
  while taken.has(chosen) {
    number += 1
    chosen = "{first_letters(name, 2)}{number}"
  }

  chosen
}

expect problem("  ", []) == "Enter a name."
expect problem(" ÉCOLE ", ["École"]) == "“ÉCOLE” is already listed."
expect problem("Parks", ["Roads"]) is none
expect initials("Liberal", []) == "LIB"
expect initials("Libertarian", ["LIB"]) == "LI2"
