// Checks on the names that the clerk types. Two with one name couldn't be told apart on the board.
import unicode

pub fn tidy(typed: Str) -> Text { unicode.trim(typed) }

// Capitals and outer spaces make no difference.
pub fn are_same(one: Str, other: Str) -> Bool { unicode.name_key(one) == unicode.name_key(other) }

// What's wrong with a name, if anything, given the others of its kind.
pub fn problem(typed: Str, others: [Text]) -> Text? {
  if tidy(typed).is_empty() { return "Enter a name." }
  key = unicode.name_key(tidy(typed))
  if others.any(other => unicode.name_key(other) == key) {
    return "“{tidy(typed)}” is already listed."
  }

  none
}

pub fn first_letters(name: Str, count: Size) -> Text {
  var letters = ""
  for letter in unicode.upper(tidy(name)).chars {
    if letters.char_count() < count and letter != ' ' { letters.push_char(letter) }
  }

  letters
}

// Initials for a new party, which differ from those that are taken.
pub fn initials(name: Str, taken: [Text]) -> Text {
  var chosen = first_letters(name, 3), number = 1
  while taken.has(chosen) {
    number += 1
    chosen = "{first_letters(name, 2)}{number}"
  }

  chosen
}

expect problem("  ", []) == "Enter a name."
expect problem(" ÉCOLE ", ["École"]) == "“ÉCOLE” is already listed."
expect problem("Parks", ["Roads"]) is none
expect initials("Liberal", []) == "LIB"
expect initials("Libertarian", ["LIB"]) == "LI2"
