// A party or a committee that's been chosen in a form. While the form waits, another tab may remove
// it and give its id to another, so an id alone doesn't say what the clerk meant.
import ../rules/council { CommitteeId, Council, PartyId, Refusal }

pub trait Listed {
  number(self) -> Int uses nothing
  name_in(self, council: Council) -> Text? uses nothing
}

pub PartyId is Listed {
  fn number(self) -> Int { Int(self) }
  fn name_in(self, council: Council) -> Text? { council.parties.get(self)?.name }
}

pub CommitteeId is Listed {
  fn number(self) -> Int { Int(self) }
  fn name_in(self, council: Council) -> Text? { council.committees.get(self)?.name }
}

pub type Choice<Id> {
  id: Id,
  // What it was called when it was chosen. It's none if it came with the form.
  name: Text?,
  // Once it has been seen to go, one that comes later under the same name is still another.
  pub readonly is_lost: Bool = false,
}

pub fn made<Id: Listed + Copy>(id: Id, council: Council) -> Choice<Id> {
  Choice { id, name: id.name_in(council) else "" }
}

// One that a member had already. Its removal changes the member, which the form checks for itself.
pub fn kept<Id: Copy>(id: Id) -> Choice<Id> { Choice { id, name: none } }

fn Choice.stands_in<Id: Listed>(self, council: Council) -> Bool {
  not @is_lost and (@name is none or @id.name_in(council) == @name)
}

// A form calls this at each change to the council.
pub fn Choice.as_of<Id: Listed + Copy>(self, council: Council) -> Choice<Id> {
  Choice { ..self, is_lost: not @stands_in(council) }
}

// The only way to get the id, to save it.
pub fn Choice.id_in<Id: Listed + Copy>(self, council: Council) -> Id {
  if not @stands_in(council) { fail Refusal.unknown }
  @id
}

pub fn Choice.is_of<Id: Equal>(self, id: Id) -> Bool { @id == id and not @is_lost }

// It tells the choices in a list apart, since `add` never leaves two with one id.
pub fn Choice.number<Id: Listed>(self) -> Int { @id.number() }

pub fn Choice.label<Id: Listed>(self, council: Council) -> Text {
  name = @name else @id.name_in(council) else ""
  if @is_lost { "{name} (changed or removed)" } else { name }
}

// Adds a choice to a list that hasn't got it, in place of any lost one that had its id.
pub fn add<Id: Listed + Copy + Equal + Owned>(
  edit choices: List<Choice<Id>>,
  id: Id,
  council: Council,
) {
  if choices.any(it => it.is_of(id)) { return }
  choices.retain(it => it.id != id)
  choices.push(made(id, council))
}
