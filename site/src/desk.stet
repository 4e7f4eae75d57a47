// The council that's being worked on, and what follows from it. It's saved in the browser.
import storage
import extra/undo as undoing
import widgets/dialog
import widgets/toasts
import ./example
import ./findings
import ./rules/allotment { Allotment }
import ./rules/balance
import ./rules/breaches
import ./rules/council { Council, Refusal }
import ./rules/quotas
import ./rules/workload
import ./words

pub const most_undo_steps = 200

var history = undoing.History<Council>.new(max_steps: most_undo_steps)

// Once another tab has changed the council, an Undo here would erase that work.
live saved = storage.slot("council", example.town(), on.outside_change: @history.clear())

pub live council = @saved.value
pub live allotment: Allotment? = copy @council.allotment_in_force()
pub live overall = balance.overall(@council)
pub live clashes = workload.all_clashes(@council)
pub live broken_rules = breaches.all(@council)

// Under a table, filling the seats again would leave the balance and the majority as it has them.
pub live has_faults_to_mend = if @allotment is none {
  findings.Topic.all.any(topic => not findings.about(@council, topic).is_empty())
} else {
  not (quotas.exceeded(@council).is_empty()
    and @clashes.is_empty()
    and breaches.binding(@council).is_empty())
}

pub live is_unreadable = @saved.is_unreadable
pub live can_undo = @history.can_undo()
pub live can_redo = @history.can_redo()

// Makes a change as one step for Undo. If it's refused, nothing changes and the clerk is told why.
pub fn change(make_change: fn(edit Council) fails Refusal) -> ignorable Bool {
  var next = newest()
  make_change(edit next) catch refusal {
    toasts.show(words.refusal(refusal), kind: :warning)
    return false
  }

  if next != @saved.value {
    @history.record(@saved.value)
    @saved.set(next)
  }

  true
}

// A change to the members can change a party's strength, and with it every share. That mustn't go
// unnoticed, since it may have been a slip.
pub fn change_members(make_change: fn(edit Council) fails Refusal) -> ignorable Bool {
  before = newest()
  is_made = change(make_change)
  for id, party in @council.parties {
    (was, now) = (before.strength(id), @council.strength(id))
    if was != now {
      toasts.show("The strength of {party.name} has gone from {was} to {now}.", duration: 10s)
    }
  }

  is_made
}

// If another tab changes the council while the question waits, the answer may no longer be about
// the same thing, since ids are used again.
pub fn remove_if_confirmed(question: Str, remove: fn(edit Council)) {
  asked_about = newest()
  if not await dialog.confirm(question, accept: "Remove", is_destructive: true) { return }
  change(council => {
    if council != asked_about { fail Refusal.unknown }
    remove(edit council)
  })
}

pub fn undo() {
  var next = newest()
  if @history.undo(edit next) { @saved.set(next) }
}

pub fn redo() {
  var next = newest()
  if @history.redo(edit next) { @saved.set(next) }
}

fn newest() -> Council {
  @saved.read_again()
  @saved.value
}
