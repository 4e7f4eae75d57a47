// The council that's being worked on, and what follows from it. It's saved in the browser.
import storage
import ./example
import ./rules/balance
import ./rules/breaches
import ./rules/workload

live saved = storage.slot("council", example.town())

pub live council = @saved.value
pub live overall = balance.overall(@council)
pub live clashes = workload.all_clashes(@council)
pub live broken_rules = breaches.all(@council)
