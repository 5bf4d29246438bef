// Keeps the logbook in the browser's storage.
import storage
import ./rules/evenings { Evening }
import ./rules/logbook { Logbook, Result }

// The :unsent area is the one that outlasts a crash. Earlier versions of the page used the plain
// one, so the logbook starts from what they left there.
live earlier = storage.slot("logbook", Logbook {})
live saved = storage.slot("logbook", @earlier.value, area: :unsent)

pub fn best_for(evening: Evening) -> Result? { @saved.value.best_for(evening) }

pub fn enter(evening: Evening, latest: Result) { @saved.change(it => it.enter(evening, latest)) }
