// Decides which of the list's words a comb may have.
import ./words { Entry, Word }

pub type SelectionError = all_avoided

// They keep their order, so the comb is the same as if the others' lines were commented out.
pub fn available(listed: [Entry], avoided: Set<Word>) -> List<Entry> {
  entries = listed.filter(entry => not avoided.has(entry.word))
  if entries.is_empty() { fail SelectionError.all_avoided }
  entries
}
