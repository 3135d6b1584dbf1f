// Telling apart handlers who have the same name, so that a supervisor credits the right one.
import unicode
import server/backend { Tx, User }
import ./access
import ./account
import ./state { State, database }
import ./trial { Trial }

// By id, the address of each handler whose name reads like a workmate's. It's empty for the crew.
export query addresses(user: User, id: Text) -> Map<Text, Text> {
  (db, members) = (database.state(), database.members())
  visit = access.visit(db, user, id)
  if not visit.may_see_addresses() { return Map() }

  var by_name = Map<Text, List<Text>>()
  for handler_id, _ in visit.trial.crew {
    by_name.get_or_insert(reading(account.name_of(db, handler_id)), []).push(handler_id)
  }

  // An invitation may have been withdrawn between the two reads above.
  namesakes = by_name.values().filter(ids => ids.size > 1).flat_map(ids => ids)
  found = namesakes.filter_map(handler_id => members.get(handler_id))
  Map.of(found, member => (member.id, member.name))
}

// How a refusal names a handler to whoever runs their trial.
pub fn name_for_supervisor(db: State, tx: Tx, trial: Trial, handler_id: Text) -> Text {
  name = account.name_of(db, handler_id)
  alike = trial.crew.keys().count(other => reading(account.name_of(db, other)) == reading(name))
  if alike > 1 and tx.members.get(handler_id) is some(member) {
    "{name} ({member.name})"
  } else {
    name
  }
}

// A name without its case, accents, spaces and punctuation, which are easy to overlook.
fn reading(name: Str) -> Text {
  folded = unicode.fold_full(unicode.nfkd(name))
  unicode.split_where(folded, c => not unicode.is_letter(c) and not unicode.is_digit(c)).join("")
}
