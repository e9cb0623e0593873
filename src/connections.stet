// What the parties and the connections in the lists' cells mean. Three things there aren't names:
// - A placeholder, such as `-`, has no words. Its key is empty, so it matches any other such.
// - A bare `?` is a placeholder if it's all that a reader declares, and is otherwise ignored.
// - The blank beside a stray comma is ignored.
import unicode
import ./names { loose_key, words }
import ./round { Application, Party, Reader }

const placeholder_key = ""

// What would be the items, if these commas were semicolons.
pub fn comma_parts(item: Str) -> List<Text> {
  item.split(',').filter(part => not unicode.trim(part).is_empty()).map(part => "{part}")
}

// A placeholder counts as one word, even among commas.
pub fn parse_party(party: Str) -> Party {
  comma_parts(party).flat_map(part => {
    found = words(part)
    if found.is_empty() { [placeholder_key] } else { found }
  })
}

fn is_bare_question_mark(text: Str) -> Bool { unicode.trim(text.replace("?", "")).is_empty() }

// Those of the items in a reader's cell that count as connections.
pub fn declared(items: [Text]) -> List<Text> {
  named = items.filter(item => not is_bare_question_mark(item))
  if named.is_empty() { items } else { named }
}

fn part_keys(connection: Str) -> List<Text> {
  comma_parts(connection)
    .filter(part => not is_bare_question_mark(part))
    .map(part => loose_key(part))
}

pub spec fn may_name(connection: Text, application: Application) -> Bool {
  application.is_named_by(loose_key(connection))
    or any part in part_keys(connection) { application.is_named_by(part) }
}

// Names an application that the reader may read, but couldn't if this connection's commas were
// semicolons.
fn hidden_conflict(connection: Str, reader: Reader, applications: Map<Text, Application>) -> Text? {
  claim if result is none {
    every _, application in applications {
      every part in part_keys(connection) {
        if application.is_named_by(part) { reader.has_conflict(application) }
      }
    }
  }

  new_parts = part_keys(connection).filter(part => not reader.connections.has(part))
  if new_parts.is_empty() { return none }

  by_parts = Reader { connections: new_parts }
  for name, application in applications {
    if by_parts.has_conflict(application) and not reader.has_conflict(application) { return name }
  }

  none
}

// Why one of this reader's connections is refused, or none if it's accepted.
pub fn objection(connection: Str, reader: Reader, applications: Map<Text, Application>) -> Text? {
  if hidden_conflict(connection, reader, applications) is some(application) {
    return "the connection \"{connection}\" has a comma that may hide a conflict with "
      + "{application}. Put semicolons between names, or leave out the comma if it's one name"
  }

  // A misspelled connection would otherwise hide a conflict.
  if not connection.ends_with("?") and not names_any(loose_key(connection), applications) {
    return "the connection \"{connection}\" matches no application or party. Check its spelling, "
      + "and put semicolons between names. "
      + "Write \"{connection}?\" if it may have no part in this round"
  }

  none
}

fn names_any(key: Str, applications: Map<Text, Application>) -> Bool {
  applications.any((_, application) => application.is_named_by(key))
}
