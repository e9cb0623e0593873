// What the foundation says about a round of grants: the applications and the readers.

pub type Pages = Int where 1 <= it <= 1_000_000

// Subjects, parties and connections are held as keys, so two spellings of a name are equal.
pub data Application {
  pages: Pages,
  subjects: List<Text> = [],
  parties: List<Text> = [],  // the application's own name, and the groups and people behind it
}

pub data Reader { subjects: List<Text> = [], connections: List<Text> = [] }

// Both are listed by name.
pub data Round { applications: Map<Text, Application>, readers: Map<Text, Reader> }

pub fn Reader.has_conflict(self, application: Application) -> Bool {
  claim result == any party in application.parties { @connections.has(party) }

  @connections.any(connection => application.parties.has(connection))
}

pub fn Reader.knows_subject(self, application: Application) -> Bool {
  @subjects.any(subject => application.subjects.has(subject))
}

// Whether both are listed, and the reader has no conflict with the application.
pub fn Round.allows(self, reader: Str, application: Str) -> Bool {
  @readers.get(reader) is some(person)
    and @applications.get(application) is some(entry)
    and not person.has_conflict(entry)
}
