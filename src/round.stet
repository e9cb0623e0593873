// What the foundation says about a round of grants: the applications and the readers.

pub const applications_file = "applications.csv"
pub const readers_file = "readers.csv"

pub type Pages = Int where 1 <= it <= 1_000_000

// The most pages that a reader will take, finished reviews included.
pub type Limit = Int where 0 <= it <= 1_000_000

// The words of a group's or a person's name.
pub type Party = List<Text>

// Subjects, words and connections are held as keys, so two spellings of a name are equal.
pub data Application {
  pages: Pages,
  subjects: List<Text> = [],
  parties: List<Party> = [],  // those behind it, and its own name as a single word
}

pub data Reader { subjects: List<Text> = [], connections: List<Text> = [], limit: Limit? = none }

// Both are listed by name.
pub data Round { applications: Map<Text, Application>, readers: Map<Text, Reader> }

// Whether some whole, neighboring words spell the name.
spec fn has_run(words: [Text], name: Str) -> Bool {
  any first in 0..words.size { has_run_at(words, first, name) }
}

spec fn has_run_at(words: [Text], first: Size, name: Str) -> Bool {
  any last in first..words.size { words[first..last + 1].join("") == name }
}

// A longer run starts with a shorter one, so a search can stop at the first word that doesn't fit.
proof fn run_grows(words: [Text], first: Int, at: Int, last: Int) {
  require 0 <= first <= at <= last < words.size
  claim words[first..last + 1].join("").starts_with(words[first..at].join("") + words[at])

  if last > at { run_grows(words, first, at, last - 1) }
}

fn is_spelled_at(words: [Text], first: Size, name: Str) -> Bool {
  proved require first < words.size
  claim result == has_run_at(words, first, name)

  var rest = name
  for at in first..words.size {
    invariant words[first..at].join("") + rest == name
    invariant every last in first..at { words[first..last + 1].join("") != name }

    prove every last in at..words.size {
      words[first..last + 1].join("").starts_with(words[first..at].join("") + words[at])
    } by {
      run_grows(words, first, at, last)
    }

    rest = rest.strip_prefix(words[at]) else return false
    if rest.is_empty() { return true }
  }

  false
}

pub fn Application.is_named_by(self, connection: Str) -> Bool {
  claim result == any party in @parties { has_run(party, connection) }

  for party in @parties {
    for first in 0..party.size {
      if is_spelled_at(party, first, connection) { return true }
    }
  }

  false
}

pub fn Reader.has_conflict(self, application: Application) -> Bool {
  claim result == any party in application.parties {
    any connection in @connections { has_run(party, connection) }
  }

  @connections.any(connection => application.is_named_by(connection))
}

pub fn Reader.knows_subject(self, application: Application) -> Bool {
  @subjects.any(subject => application.subjects.has(subject))
}

pub spec fn Reader.is_within_limit(self, pages: Int) -> Bool {
  if @limit is some(limit) { pages <= limit }
}

pub fn Reader.accepts(self, pages: Int) -> Bool {
  claim result == @is_within_limit(pages)

  limit = @limit else return true
  pages <= limit
}

// Whether a reader who has `load` pages would be within their limit with this application too.
pub spec fn Round.fits_beside(self, load: Int, reader: Str, application: Str) -> Bool {
  @readers.get(reader) is some(person)
    and @applications.get(application) is some(entry)
    and person.is_within_limit(load + entry.pages)
}

pub fn Round.has_room(self, load: Int, reader: Str, application: Str) -> Bool {
  claim result == @fits_beside(load, reader, application)

  @readers[reader].accepts(load + @applications[application].pages)
}

// Whether both are listed, and the reader has a conflict with the application.
pub fn Round.bars(self, reader: Str, application: Str) -> Bool {
  @readers.get(reader) is some(person)
    and @applications.get(application) is some(entry)
    and person.has_conflict(entry)
}

// Whether both are listed, and the reader has no conflict with the application.
pub fn Round.allows(self, reader: Str, application: Str) -> Bool {
  @readers.get(reader) is some(person)
    and @applications.get(application) is some(entry)
    and not person.has_conflict(entry)
}
