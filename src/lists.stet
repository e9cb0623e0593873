// Reads the two lists that the staff keep, applications.csv and readers.csv.
import csv
import unicode
import ./connections { comma_parts, declared, may_name, objection, parse_party }
import ./names { first_repeat, loose_key }
import ./refusal { Refusal }
import ./round { Application, Limit, Pages, Reader, Round, applications_file, readers_file }

// `place` is the file and the line, for messages. `cells` are by column.
data Row { place: Text, name: Text, cells: Map<Text, Text> }

pub fn parse_round(applications_text: Str, readers_text: Str) -> Round {
  // Every row's reader is in the round, and is barred from every application that the row may name.
  claim if succeeds {
    every row in reader_rows(readers_text) {
      result.readers.has(row.name) and every connection in row.connections() {
        every name, application in result.applications {
          if may_name(connection, application) { not result.allows(row.name, name) }
        }
      }
    }
  }

  // Every row's application is in the round, and can be named by its own name or by any party's.
  claim if succeeds {
    every row in application_rows(applications_text) {
      result.applications.get(row.name) is some(application) and has_every_party(row, application)
    }
  }

  applications = parse_applications(application_rows(applications_text))
  Round { applications, readers: parse_readers(reader_rows(readers_text), applications) }
}

fn application_rows(text: Str) -> List<Row> {
  parse_rows(applications_file, text, "application", ["pages", "subjects", "parties"])
}

spec fn has_every_party(row: Row, application: Application) -> Bool {
  application.parties.has([loose_key(row.name)])
    and every party in row.items("parties") { application.parties.has(parse_party(party)) }
}

fn parse_applications(rows: [Row]) -> Map<Text, Application> {
  proved require rows.all_distinct(row => row.name)
  claim if succeeds {
    every row in rows {
      result.get(row.name) is some(application) and has_every_party(row, application)
    }
  }

  var applications = Map<Text, Application>()
  for at, row in rows {
    invariant every done in rows[..at] {
      applications.get(done.name) is some(application) and has_every_party(done, application)
    }

    pages = parse_pages(row.cells["pages"])
      else fail row.refusal("pages must be a whole number from 1 to 1,000,000")
    applications[row.name] = Application {
      pages,
      subjects: row.subjects(),
      parties: row.items("parties").map(party => parse_party(party)) + [[loose_key(row.name)]],
    }
  }

  applications
}

fn parse_pages(cell: Str) -> Pages? { Pages.of(try cell.to_int()) }

fn reader_rows(text: Str) -> List<Row> {
  parse_rows(readers_file, text, "reader", ["subjects", "connections"], ["limit"])
}

// Whichever way a comma was meant, the reader is barred from every application that the row names.
spec fn bars_all_named(row: Row, applications: Map<Text, Application>, reader: Reader) -> Bool {
  every connection in row.connections() {
    every _, application in applications {
      if may_name(connection, application) { reader.has_conflict(application) }
    }
  }
}

fn parse_readers(rows: [Row], applications: Map<Text, Application>) -> Map<Text, Reader> {
  proved require rows.all_distinct(row => row.name)
  claim if succeeds {
    every row in rows {
      result.get(row.name) is some(reader) and bars_all_named(row, applications, reader)
    }
  }

  var readers = Map<Text, Reader>()
  for at, row in rows {
    invariant every done in rows[..at] {
      readers.get(done.name) is some(reader) and bars_all_named(done, applications, reader)
    }

    readers[row.name] = parse_reader(row, applications)
  }

  readers
}

fn parse_reader(row: Row, applications: Map<Text, Application>) -> Reader {
  claim if succeeds { bars_all_named(row, applications, result) }

  connections = row.connections()
  reader = Reader {
    subjects: row.subjects(),
    connections: connections.map(connection => loose_key(connection)),
    limit: row.limit(),
  }

  for connection in connections {
    if objection(connection, reader, applications) is some(problem) { fail row.refusal(problem) }
  }

  reader
}

fn Row.refusal(self, problem: Str) -> Refusal { Refusal("{@place}: {problem}") }

// Any kind of line break is as good as a semicolon, and other scripts' marks as good as ours.
fn plain_separator(c: Char) -> Char {
  match c {
    '\n'..='\r' | '\u{85}' | '\u{2028}' | '\u{2029}' => ';'
    '；' | '﹔' | '؛' | '\u{37e}' => ';'
    '，' | '、' | '､' | '﹐' | '﹑' | '،' => ','
    else => c
  }
}

// A cell's items are separated by semicolons, or are on lines of their own.
fn Row.items(self, column: Str) -> List<Text> {
  var cell = ""
  for c in @cells[column].chars { cell.push_char(plain_separator(c)) }

  var items = List<Text>()
  for part in cell.split(';') {
    item = unicode.trim(part)
    if not item.is_empty() { items.push(item) }
  }

  items
}

fn Row.subjects(self) -> List<Text> {
  @items("subjects").flat_map(item => comma_parts(item)).map(subject => loose_key(subject))
}

fn Row.connections(self) -> List<Text> { declared(@items("connections")) }

fn Row.limit(self) -> Limit? {
  cell = @cells["limit"]
  if cell.is_empty() { return none }

  parse_limit(cell) else fail @refusal("limit must be blank, or a whole number from 0 to 1,000,000")
}

fn parse_limit(cell: Str) -> Limit? { Limit.of(try cell.to_int()) }

fn is_folder_name(name: Str) -> Bool {
  not name.is_empty()
    and not name.starts_with(".")
    and not name.char_list().any(c => c is '/' | '\\' or c.is_unsafe_to_print())
}

// Returns rows whose names are all different, and can be used for folders.
fn parse_rows(
  file: Str,
  text: Str,
  name_column: Str,
  other_columns: [Str],
  optional_columns: [Str] = [],
) -> List<Row> {
  claim if succeeds { result.all_distinct(row => row.name) }

  rows = split_rows(
    file, text, name_column, other_columns, optional_columns,
  ) catch csv.ParseError(e) {
    fail Refusal("{file}, line {e.line}: {e.kind.message()}")
  }

  repeat = first_repeat(rows.map(row => row.name))
  for at, row in rows {
    invariant if repeat is some(ahead) { ahead >= at }

    if not is_folder_name(row.name) { fail row.refusal("\"{row.name}\" can't be a folder's name") }
    if repeat == at { fail row.refusal("{row.name} is listed twice") }
  }

  rows
}

// An optional column that's missing is read as blank.
fn split_rows(
  file: Str,
  text: Str,
  name_column: Str,
  other_columns: [Str],
  optional_columns: [Str],
) -> List<Row> {
  var reader = csv.named_reader(text, ',')
  reader.rename_columns(heading => unicode.name_key(heading))
  name_at = find_column(file, reader.names, name_column)
  positions = other_columns.map(column => find_column(file, reader.names, column))

  var rows = List<Row>()
  while reader.next() {
    if reader.row.all(cell => cell.is_blank()) { continue }

    // A spreadsheet pads the header to fit a name that strays into the next cell.
    place = "{file}, line {reader.line}"
    for at, cell in reader.row {
      if reader.names[at].is_empty() and not unicode.trim(cell).is_empty() {
        fail Refusal(
          "{place}: \"{cell}\" is in a column that has no heading. "
            + "Put semicolons between the items in a cell, or give the column a heading"
        )
      }
    }

    var cells = Map<Text, Text>()
    for index, column in other_columns {
      cells[column] = unicode.trim(reader.row[positions[index]])
    }

    for column in optional_columns {
      cells[column] = if reader.names.find(column) is some(at) {
        unicode.trim(reader.row[at])
      } else {
        ""
      }
    }

    rows.push(Row { place, name: unicode.trim(reader.row[name_at]), cells })
  }

  rows
}

fn find_column(file: Str, headings: [Text], column: Str) -> Size {
  headings.find(column) else fail Refusal("{file} has no column \"{column}\"")
}
