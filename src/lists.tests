const applications_header = "application,pages,subjects,parties\n"
const readers_header = "reader,subjects,connections\n"

fn parsed(applications: Str, readers: Str) -> Round {
  parse_round(applications_header + applications, readers_header + readers)
}

fn complaint(applications: Str, readers: Str) -> Text {
  _ = parsed(applications, readers) catch e { return e.message }
  "accepted"
}

test "a spreadsheet's export is read, with its extra columns and empty rows" {
  round = parse_round(
    "\u{feff}Pages, Application ,Amount,Subjects,Parties\r\n12, choir ,500,Arts; Youth,\r\n,,,,\r\n",
    "Reader,Email,Subjects,Connections\r\nAda Byrne,ada@example.org,ARTS,\r\n",
  )
  expect round.applications.size == 1
  expect round.applications["choir"]
    == Application { pages: 12, subjects: ["arts", "youth"], parties: [["choir"]] }
  expect round.readers["Ada Byrne"] == Reader { subjects: ["arts"] }
}

test "a connection is found however it's spelled" {
  connection = each(
    "Youth Choir",
    "ST MARKS",
    "St. Mark’s",
    "St\u{a0}Mark\u{200b}s",
    "jose nunez",
    "Jose\u{301} Núñez",
    "Song and Dance",
    "St Marks?",
    "Rotary?; St Marks;",
    "\"Rotary?\nSt Marks\"",
  )
  round =
    parsed("youth-choir,9,,St. Mark's; José Núñez; Song & Dance\npantry,9,,", "Ada,,{connection}")
  expect not round.allows("Ada", "youth-choir")
  expect round.allows("Ada", "pantry")
}

test "a comma among the parties can't hide a conflict" {
  round = parsed("choir,9,,\"Ann Lee, Bob Ray\"\npantry,9,,Ann Lee", "Ada,,Ann Lee")
  expect not round.allows("Ada", each("choir", "pantry"))
}

test "a party whose name has a comma is found in a list that has commas too" {
  round = parsed("choir,9,,\"Acme, Inc., Tom Reyes\"\npantry,9,,Acme Inc.", "Ada,,Acme Inc.")
  expect not round.allows("Ada", each("choir", "pantry"))
}

test "a title before a party's name can't hide a conflict" {
  round = parsed("clinic,9,,Ruth Okafor\nmeals,9,,Dr. Ruth Okafor", "Carmen,,Ruth Okafor")
  expect not round.allows("Carmen", each("clinic", "meals"))
}

test "an ampersand is a word of its own, and a soft hyphen ends none" {
  round = parsed(
    "choir,9,,Ann Lee&Bob Ray\npantry,9,,Ann Lee\u{ad}son",
    each("Ada,,Ann Lee", "Ada,,Lee and Bob"),
  )
  expect not round.allows("Ada", "choir") and round.allows("Ada", "pantry")
}

test "a run of words may be any length" {
  name = List.filled_by(300, number => "word{number}").join(" ")
  expect barred_by(name, "choir,9,,The {name} Trust") == ["choir"]
}

test "a placeholder only matches where a party has it too" {
  placeholder = each("-", "none")
  cell = each(placeholder, "\"Bob Ray, {placeholder}\"")
  expect barred_by(placeholder, "choir,9,,{cell}\npantry,9,,Ann Lee - (chair)") == ["choir"]
}

test "names on lines of their own are apart, even if a Mac broke the line" {
  round = parsed("clinic,9,,Ruth Okafor", "Ada,,\"Ruth Okafor\rRotary Club?\"")
  expect not round.allows("Ada", "clinic")
}

test "a full-width comma can't hide a conflict either" {
  expect complaint("clinic,9,,Ruth Okafor", "Ada,,Ruth Okafor，Rotary Club?")
    .contains("has a comma")
}

test "a connection that matches nothing is refused unless it's marked" {
  expect complaint("choir,9,,St Marks", each("Ada,,St Marcs", "Ada,,\"Rotary, St Marcs\""))
    .contains("matches no application or party")
  expect complaint("choir,9,,St Marks", "Ada,,Rotary?") == "accepted"
}

test "a comma that may hide a conflict is refused for that, and not as a typo" {
  expect complaint("choir,9,,St Marks", "Ada,,\"choir, St Marks\"").contains("has a comma")
  expect complaint("choir,9,,St Marks", "Ada,,\"Rotary, St Marks; choir\"")
    .contains("matches no application or party")
}

test "a comma is refused if a part of the connection is some of a party's words" {
  expect complaint("clinic,9,,Acme Inc.", "Ada,,\"Acme, Inc., Rotary Club?\"")
    .contains("may hide a conflict with clinic")
}

test "a word of an application's own name, or more than a party's name, is taken for a typo" {
  expect complaint("youth-choir,9,,Ruth Okafor", each("Ada,,choir", "Ada,,Dr. Ruth Okafor"))
    .contains("matches no application or party")
}

test "the blank beside a stray comma isn't a name" {
  expect complaint("choir,9,,\"Bob Ray,\"\npantry,9,,Ann Lee", "Ada,,\"Ann Lee,\u{a0},\"")
    == "accepted"
}

test "a bare question mark is only a placeholder when it's the whole cell" {
  applications = "choir,9,,Tom Reyes\nclinic,9,,\"Ruth Okafor,\"\npantry,9,,-"
  expect barred_if_accepted(applications, each("Tom Reyes,?", "Tom Reyes , ?", "Tom Reyes; ?"))
    == ["choir"]
  expect barred_if_accepted(applications, each("?", "-")) == ["pantry"]
  expect complaint(applications, ada_row("Tom Reyes, -?")).contains("a conflict with pantry")
}

test "a missing column of connections isn't taken to mean that there are none" {
  expect parse_round(applications_header, "reader,subjects,conections\n") fails Refusal {
    message: "readers.csv has no column \"connections\"",
  }
}

test "page counts are checked" {
  pages = each("", "0", "-3", "ten", "2.5", "1000001", "99999999999999999999")
  expect complaint("choir,{pages},,", "")
    == "applications.csv, line 2: pages must be a whole number from 1 to 1,000,000"
}

fn limit_in(cell: Str) -> Limit? {
  parse_round(
    applications_header,
    "reader, Limit,subjects,connections\nAda,{cell},,",
  ).readers["Ada"].limit
}

test "a limit is a whole number, and a blank or a missing column means none" {
  expect limit_in("0") == 0 and limit_in(" 40 ") == 40 and limit_in("1000000") == 1_000_000
  expect limit_in(each("", " ", "\u{a0}")) is none
  expect parsed("", "Ada,,").readers["Ada"].limit is none
}

test "any other limit is refused" {
  cell = each("half", "-", "-1", "2.5", "40 pages", "\"1,000\"", "1000001", "99999999999999999999")
  expect limit_in(cell) fails Refusal {
    message: "readers.csv, line 2: limit must be blank, or a whole number from 0 to 1,000,000",
  }
}

test "names are different, and safe for folders" {
  expect complaint("", "Ada,,\nADA,,") == "readers.csv, line 3: ADA is listed twice"
  name = each("", "..", ".git", "a/b", "a\\b", "a\tb")
  expect complaint("", "{name},arts,").ends_with("can't be a folder's name")
}

test "a row with a stray comma is refused" {
  expect complaint("choir,9,,", "Ada,arts,youth,choir").starts_with("readers.csv, line 2: ")
}

test "a connection that's typed in the next cell over isn't dropped" {
  applications = applications_header + "choir,9,,Tom Reyes\nclinic,9,,Ruth Okafor"
  expect parse_round(
    applications,
    "reader,subjects,connections,\nAda,,Tom Reyes,Ruth Okafor",
  ) fails Refusal {
    message: "readers.csv, line 2: \"Ruth Okafor\" is in a column that has no heading. "
      + "Put semicolons between the items in a cell, or give the column a heading",
  }
}

// With so few names, drawn cells often share one. `nobody` is a blank, as after a stray comma.
table Name | listed: Str | declared: Str {
  ann      | "Ann Lee"   | "ann lee"
  jose     | "José"      | "JOSE"
  inc      | "Inc."      | "Inc"
  choir    | "Choir"     | "choir"
  nobody   | ""          | ""
}

type Names = List<Name> where 1 <= it.size <= 3  // They're written with commas between them.
type Parties = List<Names> where it.size <= 2
data Connection { names: Names, is_marked: Bool }
type Connections = List<Connection> where 1 <= it.size <= 3

fn Connection.written(self) -> Text {
  @names.map(name => name.declared).join(", ") + if @is_marked { "?" } else { "" }
}

fn application_row(application: Str, parties: Parties) -> Text {
  cell = parties.map(names => names.map(name => name.listed).join(", ")).join("; ")
  "{application},9,,\"{cell}\"\n"
}

fn ada_row(connections: Str) -> Text { "Ada,,\"{connections}\"" }

// What connections with no comma bar Ada from. Each gets a question mark, so none is refused.
fn barred_by(connections: Str, applications: Str) -> List<Text> {
  marked = connections.split(';').filter(item => not item.is_blank()).map(item => "{item}?")
  round = parsed(applications, ada_row(marked.join(";")))
  round.applications.keys().filter(application => not round.allows("Ada", application))
}

test "commas never hide a conflict that semicolons would show, and otherwise change nothing" (
  choir: Parties,
  pantry: Parties,
  connections: Connections,
) {
  applications = application_row("choir", choir) + application_row("pantry", pantry)
  cell = connections.map(connection => connection.written()).join("; ")
  with_periods = cell.replace(",", ".")  // This reads each connection as one name.
  shown = barred_by(with_periods, applications)
  hidden = barred_by(cell.replace(",", ";"), applications).filter(name => not shown.has(name))

  answer = complaint(applications, ada_row(cell))
  if answer == "accepted" {
    expect hidden.is_empty()
    expect parsed(applications, ada_row(cell)) == parsed(applications, ada_row(with_periods))
  } else if answer.contains("has a comma") {
    expect hidden.any(name => answer.contains("a conflict with {name}."))
  } else {
    without_commas = complaint(applications, ada_row(with_periods))
    expect answer.replace(",", ".") == without_commas.replace(",", ".")
  }
}

table Stray | written: Str {
  nothing   | ""
  comma     | ","
  spaced    | " , "
  doubled   | ",\u{a0},"
}

// Here `nobody` is written as a placeholder.
data Untidy { before: Stray, name: Name, after: Stray }
type UntidyNames = List<Untidy> where it.size <= 2

fn Untidy.written(self, has_strays: Bool) -> Text {
  name = if @name == :nobody { "-" } else { @name.listed }
  if has_strays { @before.written + name + @after.written } else { name }
}

fn barred_if_accepted(applications: Str, connections: Str) -> List<Text>? {
  round = parsed(applications, ada_row(connections)) catch _ { return none }
  round.applications.keys().filter(application => not round.allows("Ada", application))
}

test "stray commas around a name change nothing, in either list" (
  choir: UntidyNames,
  pantry: UntidyNames,
  connections: UntidyNames,
) {
  mark = each("", "?")
  answers = [true, false].map(has_strays => {
    parties = [choir, pantry].map(names => names.map(name => name.written(has_strays)).join("; "))
    barred_if_accepted(
      "choir,9,,\"{parties[0]}\"\npantry,9,,\"{parties[1]}\"",
      connections.map(name => name.written(has_strays) + mark).join("; "),
    )
  })

  expect answers[0] == answers[1]
}

test "both lists keep every subject, whatever separates them" (groups: List<Names>) {
  comma = each(",", " ,\u{a0}")
  cell = groups.map(names => names.map(name => name.listed).join(comma)).join(each(";", "\n"))
  round = parsed("choir,9,\"{cell}\",", "Ada,\"{cell}\",")

  subjects = groups.flat_map(names => names.filter(name => name != :nobody))
  expected = subjects.map(subject => loose_key(subject.listed))
  expect round.applications["choir"].subjects == expected
  expect round.readers["Ada"].subjects == expected
}

// The claims take the parser's word for what's in a cell. This goes by the names that were drawn.
test "each reader is barred from an application that has any name they gave" (
  parties: Parties,
  declared: [Connections; 2],
) {
  separator = each("; ", "\n")
  var rows = ""
  for number, connections in declared {
    rows.add("r{number},,\"{connections.map(one => one.written()).join(separator)}\"\n")
  }

  round = parsed(application_row("pantry", parties), rows) catch _ { return }
  behind_it = parties.flat_map(names => names.filter(name => name != :nobody))
  for number, connections in declared {
    if connections.any(connection => connection.names.any(name => behind_it.has(name))) {
      expect not round.allows("r{number}", "pantry")
    }
  }
}

// Unicode's mandatory line breaks, and then the semicolons and commas of other scripts.
const semicolons: List<Text> = [
  "\n",
  "\r",
  "\r\n",
  "\u{b}",
  "\u{c}",
  "\u{85}",
  "\u{2028}",
  "\u{2029}",
  "；",
  "﹔",
  "؛",
  "\u{37e}",
]

const commas: List<Text> = ["，", "、", "､", "﹐", "﹑", "،"]

test "both lists mean the same, whichever line break, semicolon or comma was typed" (
  parties: Parties,
  connections: Connections,
) {
  (plain, typed) = each(semicolons.map(mark => (";", mark)) + commas.map(mark => (",", mark)))
  applications = application_row("pantry", parties)
  readers = ada_row(connections.map(connection => connection.written()).join("; "))
  retyped = (retype(applications, plain, typed), retype(readers, plain, typed))
  answer = complaint(applications, readers)
  expect (complaint(retyped.0, retyped.1) == "accepted") == (answer == "accepted")
  if answer == "accepted" {
    expect parsed(retyped.0, retyped.1) == parsed(applications, readers)
  }
}

// Changes only the quoted cell, which is the row's last.
fn retype(row: Str, plain: Str, typed: Str) -> Text {
  (start, cell) = row.cut('"')
  "{start}\"{(cell else panic("the row has a quoted cell")).replace(plain, typed)}"
}

// Here each group of names is one party, with commas of its own.
test "a party is found whether a semicolon or a comma parts it from the others" (
  earlier: Parties,
  party: Names,
  later: Parties,
) {
  cell = (earlier + [party] + later)
    .map(names => names.map(name => name.listed).join(", "))
    .join(each("; ", ", "))
  connection = party.map(name => name.declared).join(" ")
  if connection.is_blank() { return }

  expect barred_by(connection, "pantry,9,,\"{cell}\"") == ["pantry"]
}

// Some of these start, end or spell others, and one is the name of an application.
table Word | listed: Str | letters: Str {
  jo       | "Jo"        | "jo"
  ann      | "ANN"       | "ann"
  joann    | "Joann"     | "joann"
  lee      | "Lée"       | "lee"
  leeson   | "Leeson"    | "leeson"
}

table Gap    | written: Str {
  space      | " "
  hard_space | "\u{a0}"
  period     | ". "
  comma      | ","
  hyphen     | "-"
  apostrophe | "’"
  bracket    | " ("
  slash      | "/"
  plus       | "+"
}

type Phrase = List<(Word, Gap)> where 1 <= it.size <= 12
type Phrases = List<Phrase> where it.size <= 3
type Words = List<Word> where 1 <= it.size <= 3

// The letters of every run of neighboring words.
fn runs(phrase: Phrase) -> List<Text> {
  var found = List<Text>()
  for first in 0..phrase.size {
    for end in first + 1..=phrase.size {
      found.push(phrase[first..end].map(((word, _)) => word.letters).join(""))
    }
  }

  found
}

test "a connection matches just an application's whole name, or neighboring words of one party" (
  parties: Phrases,
  declared: Words,
) {
  cell =
    parties.map(phrase => phrase.map(((word, gap)) => word.listed + gap.written).join("")).join(";")
  application = "jo-ann-lee,9,,\"{cell}\""
  connection = declared.map(word => word.letters).join(" ")
  letters = connection.replace(" ", "")
  is_named = letters == "joannlee" or parties.any(phrase => runs(phrase).has(letters))

  expect barred_by(connection, application).has("jo-ann-lee") == is_named
  expect (complaint(application, ada_row(connection)) == "accepted") == is_named
}

data ExtraColumn { has_heading: Bool, cell: Name, position: Position }
type Position = Int where 0 <= it <= 3
type ExtraColumns = List<ExtraColumn> where it.size <= 3

fn with_columns(header: Str, row: Str, extras: [ExtraColumn]) -> Text {
  var headings: List<Text> = header.trim().split(',').map(heading => "{heading}")
  var cells: List<Text> = row.split(',').map(cell => "{cell}")
  for number, extra in extras {
    blank = " ".repeat(number)  // Two headings that are the same spaces are refused as repeats.
    headings.insert(extra.position, if extra.has_heading { "Extra {number}" } else { blank })
    cells.insert(extra.position, "{extra.cell.listed} ")
  }

  "{headings.join(",")}\n{cells.join(",")}\n"
}

test "in either list, text is only ignored if it's under a heading of its own" (
  application_extras: ExtraColumns,
  reader_extras: ExtraColumns,
) {
  applications = with_columns(applications_header, "choir,9,arts,Bob Ray", application_extras)
  readers = with_columns(readers_header, "Ada,arts,Bob Ray", reader_extras)
  if (application_extras + reader_extras).all(extra => extra.has_heading or extra.cell == :nobody) {
    expect parse_round(applications, readers) == parsed("choir,9,arts,Bob Ray", "Ada,arts,Bob Ray")
  } else {
    expect parse_round(applications, readers) fails Refusal { .. }
  }
}
