// Draws what readers do to the files in their packets, between the staff's commands, and judges
// each command by the files before and after it.
import file_details
import system { FakeDisk }
import ./commands
import ./deal { Review }
import ./requests { Request }

with Fs, Disk, FileInfo, FileControl = FakeDisk.new()

type Person = ada | ben | cy
type Grant = choir | garden | pantry
type FewReaders = Int where 1 <= it <= 3

table Document | path: Str {
  proposal     | "proposal.txt"
  letter       | "letters/mayor.txt"
  budget       | "budget.txt"
}

// What a reader may call a file in an application's folder.
table Name | path: Str {
  notes    | "notes.txt"
  draft    | "drafts/first.txt"
  hidden   | "letters/.DS_Store"
  proposal | "proposal.txt"
  letter   | "letters/mayor.txt"
  budget   | "budget.txt"
  second   | "letters/mayor (new).txt"
  letters  | "letters"                 // a file in place of a folder
  page     | "proposal.txt/page1.txt"  // a folder in place of a file
}

// Where in their packet a reader may put a copy of a document.
type Spot = loose | in_renamed_folder | in_subfolder | in_folder_of(Grant, Name)

fn Spot.path(self, grant: Grant, document: Document) -> Text {
  match self {
    :loose => "to read.txt"
    :in_renamed_folder => "{grant.name} done/{document.path}"
    :in_subfolder => "done/{grant.name}/{document.path}"
    :in_folder_of(other, name) => "{other.name}/{name.path}"
  }
}

// Where an application's folder may end up in a packet, under its own name.
table Nook     | path: Str {
  in_choir     | "choir"
  in_garden    | "garden"
  in_letters   | "pantry/letters"
  in_subfolder | "done"
  in_a_third   | "done/garden"
  in_a_packet  | "ben"
  in_hidden    | ".trash"
}

type Step =
  | write(Person, Grant, Name)
  | delete(Person, Grant, Name)
  | rename(Person, Grant, Name, Name)
  | keep_copy(Person, Grant, Document, Spot)
  | mark_and_move(Person, Grant, Person, Nook)
  | delete_folder(Person, Grant)
  | replace_folder(Person, Grant)
  | write_outside(Person)
  | rename_folder(Person, Grant)
  | rename_packet(Person)
  | revise(Grant, Document)
  | share(letter: Bool, budget: Bool)
  | declare(Person, Grant)
  | rejoin(Person)
  | withdraw(Person)
  | deal(FewReaders)
  | rebalance
  | move(Grant, Person, Person)

type Steps = List<Step> where it.size <= 16

// The text of every file, by its path in the round's folder.
type Snapshot = Map<Text, Text>

fn snapshot() -> Snapshot {
  var files: Snapshot = Map()
  for path, contents in copy Fs.files { files[path.trim_prefix("r/")] = contents.utf8_lossy() }
  files
}

// The files that have the name of a folder above this path, or are inside a folder of its name.
fn obstacles(files: Snapshot, path: Str) -> List<Text> {
  files.keys().filter(other => path.starts_with("{other}/") or other.starts_with("{path}/"))
}

// Replaces whatever is in the way.
fn put(path: Str, text: Str) {
  top = io.Folder.open_or_create("r")
  for obstacle in obstacles(snapshot(), path) { top.remove(obstacle) }
  top.remove_tree(path)
  if path.has('/') { make_parent(top, path) }
  top.save(path, text)
}

fn erase(path: Str) {
  io.Folder.open_to_edit("r").remove_tree(path) catch io.Error { reason: :not_folder, .. } {}
}

fn move_folder(from: Str, to: Str) {
  files = files_under(snapshot(), "{from}/")
  erase(from)
  for path, text in files { put("{to}/{path}", text) }
}

fn add_to_name(folder: Str, ending: Str) { move_folder(folder, "{folder}{ending}") }

fn saved_deal() -> Deal { json.decode_saved<Ledger>(io.read("r/deal.json")).deal }

// A document's text starts with its own path, so any other text under that name is a reader's.
fn is_writing(grant: Grant, name: Str, text: Str) -> Bool {
  not text.starts_with("{grant.name}/{name}, edition ")
}

fn files_under(files: Snapshot, prefix: Str) -> Snapshot {
  var found: Snapshot = Map()
  for path, text in files { found[path.strip_prefix(prefix) else continue] = text }
  found
}

fn folder_of(files: Snapshot, person: Person, grant: Grant) -> Snapshot {
  files_under(files, "packets/{person.name}/{grant.name}/")
}

// The document that a run put under this name, or else the name itself.
fn Office.document_at(self, person: Person, grant: Grant, name: Str) -> Text {
  text = folder_of(@originals, person, grant).get(name) else return name
  text.trim_prefix("{grant.name}/").cut(',').0
}

fn Office.writing_in(self, files: Snapshot, person: Person, grant: Grant) -> Snapshot {
  folder_of(files, person, grant)
    .filter((name, text) => is_writing(grant, @document_at(person, grant, name), text))
}

fn Office.has_notes(self, files: Snapshot, person: Person, grant: Grant) -> Bool {
  @writing_in(files, person, grant).any((name, _) => name != Name.hidden.path)
}

fn has_row(report: Str, title: Str, row: Str) -> Bool {
  rest = report.cut_text(title).1 else return false
  rest.cut_text("\n\n").0.lines().any(line => line.words().list().join(" ") == row)
}

// Returns what comes before the paths to check by hand, and those paths.
fn plan_and_warning(report: Str) -> (Text, List<Text>) {
  (plan, some(paths)) =
    report.cut_text("CHECK BY HAND: these may hold a barred application\n") else return (report, [])
  (plan, paths.trim().lines().map(line => "{line.trim()}"))
}

data Office {
  shared: List<Document> = [],
  conflicts: List<(Person, Grant)> = [],
  originals: Snapshot = Map(),  // each copy in the packets, as it was when a run last saw it clean
  given: Set<(Person, Text)> = Set(),  // the text of each file that a run has put in their packet
  steps_taken: Int = 0,  // This makes each text different.
}

// One command, with the files and the deal before and after it.
data Run {
  request: Request,
  before: Snapshot,
  after: Snapshot,
  was: Deal,
  now: Deal,
  printed: Text,
  status: Text,
}

// Cy has just rejoined with nothing, so a rebalance has reviews to move.
fn Office.new() -> Office {
  var office = Office {}
  put(
    "applications.csv",
    "application,pages,subjects,parties\nchoir,10,,\ngarden,10,,\npantry,10,,",
  )
  office.list_readers()
  office.play(:share(letter: true, budget: false))
  for grant in Grant.all {
    for document in Document.all { office.play(:revise(grant, document)) }
  }

  _ = commands.redeal("r", :deal(2, 10), true)
  office.note_copies(Map(), snapshot())
  office.play(:withdraw(:cy))
  office.play(:rejoin(:cy))
  office
}

fn Office.list_readers(self) {
  rows = Person.all.map(person => {
    barred = Grant.all.filter(grant => @conflicts.has((person, grant)))
    "{person.name},,{barred.map(grant => grant.name).join(";")}\n"
  })

  put("readers.csv", "reader,subjects,connections\n" + rows.join(""))
}

fn Office.play(edit self, step: Step) {
  @steps_taken += 1
  note = "note {@steps_taken}"
  match step {
    :write(person, grant, name) => put("packets/{person.name}/{grant.name}/{name.path}", note)
    :delete(person, grant, name) => erase("packets/{person.name}/{grant.name}/{name.path}")
    :rename(person, grant, from, to) => {
      files = folder_of(snapshot(), person, grant)
      text = files.get(from.path) else return
      erase("packets/{person.name}/{grant.name}/{from.path}")
      put("packets/{person.name}/{grant.name}/{to.path}", text)
    }
    :keep_copy(person, grant, document, spot) => {
      text = folder_of(snapshot(), person, grant).get(document.path) else return
      put("packets/{person.name}/{spot.path(grant, document)}", text)
    }
    :mark_and_move(from, grant, to, nook) => {
      folder = "packets/{from.name}/{grant.name}"
      put("{folder}/proposal.txt", note)
      move_folder(folder, "packets/{to.name}/{nook.path}/{grant.name}")
    }
    :delete_folder(person, grant) => erase("packets/{person.name}/{grant.name}")
    :replace_folder(person, grant) => put("packets/{person.name}/{grant.name}", note)
    :write_outside(person) => put("packets/{person.name}/thoughts/ranking.txt", note)
    :rename_folder(person, grant) => add_to_name("packets/{person.name}/{grant.name}", " done")
    :rename_packet(person) => add_to_name("packets/{person.name}", " (sent)")
    :revise(grant, document) => {
      path = "{grant.name}/{document.path}"
      put("applications/{path}", "{path}, edition {@steps_taken}")
    }
    :share(letter, budget) => {
      @shared = [:proposal]
      if letter { @shared.push(:letter) }
      if budget { @shared.push(:budget) }
      put("share.txt", @shared.map(document => document.path).join("\n"))
    }
    :declare(person, grant) => {
      @conflicts.push((person, grant))
      @list_readers()
    }
    :rejoin(person) => _ = commands.change_record("r", :rejoin(person.name))
    :withdraw(person) => @apply(:withdraw([person.name], 10))
    :deal(required) => @apply(:deal(required, 10))
    :rebalance => @apply(:rebalance)
    :move(grant, from, to) => @apply(:move(grant.name, from.name, to.name))
  }
}

fn Office.apply(edit self, request: Request) {
  before = snapshot()
  was = saved_deal()
  _ = @checked_status()
  preview = commands.redeal("r", request, false) catch Refusal(refusal) {
    expect request is :move(_, _, _)
    expect commands.redeal("r", request, true) fails Refusal { message: refusal.message }
    expect snapshot() == before
    return
  }

  expect snapshot() == before

  applied = commands.redeal("r", request, true)
  printed = applied.text
  (plan, warning) = plan_and_warning(preview.text.cut_text("This is a preview").0)
  expect printed.starts_with(plan) and plan_and_warning(printed.cut_text("Applied.").0).1 == warning
  if not warning.is_empty() { expect preview.needs_attention and applied.needs_attention }

  @note_copies(before, snapshot())
  status = @checked_status()
  run = Run { request, before, after: snapshot(), was, now: saved_deal(), printed, status }
  expect status.contains("OUT OF DATE") == printed.contains("NOT COPIED")
  for person in Person.all { @check_off_limits(run, person) }
  @check_other_files(run)
  expect warning == outermost(@hiding_places(run) + @barred_folders(run.after))
  expect plan_and_warning(status).1 == outermost(@barred_folders(run.after))
  for person in Person.all {
    for grant in Grant.all {
      @check_seat(run, person, grant)
      @check_writing(run, person, grant)
      @check_documents(run, person, grant)
    }
  }

  @originals.retain((path, _) => run.after.has(path))
}

fn Office.note_copies(edit self, before: Snapshot, after: Snapshot) {
  for person in Person.all {
    for path, text in after {
      if path.starts_with("packets/{person.name}/") and before.get(path) != text {
        @given.add((person, text))
        @originals[path] = text
      }
    }

    // A reader may also have put back a clean copy.
    for grant in Grant.all {
      writing = @writing_in(after, person, grant)
      for name, text in folder_of(after, person, grant) {
        if not writing.has(name) {
          @originals["packets/{person.name}/{grant.name}/{name}"] = text
        }
      }
    }
  }
}

// Returns what `status` prints. It may only pass if everyone has been given the latest papers, and
// nobody has anything in a folder that's named for a barred application.
fn Office.checked_status(self) -> Text {
  status = commands.status("r")
  if status.needs_attention { return status.text }

  files = snapshot()
  expect @barred_folders(files).is_empty()

  deal = saved_deal()
  for person in Person.all {
    for grant in deal.packet(person.name) {
      for document in @shared {
        expect @given.has((person, files["applications/{grant}/{document.path}"]))
      }
    }
  }

  status.text
}

// Whether this is the text of a document that's withheld, or that the reader has a conflict with.
fn Office.is_off_limits(self, person: Person, text: Str) -> Bool {
  Grant.all.any(grant => Document.all.any(document => {
    not is_writing(grant, document.path, text)
      and (@conflicts.has((person, grant)) or not @shared.has(document))
  }))
}

// Under any name, anywhere in the packet, such a document goes to set-aside/.
fn Office.check_off_limits(self, run: Run, person: Person) {
  packet = "packets/{person.name}/"
  expect not files_under(run.after, packet).any((_, text) => @is_off_limits(person, text))

  aside = files_under(run.after, "set-aside/{person.name}/").values()
  for _, text in files_under(run.before, packet) {
    if @is_off_limits(person, text) { expect aside.has(text) }
  }
}

// Once someone has lost a review to a conflict, that's all that is left in their packet outside
// the folders that they hold, and every packet that has been renamed. Hidden names don't count.
fn Office.hiding_places(self, run: Run) -> List<Text> {
  top = io.Folder.open_to_read("r")
  var places = Set<Text>()
  for (person, grant) in @conflicts {
    if not run.was.holds(person.name, grant.name) { continue }

    for packet in top.list_names("packets") {
      if Person.from_name(packet) is none { places.add("packets/{packet}") }
      if packet != person.name { continue }

      for entry in top.list("packets/{packet}") {
        is_held = entry.stat.kind is :folder and run.now.holds(packet, entry.name)
        if not is_held { places.add("packets/{packet}/{entry.name}") }
      }
    }
  }

  places.keys().filter(path => not path.contains("/."))
}

// Each folder, at any depth of a packet, that has a barred application's name and a visible file.
fn Office.barred_folders(self, files: Snapshot) -> List<Text> {
  var found = List<Text>()
  for (person, grant) in @conflicts {
    for path, _ in files {
      (above, some(_)) = path.cut_text("/{grant.name}/") else continue
      if path.starts_with("packets/{person.name}/") and not path.contains("/.") {
        found.push("{above}/{grant.name}")
      }
    }
  }

  found
}

fn outermost(paths: [Text]) -> List<Text> {
  Set.of(paths.filter(path => not paths.any(other => path.starts_with("{other}/")))).keys().sorted()
}

// That's the applications, the lists, what was set aside earlier, and the rest of each packet.
fn Office.check_other_files(self, run: Run) {
  for path, text in run.before {
    may_change = path == "deal.json" or Person.all.any(person => {
      inside = path.strip_prefix("packets/{person.name}/") else return false
      Grant.all.any(grant => inside.starts_with("{grant.name}/")) or @is_off_limits(person, text)
    })

    if not may_change { expect run.after.get(path) == text }
  }
}

fn Office.check_seat(self, run: Run, person: Person, grant: Grant) {
  holds = run.now.holds(person.name, grant.name)
  may_lose = run.now.required < run.was.required
    or (run.request is :rebalance and not @has_notes(run.before, person, grant))
    or run.request is :move(_, _, _)
  if run.request is :move(moved, from, to) {
    is_named = moved == grant.name and (person.name == from or person.name == to)
    expect holds
      == if is_named { person.name == to } else { run.was.holds(person.name, grant.name) }
  }

  if @conflicts.has((person, grant)) or run.now.withdrawn.has(person.name) {
    expect not holds
  } else if run.was.holds(person.name, grant.name) and not may_lose {
    expect holds
  }

  expect has_row(run.status, "Reviews", "{person.name} {grant.name} 10 pages has notes")
    == @has_notes(run.after, person, grant)
}

// Writing stays where it is. It's only set aside with its review, or with a document that's
// withheld.
fn Office.check_writing(self, run: Run, person: Person, grant: Grant) {
  kept = folder_of(run.after, person, grant)
  aside = files_under(run.after, "set-aside/{person.name}/{grant.name}/")
  for name, text in @writing_in(run.before, person, grant) {
    if kept.get(name) == text { continue }
    if @is_off_limits(person, text) { continue }

    original = @document_at(person, grant, name)
    is_withheld =
      Document.all.any(document => document.path == original and not @shared.has(document))
    expect is_withheld or not run.now.holds(person.name, grant.name)
    expect aside.any((path, moved) => path.cut('/').1 == name and moved == text)
  }
}

// Apart from its reader's writing, a folder has the latest edition of just the shared documents.
fn Office.check_documents(self, run: Run, person: Person, grant: Grant) {
  files = folder_of(run.after, person, grant)
  if not run.now.holds(person.name, grant.name) {
    expect files.is_empty()
    return
  }

  latest = files_under(run.before, "applications/{grant.name}/")
    .filter((name, _) => @shared.any(document => document.path == name))
  writing = @writing_in(run.before, person, grant)
  staying = folder_of(run.before, person, grant).filter((name, text) => {
    if writing.has(name) { return files.has(name) and not @is_off_limits(person, text) }
    latest.get(@document_at(person, grant, name)) == text
  })

  originals = folder_of(@originals, person, grant)
  var expected = copy staying
  for document, text in latest {
    path = "{grant.name}/{document}"
    target = "packets/{person.name}/{path}"
    is_blocked = Fs.is_folder("r/{target}") or not obstacles(run.after, target).is_empty()
    expect has_row(run.printed, "NOT COPIED", "{person.name} {path}") == is_blocked
    if is_blocked { continue }

    if not staying.has(document) {
      expected[document] = text
    } else if not staying.any((name, _) => originals.get(name) == text) {
      name = @second_name(run, person, grant, document, staying)
      expect has_row(run.printed, "New versions", "{person.name} {grant.name}/{name}")
      expected[name] = text
    }
  }

  expect files == expected
}

// That of the second copy that it replaces, or else the first that's free.
fn Office.second_name(
  self,
  run: Run,
  person: Person,
  grant: Grant,
  document: Str,
  staying: Snapshot,
) -> Text {
  found = folder_of(run.before, person, grant)
  names = ["new", "new 2", "new 3"].map(label => document.replace(".txt", " ({label}).txt"))
  replaced = names.last_where(name => {
    found.has(name) and not staying.has(name) and @document_at(person, grant, name) == document
  })

  replaced else names.first_where(name => not found.has(name)) else panic("no step takes them all")
}

fn play_out(steps: [Step]) {
  var office = Office()
  for step in steps { office.play(step) }
  office.play(:rebalance)
}

test "whatever readers do to their files, their writing is kept and the packets match the deal" (
  steps: Steps,
) {
  play_out(steps)
}

// What may happen to one document in one reader's folder.
type Turn = write(Name) | delete(Name) | mark_all | revise | share(Bool) | apply
type Turns = List<Turn> where it.size <= 12

test "whatever a reader writes and whenever a document changes, they get the latest version" (
  turns: Turns,
) {
  var office = Office()
  for turn in turns + [:apply] {
    steps: List<Step> = match turn {
      :write(name) => [:write(:ada, :choir, name)]
      :delete(name) => [:delete(:ada, :choir, name)]
      :mark_all => Name.all
        .filter(name => Fs.files.has("r/packets/ada/choir/{name.path}"))
        .map(name => Step.write(:ada, :choir, name))
      :revise => [:revise(:choir, :letter), :deal(2)]
      :share(letter) => [:share(letter, false), :deal(2)]
      :apply => [:deal(2)]
    }

    for step in steps { office.play(step) }
  }
}

// Drawn steps seldom come in this order.
test "wherever a reader keeps a copy, it leaves just when they may no longer see it" (spot: Spot) {
  change: Step = each(
    :declare(:ada, :choir),
    :share(letter: false, budget: false),
    :withdraw(:ada),
    :revise(:choir, :letter),
  )
  play_out([:keep_copy(:ada, :choir, :letter, spot), change])
}

test "whatever came before a late conflict, the staff are told of all that can't be vouched for" (
  first: Step,
  second: Step,
) {
  habit: Step = each(
    :rename_folder(:ada, :choir),
    :rename_packet(:ada),
    :replace_folder(:ada, :choir),
    :keep_copy(:ada, :choir, :proposal, :loose),
  )
  play_out([first, habit, second, :declare(:ada, :choir)])
}

// Drawn steps seldom bar the very folder that was moved, so this tries every way.
test "wherever a marked folder goes, and whenever it's barred there, the staff are told" {
  keeper: Person = each(:ada, :cy)
  hide = Step.mark_and_move(:ada, :choir, keeper, each(Nook.all))
  declare = Step.declare(keeper, :choir)
  steps: List<Step> =
    each([hide, declare], [hide, :withdraw(:ada), declare], [declare, :deal(2), hide])
  play_out(steps)
}

test "whatever came before a move, its reader's writing is kept and the packets match the deal" (
  first: Step,
  second: Step,
) {
  play_out([first, :move(:choir, :ada, :cy), second, :move(:choir, :cy, :ada)])
}

test "a note that's named for an application doesn't stop a run that deals it to that reader" {
  play_out([:replace_folder(:cy, :choir)])
}

test "an empty folder that has a document's name is reported too" {
  play_out([:write(:ben, :garden, :page), :delete(:ben, :garden, :page), :deal(2)])
}

test "a document that changes during a run isn't copied, as it would pass for a reader's notes" {
  _ = Office()
  top = io.Folder.open_to_edit("r")
  library = read_library(top, read_round(top))
  put("applications/choir/proposal.txt", "Hymns")
  review = Review { reader: "cy", application: "choir" }
  delivery = Delivery { review, document: "proposal.txt", name: "proposal.txt" }

  expect copy_in(top, delivery, library) fails io.Error { reason: :changed, .. }
  expect folder_of(snapshot(), :cy, :choir).is_empty()
}

test "what a reader keeps private outside the applications' folders doesn't stop a run" {
  var office = Office()
  office.play(:write_outside(:ada))
  office.play(:declare(:ada, :choir))
  file_details.chmod(each("r/packets/ada/thoughts/ranking.txt", "r/packets/ada/thoughts"), 0)
  _ = commands.redeal("r", :deal(none, 10), true)
  expect folder_of(snapshot(), :ada, :choir).is_empty()
}

test "a barred application's folder is listed even if what's in it can't be read" {
  var office = Office()
  office.play(:declare(:cy, :choir))
  put("packets/cy/done/choir/drafts/first.txt", "Fund it")
  file_details.chmod(
    each(
      "r/packets/cy/done/choir",
      "r/packets/cy/done/choir/drafts",
      "r/packets/cy/done/choir/drafts/first.txt",
    ),
    0,
  )
  status = commands.status("r")
  expect status.needs_attention and plan_and_warning(status.text).1 == ["packets/cy/done/choir"]
}

// With so few texts, drawn documents often share one.
table Wording | text: Str {
  blank       | ""
  terms       | "We agree to the terms"
  support     | "I approve"
}

type Rewrites = List<(Grant, Document, Wording)> where 2 <= it.size <= 7

// The line that a plan should have for this text, if any.
fn Office.misfiled_line(self, text: Str) -> Text? {
  files = files_under(snapshot(), "applications/")
  var paths = List<Text>(), grants = Set<Grant>()
  for grant in Grant.all {
    for document in @shared {
      path = "{grant.name}/{document.path}"
      if files[path] != text { continue }

      paths.push(path)
      grants.add(grant)
    }
  }

  if grants.size == 2 { "  " + paths.sorted().join(", ") } else { none }
}

test "every plan names the shared documents that just two applications have in common" (
  rewrites: Rewrites,
) {
  office = Office()
  for (grant, document, wording) in rewrites {
    put("applications/{grant.name}/{document.path}", wording.text)
  }

  expected = [Wording.terms, :support].filter_map(wording => office.misfiled_line(wording.text))
  requests: List<Request> = [
    :deal(none, 10),
    :withdraw(["ada"], 10),
    :rebalance,
    :move("choir", "ada", "cy"),
  ]
  for request in requests {
    plan = commands.redeal("r", request, false)
    section = plan.text.cut_text("check that neither is misfiled\n").1 else ""
    expect section.cut_text("\n\n").0 == expected.sorted().join("\n")
    expect not plan.needs_attention
  }
}
