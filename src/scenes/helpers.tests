// What the scenes share to run a command, check its answer and reach the files of the round in r.
import server/scenarios { CommandResult, main_host, run_command, write_file }

pub const check_heading = "CHECK BY HAND: these may hold a barred application"

pub const resume_hint = "If a move was interrupted, `deal --apply` finishes it"

pub fn output_of(command: Str) -> Text {
  ended = run_command(command)
  expect ended.stderr == ""
  expect ended.exit_code == 0
  ended.stdout
}

pub fn refused(message: Str) -> CommandResult {
  CommandResult { exit_code: 1, stderr: "dealer: {message}\n" }
}

// Each command ends this way, and changes no file.
pub fn expect_every_command(ending: CommandResult) {
  files = main_host().edit_disk(fake => copy fake.files)
  for command in [
    "deal",
    "deal --readers 3 --apply",
    "withdraw Ada --apply",
    "rebalance --apply",
    "move choir Ada Di --apply",
    "finish Ada choir",
    "reopen Ada choir",
    "rejoin Ada",
    "status",
  ] {
    expect run_command("r {command}") == ending
    expect main_host().edit_disk(fake => fake.files == files)
  }
}

// It's refused with or without --apply, and changes no file.
pub fn expect_no_move(names: Str, message: Str) {
  files = main_host().edit_disk(fake => copy fake.files)
  expect run_command("r move {names}") == refused(message)
  expect run_command("r move {names} --apply") == refused(message)
  expect main_host().edit_disk(fake => fake.files == files)
}

pub fn write_readers(reader_rows: [Str]) {
  write_file("r/readers.csv", "reader,subjects,connections\n" + reader_rows.join("\n"))
}

// Each row ends in a cell for its reader's limit.
pub fn write_readers_and_limits(reader_rows: [Str]) {
  write_file("r/readers.csv", "reader,subjects,connections,limit\n" + reader_rows.join("\n"))
}

pub fn packet_files() -> List<Text> {
  paths = main_host().edit_disk(fake => fake.files.keys())
  var found = List<Text>()
  for path in paths { found.push(path.strip_prefix("r/packets/") else continue) }
  found.sorted()
}
