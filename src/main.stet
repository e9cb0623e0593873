// dealer ROUND COMMAND
import cli
import io
import system
import ./balance { Slack }
import ./commands { Outcome }
import ./deal { Required, TooManyFinished }
import ./disk
import ./refusal { Refusal }

const exit_failed: u8 = 1
const exit_needs_attention: u8 = 3
const default_slack = 10

// Nothing is deleted, and nothing but the ledger is ever replaced.
claim never uses files except [
  files.read,
  io.Folder.open_to_edit,
  io.Folder.lock,
  io.Folder.make_folders,
  io.Folder.save_new,
  io.Folder.rename_new,
  io.Folder.sync_tree,
  disk.save_ledger,
]

// Every change is made by `save_ledger` or `carry_out`.
claim never uses files except [
  files.read,
  io.Folder.open_to_edit,
  io.Folder.lock,
  disk.save_ledger,
  disk.carry_out,
]

// A file can only enter a packet through `copy_in`, since whatever is moved goes to set-aside/.
claim never uses io.Folder.save_new except [disk.copy_in]
claim before io.Folder.rename_new(to: target) { target.starts_with("set-aside/") }

// The claims of these two commands cover all that the program copies and saves.
claim never uses disk.copy_in except [commands.redeal]
claim never uses disk.save_ledger except [commands.redeal, commands.change_record]

// Deals grant applications into reviewers' packets.
data Options {
  round: cli.File,  // the folder that holds the lists and the applications
  command: Command,
}

type Command =
  | deal(DealOptions)  // find readers for each application that needs them
  | withdraw(readers: Names, WithdrawOptions)  // pass readers' unfinished reviews to others
  | rejoin(reader: Text)  // let a reader who withdrew be dealt applications again
  | rebalance(ApplyOptions)  // even out the loads, moving only reviews that aren't started
  // pass one review to another reader
  | move(application: Text, from: Text, to: Text, ApplyOptions)
  | finish(reader: Text, applications: Names)  // record that a reader has finished these reviews
  | reopen(reader: Text, applications: Names)  // undo `finish`
  | status  // list each packet, and anything that needs attention

type Names = List<Text> where it.size > 0

data DealOptions {
  readers: Required?,            // readers for each application: 3, or the number last applied
  slack: Slack = default_slack,  // how far above the average a packet may go, to spare others
  apply: Bool,                   // change the packets. Without this, it only previews
}

data WithdrawOptions {
  slack: Slack = default_slack,  // how far above the average a packet may go, to spare others
  apply: Bool,                   // change the packets. Without this, it only previews
}

data ApplyOptions {
  apply: Bool,  // change the packets. Without this, it only previews
}

Options is cli.Cli { round as "ROUND", command as "COMMAND" }
DealOptions is cli.Cli { readers as "--readers N", slack as "--slack PERCENT" }
WithdrawOptions is cli.Cli { slack as "--slack PERCENT" }

spec fn only_looks(command: Command) -> Bool {
  match command {
    :deal(options) => not options.apply
    :withdraw(_, options) => not options.apply
    :rebalance(options) | :move(_, _, _, options) => not options.apply
    :status => true
    :rejoin(_) | :finish(_, _) | :reopen(_, _) => false
  }
}

fn run(path: Path, command: Command) -> Outcome {
  claim if only_looks(command) {
    disk.save_ledger never called and disk.carry_out never called
  }

  // A plan is judged by its request, so that has to be what the command line asked for.
  claim before commands.redeal(_, request, _) {
    match request {
      :deal(required, _) => command is :deal(options) and required == options.readers
      :withdraw(named, _) => command is :withdraw(readers, _) and named == readers
      :rebalance => command is :rebalance(_)
      :move(named, giver, taker) => command is :move(application, from, to, _)
        and named == application
        and giver == from
        and taker == to
    }
  }

  match command {
    :deal(options) => commands.redeal(path, :deal(options.readers, options.slack), options.apply)
    :withdraw(readers, options) =>
      commands.redeal(path, :withdraw(readers, options.slack), options.apply)
    :rejoin(reader) => commands.change_record(path, :rejoin(reader))
    :rebalance(options) => commands.redeal(path, :rebalance, options.apply)
    :move(application, from, to, options) =>
      commands.redeal(path, :move(application, from, to), options.apply)
    :finish(reader, applications) =>
      commands.change_record(path, :mark(reader, applications, :finished))
    :reopen(reader, applications) =>
      commands.change_record(path, :mark(reader, applications, :unfinished))
    :status => commands.status(path)
  }
}

fn report_failure(message: Str) -> u8 {
  io.report(exit_failed, "dealer: {system.unquoted_line(message)}")
}

pub fn main() -> u8 {
  options = cli.read<Options>("dealer") catch e { return cli.report(e) }
  outcome = run(options.round.path(), options.command) catch e {
    return match e {
      Refusal(refusal) => report_failure(refusal.message)
      TooManyFinished(excess) =>
        report_failure("{excess.application} has more finished reviews than --readers allows")
      io.Error(problem) => report_failure(problem.unquoted())
    }
  }

  io.with_stdout(add => add(outcome.text)) catch e {
    return report_failure("the output is incomplete: {e.unquoted()}")
  }

  if outcome.needs_attention { exit_needs_attention } else { 0 }
}
