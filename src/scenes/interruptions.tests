// Crashes, power cuts, failing disks and two commands at once.
import server/scenarios {
  check_all_or_nothing, check_concurrent, count_files_containing, read_file, run_command,
  write_file,
}
import ./helpers { output_of, packet_files, refused, resume_hint }
import ./rounds { ben_barred, with_clinic, with_dealt_round }

test "whatever interrupts a withdrawal, no note is lost and a second run finishes it"
    with scenarios {
  with_dealt_round(() => {
    write_file("r/packets/Ada/garden/notes.txt", "Promising")
    write_file("r/packets/Ada/choir/proposal.txt", "Songs (which?)")
    simulate(() => { _ = run_command("r withdraw Ada --apply") })

    _ = output_of("r withdraw Ada --apply")
    expect not output_of("r status").contains("has notes")
    expect read_file("r/set-aside/Ada/garden/1/notes.txt") == "Promising"
    expect read_file("r/set-aside/Ada/choir/1/proposal.txt") == "Songs (which?)"
    expect packet_files() == [
      "Ben/choir/proposal.txt",
      "Ben/garden/letters/mayor.txt",
      "Ben/garden/proposal.txt",
      "Ben/pantry/proposal.txt",
      "Cy/garden/letters/mayor.txt",
      "Cy/garden/proposal.txt",
      "Di/choir/proposal.txt",
      "Di/pantry/proposal.txt",
    ]
  })
}

test "whatever interrupts a move, it's either not made or a deal finishes it" with scenarios {
  with_dealt_round(() => {
    files = packet_files()
    write_file("r/packets/Ada/choir/proposal.txt", "Songs (which?)")
    var is_applied = false
    simulate(() => {
      is_applied = run_command("r move choir Ada Di --apply").exit_code == 0
    })

    again = run_command("r move choir Ada Di --apply")
    if again.exit_code != 0 {
      expect again == refused("choir isn't in Ada's packet. Di has it. {resume_hint}")
      expect output_of("r deal --apply").starts_with("No application changes hands.")

      // A power cut can still undo a save that failed, and then nothing has moved.
      if not is_applied and packet_files() == files {
        expect read_file("r/packets/Ada/choir/proposal.txt") == "Songs (which?)"
        _ = output_of("r move choir Ada Di --apply")
      }
    }

    _ = output_of("r status")
    expect read_file("r/set-aside/Ada/choir/1/proposal.txt") == "Songs (which?)"
    expect read_file("r/packets/Di/choir/proposal.txt") == "Songs"
    expect packet_files() == files.map(path => path.replace("Ada/choir", "Di/choir")).sorted()
  })
}

test "whatever interrupts a copy, nothing of the document stays once it's taken back"
    with scenarios {
  with_dealt_round(() => {
    files = packet_files()
    write_file("r/share.txt", "*.txt\nletters/*\n")
    simulate(() => { _ = run_command("r deal --apply") })

    write_file("r/share.txt", "proposal.txt\nletters/*\n")
    _ = output_of("r deal --apply")
    expect packet_files() == files
  })
}

test "whatever interrupts a revision, status only passes once each reader has it, and they get it once"
    with scenarios {
  with_clinic(() => {
    write_file("r/packets/Ben/clinic/proposal.txt", "Who drives?")
    write_file("r/applications/clinic/proposal.txt", "Revised")
    simulate(() => { _ = run_command("r deal --apply") })

    revised: List<Text> = ["Ada/clinic/proposal.txt", "Ben/clinic/proposal (new).txt"]
    if not revised.all(path => read_file("r/packets/{path}") == "Revised") {
      status = run_command("r status")
      expect status.exit_code == 3 and status.stdout.contains("FILES ARE OUT OF DATE")
    }

    _ = output_of("r deal --apply")
    _ = output_of("r status")
    expect packet_files() == revised + ["Ben/clinic/proposal.txt"]
    expect revised.all(path => read_file("r/packets/{path}") == "Revised")
    expect read_file("r/packets/Ben/clinic/proposal.txt") == "Who drives?"
  })
}

test "whatever interrupts a second copy, it can be taken back after it's written on"
    with scenarios {
  with_clinic(() => {
    write_file("r/packets/Ben/clinic/budget.txt", "Ben's own sums")
    write_file("r/applications/clinic/budget.txt", "Salaries")
    simulate(() => { _ = run_command("r deal --apply") })

    copied = "r/packets/Ben/clinic/budget (new).txt"
    if read_file(copied) is not none { write_file(copied, "Salaries (high!)") }
    write_file("r/share.txt", "proposal.txt")
    _ = output_of("r deal --apply")
    expect count_files_containing("Ben's own sums") == 1
    expect packet_files().filter(path => path != "Ben/clinic/budget.txt")
      == ["Ada/clinic/proposal.txt", "Ben/clinic/proposal.txt"]
  })
}

test "whatever interrupts a late conflict's filing, the run that finishes it says where to look"
    with scenarios {
  with_clinic(() => {
    write_file("r/packets/Ben/clinic DONE/proposal.txt", "Fund it")
    write_file("r/readers.csv", ben_barred)
    simulate(() => { _ = run_command("r deal --apply") })

    is_unfinished = run_command("r status").exit_code == 3
    again = run_command("r deal --apply")
    if is_unfinished {
      expect again.exit_code == 3 and again.stdout.contains("\n  packets/Ben/clinic DONE\n")
    }

    _ = output_of("r deal")
  })
}

test "whatever fails, a finish is recorded whole or not at all" with scenarios {
  with_dealt_round(() => check_all_or_nothing("r finish Ada choir garden", reads: ["r status"]))
}

test "two commands at once act as if one ran after the other" with scenarios {
  set_time_limit(120s)
  first = each("r withdraw Ada --apply", "r finish Ada garden", "r status")
  second = each("r withdraw Cy --apply", "r finish Ada choir")
  with_dealt_round(() => check_concurrent(first, second))
}

test "a move and another command at once act as if one ran after the other" with scenarios {
  set_time_limit(120s)
  other = each("r move garden Ada Ben --apply", "r finish Ada garden")
  with_dealt_round(() => check_concurrent("r move garden Ada Di --apply", other))
}
