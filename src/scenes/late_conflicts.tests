// What leaves a packet after a late conflict, and what the staff are told to check by hand.
import server/scenarios {
  CommandResult, count_files_containing, read_file, remove_file, run_command, write_file,
}
import ./helpers { check_heading, output_of }
import ./rounds {
  ben_barred, readers, with_clinic, with_dealt_round, with_late_conflict, with_lists,
}

test "a late conflict takes the application out of the packet, and keeps the notes" with scenarios {
  with_dealt_round(() => {
    write_file("r/packets/Ada/choir/notes.txt", "My sister sings there")
    write_file("r/readers.csv", readers.replace("Ada,arts,", "Ada,arts,choir"))
    expect output_of("r deal --apply").contains("set-aside/\n  Ada  choir  has notes\n")
    expect read_file("r/packets/Ada/choir/proposal.txt") is none
    expect read_file("r/set-aside/Ada/choir/1/notes.txt") == "My sister sings there"
    expect read_file("r/packets/Di/choir/proposal.txt") == "Songs"
  })
}

test "a late conflict takes back a copy that the reader has renamed" with scenarios {
  (renamed, warning) = each(
    ("choir done/proposal.txt", "{check_heading}\n  packets/Ada/choir done\n\n"),
    ("done/choir/proposal.txt", "{check_heading}\n  packets/Ada/done\n\n"),
    ("songs.txt", ""),
    ("garden/songs.txt", ""),
  )
  with_dealt_round(() => {
    remove_file("r/packets/Ada/choir/proposal.txt")
    write_file("r/packets/Ada/{renamed}", "Songs")
    write_file("r/readers.csv", readers.replace("Ada,arts,", "Ada,arts,choir"))
    ended = run_command("r deal --apply")
    expect ended.stderr == "" and ended.exit_code == if warning.is_empty() { 0 } else { 3 }
    expect ended.stdout.contains("a copy of choir/proposal.txt\n\n{warning}Applied.")
    expect read_file("r/packets/Ada/{renamed}") is none
    expect count_files_containing("Songs") == 4  // the original, two readers' and Ada's
  })
}

test "status asks for attention while a packet has a barred document under any name"
    with scenarios {
  with_dealt_round(() => {
    write_file("r/packets/Cy/from Ada.txt", "Songs")
    expect run_command("r status").exit_code == 3

    _ = output_of("r deal --apply")
    expect read_file("r/set-aside/Cy/choir/1/from Ada.txt") == "Songs"
    _ = output_of("r status")
  })
}

test "status asks for attention until a new conflict and a lost document are dealt with"
    with scenarios {
  with_dealt_round(() => {
    write_file("r/readers.csv", readers.replace("Ada,arts,", "Ada,arts,choir"))
    remove_file("r/packets/Di/pantry/proposal.txt")
    status = run_command("r status")
    expect status.exit_code == 3
    expect status.stdout.ends_with("""
      MUST LEAVE THE PACKETS: run `deal --apply`
        Ada  choir  conflict

      THE PACKETS' FILES ARE OUT OF DATE: run `deal --apply`

      """)

    _ = output_of("r deal --apply")
    _ = output_of("r status")
  })
}

test "a late conflict tells the staff where an untraceable copy may be" with scenarios {
  with_clinic(() => {
    write_file("r/applications/clinic/budget.txt", "Sums")
    _ = output_of("r deal --apply")
    write_file("r/readers.csv", ben_barred)
    write_file("r/packets/Ben/clinic/proposal.txt", "Who drives?")
    write_file("r/packets/Ben/clinic DONE/proposal.txt", "Fund it")
    write_file("r/packets/Ben/.DS_Store", "x")
    write_file("r/packets/Ben (sent)/clinic/proposal.txt", "About the clinic.")
    write_file("r/packets/Ada/todo.txt", "Read by Friday")
    plan = """
      Changes to 2 packets
        Ben  - clinic  10 pages  conflict
        Dev  + clinic  10 pages

      Documents
        shared  budget.txt    in 1 application
        shared  proposal.txt  in 1 application

      Conflicts
        Ben  may not read clinic

      Packets
        Reader  Pages  Applications  In their subjects  Finished
        Ada        10             1                  0         0
        Ben         0             0                  0         0
        Dev        10             1                  0         0

      From the packets to set-aside/
        Ben  clinic  has notes

      {check_heading}
        packets/Ben (sent)
        packets/Ben/clinic DONE


      """
    expect run_command("r deal") == CommandResult {
      exit_code: 3,
      stdout: plan + "This is a preview, with 2 documents to copy. Add --apply to carry it out.\n",
    }

    expect run_command("r deal --apply")
      == CommandResult { exit_code: 3, stdout: plan + "Applied. Copied 2 documents.\n" }
    expect read_file("r/packets/Ben/clinic DONE/proposal.txt") == "Fund it"
    expect read_file("r/packets/Ben (sent)/clinic/proposal.txt") == "About the clinic."
    for command in ["r status", "r deal"] { expect not output_of(command).contains(check_heading) }
  })
}

test "hidden names, what's set aside and a withdrawn reader's packet need no checking"
    with scenarios {
  with_clinic(() => {
    write_file("r/readers.csv", ben_barred + "Eve,,\n")
    for path in ["Ben/.trash/a.txt", ".sync/a.txt", "index.txt", "Ada/todo.txt"] {
      write_file("r/packets/{path}", "x")
    }

    write_file("r/packets/Ben/to read.txt", "About the clinic.")
    expect not output_of("r withdraw Ada --apply").contains(check_heading)
  })
}

test "a folder that's named for a barred application is listed on every run" with scenarios {
  with_late_conflict(() => {
    write_file("r/packets/Ben/choir/clinic/proposal.txt", "About the clinic. Fund it.")
    write_file("r/packets/Ben/reading/clinic/proposal.txt", "About the clinic. Who drives?")
    write_file("r/packets/Ben/choir/spare/clinic/proposal.txt", "About the clinic.")
    applied = run_command("r deal --apply")
    expect applied.exit_code == 3
    expect applied.stdout.ends_with("""
        Ben  choir/spare/clinic/proposal.txt  a copy of clinic/proposal.txt

      {check_heading}
        packets/Ben/choir/clinic
        packets/Ben/reading

      Applied. Copied 1 document.

      """)

    write_file("r/readers.csv", ben_barred.replace("Dev,,", "Dev,,Tom Reyes"))
    write_file("r/packets/Ada/reading/clinic/notes.txt", "Good")
    write_file("r/packets/Ben/choir/spare/clinic/.DS_Store", "x")
    write_file("r/packets/Dev/Ben/choir/proposal.txt", "About the choir. Which hall?")
    warning = "{check_heading}\n"
      + "  packets/Ben/choir/clinic\n  packets/Ben/reading/clinic\n  packets/Dev/Ben/choir\n"
    for plan in ["deal", "deal --apply", "rebalance", "withdraw Ada", "move clinic Ada Dev"] {
      ended = run_command("r {plan}")
      expect ended.exit_code == 3 and ended.stdout.contains("\n\n{warning}\n")
    }

    status = run_command("r status")
    expect status.exit_code == 3 and status.stdout.ends_with("0\n\n{warning}")
  })
}

test "a folder isn't listed for a hidden file, or for a name that isn't exactly a barred one"
    with scenarios {
  with_dealt_round(() => {
    for path in [
      "a/choir/.x/y", ".trash/choir/y", "b/Choir/y", "b/choir 2/y", "c/choir", "d/garden/y",
    ] {
      write_file("r/packets/Cy/{path}", "Mine")
    }

    _ = output_of("r status")

    // Someone who has been taken off the list has declared no conflicts.
    _ = output_of("r withdraw Cy --apply")
    write_file("r/readers.csv", readers.replace("Cy,food,St Marks\n", ""))
    _ = output_of("r status")
  })
}

test "a document's own folder that has a barred name is only listed once it's written in"
    with scenarios {
  with_lists(["garden,10,,", "letters,10,,"], ["Ada,,garden", "Ben,,letters"], () => {
    write_file("r/share.txt", "proposal.txt\nletters/*\n")
    write_file("r/applications/garden/letters/mayor.txt", "I approve")
    _ = output_of("r deal --readers 1 --apply")
    _ = output_of("r status")

    write_file("r/packets/Ben/garden/letters/mayor.txt", "I approve (why?)")
    status = run_command("r status")
    expect status.exit_code == 3
    expect status.stdout.ends_with("{check_heading}\n  packets/Ben/garden/letters\n")

    write_file("r/share.txt", "proposal.txt\n")
    expect not output_of("r deal").contains(check_heading)
  })
}
