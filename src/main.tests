// These tests run the real main on a simulated machine. scenes/ has more, in a file for each topic.
import server/scenarios {
  CommandResult, check_all_or_nothing, check_concurrent, count_files_containing, main_host,
  read_file, remove_file, run_command, start_command, write_file,
}
import ./scenes/helpers {
  expect_every_command, expect_no_move, output_of, packet_files, refused, resume_hint,
  write_readers, write_readers_and_limits,
}
import ./scenes/rounds {
  applications, ben_barred, readers, with_both_spellings, with_clinic, with_dealt_round, with_lists,
  with_round,
}

test "a preview shows each packet, the conflicts and the loads" with scenarios {
  with_round(() => {
    expect run_command("r deal --readers 2") == CommandResult {
      stdout: """
        Changes to 4 packets
          Ada  + choir   10 pages
          Ada  + garden  10 pages
          Ben  + choir   10 pages
          Ben  + pantry  20 pages
          Cy   + garden  10 pages
          Di   + pantry  20 pages

        Documents
          shared    letters/mayor.txt  in 1 application
          shared    proposal.txt       in 3 applications
          withheld  bank.txt           in 1 application

        Conflicts
          Cy  may not read choir, pantry

        Packets
          Reader  Pages  Applications  In their subjects  Finished
          Ada        20             2                  1         0
          Ben        30             2                  1         0
          Cy         10             1                  1         0
          Di         20             1                  1         0

        This is a preview, with 8 documents to copy. Add --apply to carry it out.

        """,
    }
  })
}

test "applications that run out of readers are reported short" with scenarios {
  with_round(() => {
    preview = run_command("r deal --readers 4")
    expect preview.exit_code == 3
    expect preview.stdout.contains(
      "SHORT OF READERS\n  choir   has 3 of 4 readers\n  pantry  has 3 of 4 readers\n"
    )
  })
}

test "mistakes on the command line" with scenarios {
  with_round(() => {
    expect run_command("x deal") == refused("x: no such file or folder")
    expect run_command("r deal --readers 0").exit_code == 2
    expect run_command("r deal --readers 92337203685477580").exit_code == 3
    expect run_command("--help").stdout.contains("usage")
  })
}

test "a reader that goes away ends the tool with 141" with scenarios {
  with_round(() => {
    process = start_command("r deal")
    process.close_output()
    expect process.wait_for_exit(1m) == 141
  })
}

test "the list and the folders have to agree, and each needs something to read" with scenarios {
  with_round(() => {
    write_file("r/applications.csv", applications + "zoo,5,,\n")
    expect run_command("r deal") == refused("r/applications/zoo: no such file or folder")

    write_file("r/applications/zoo/bank.txt", "Account 99")
    expect run_command("r deal") == refused("applications/zoo has no document that share.txt lists")

    write_file("r/applications.csv", applications)
    expect run_command("r deal") == refused("applications/zoo isn't listed in applications.csv")
  })
}

test "a preview changes nothing, and applying it copies just the shared documents" with scenarios {
  with_round(() => {
    preview = output_of("r deal --readers 2")
    expect read_file("r/deal.json") is none
    expect count_files_containing("Songs") == 1

    applied = output_of("r deal --readers 2 --apply")
    expect applied == preview.cut_text("This is a preview").0 + "Applied. Copied 8 documents.\n"
    expect read_file("r/packets/Ada/choir/proposal.txt") == "Songs"
    expect read_file("r/packets/Cy/garden/letters/mayor.txt") == "I approve"
    expect count_files_containing("Songs") == 3
    expect count_files_containing("Account 1234") == 1

    again = output_of("r deal --apply")
    expect again.starts_with("No application changes hands.") and again.ends_with("0 documents.\n")
  })
}

fn comma_refused(line: Int, connection: Str, application: Str) -> CommandResult {
  refused(
    "readers.csv, line {line}: the connection \"{connection}\" has a comma that may hide a "
      + "conflict with {application}. "
      + "Put semicolons between names, or leave out the comma if it's one name"
  )
}

test "every command refuses a connection whose comma may hide a conflict" with scenarios {
  connection = each("St Marks, Rotary Club?", "St Marks, garden", "St Marks, garden?")
  with_dealt_round(() => {
    write_file("r/readers.csv", readers.replace("Ben,food,", "Ben,food,\"{connection}\""))
    expect_every_command(comma_refused(3, connection, "choir"))
  })
}

test "the refusal of a comma names an application that only a part would bar" with scenarios {
  people: [Str] = ["choir,10,arts,Tom Reyes", "clinic,10,health,Ruth Okafor"]
  church: [Str] = [`choir,10,arts,"St Marks, Tom Reyes"`, "pantry,10,food,St Marks"]
  firms: [Str] = [`choir,10,arts,"Songs, Inc."`, `clinic,10,health,"Acme, Inc."`]
  (rows, connection, hidden) = each(
    (people, "Ruth Okafor, Rotary Club?", "clinic"),
    (people, "Ruth Okafor, Tom Reyes", "choir"),
    (people, "Ruth Okafor, Tom Reyes?", "choir"),
    (church, "St Marks, Tom Reyes", "pantry"),
    (firms, "Acme, Inc.", "choir"),
  )
  with_lists(rows, ["Ada,arts,", "Carmen,health,\"{connection}\""], () => {
    expect run_command("r deal --readers 1 --apply") == comma_refused(3, connection, hidden)
  })
}

test "a connection that hides nothing is accepted, with its comma or without" with scenarios {
  (choir_party, clinic_party, connections) = each(
    ("Tom Reyes", "Ruth Okafor", "Ruth Okafor, Rotary Club?; clinic"),
    ("Songs, Inc.", "Acme, Inc.", "Acme Inc."),
    ("Tom Reyes", "Acme, Inc.", "Acme, Inc."),
  )
  with_lists(
    ["choir,10,arts,\"{choir_party}\"", "clinic,10,health,\"{clinic_party}\""],
    ["Ada,arts,", "Carmen,health,\"{connections}\""],
    () => {
      expect output_of("r deal --readers 1") == """
        Changes to 2 packets
          Ada     + clinic  10 pages
          Carmen  + choir   10 pages

        Documents
          shared  proposal.txt  in 2 applications

        Conflicts
          Carmen  may not read clinic

        Packets
          Reader  Pages  Applications  In their subjects  Finished
          Ada        10             1                  0         0
          Carmen     10             1                  0         0

        This is a preview, with 2 documents to copy. Add --apply to carry it out.

        """
    },
  )
}

test "a title or a second name in a party hides no conflict" with scenarios {
  with_lists(
    [
      "choir,30,arts,Ann Lee and Bob Ray",
      "clinic,10,health,Ruth Okafor; Joann Lee",
      "meals,20,food,Dr. Ruth Okafor (chair); Ann Leeson",
    ],
    ["Ada,,Ann Lee", "Carmen,,Ruth Okafor"],
    () => {
      expect output_of("r deal --readers 1") == """
        Changes to 2 packets
          Ada     + clinic  10 pages
          Ada     + meals   20 pages
          Carmen  + choir   30 pages

        Documents
          shared  proposal.txt  in 3 applications

        Conflicts
          Ada     may not read choir
          Carmen  may not read clinic, meals

        Packets
          Reader  Pages  Applications  In their subjects  Finished
          Ada        30             2                  0         0
          Carmen     30             1                  0         0

        This is a preview, with 3 documents to copy. Add --apply to carry it out.

        """
    },
  )
}

test "commas separate subjects in both lists" with scenarios {
  with_lists(
    [`choir,10,"arts, youth",`, "clinic,10,health,"],
    [`Ada,"health, food",`, "Carmen,youth,"],
    () => {
      expect output_of("r deal --readers 1") == """
        Changes to 2 packets
          Ada     + clinic  10 pages
          Carmen  + choir   10 pages

        Documents
          shared  proposal.txt  in 2 applications

        Packets
          Reader  Pages  Applications  In their subjects  Finished
          Ada        10             1                  1         0
          Carmen     10             1                  1         0

        This is a preview, with 2 documents to copy. Add --apply to carry it out.

        """
    },
  )
}

test "an application that's taken off the list leaves the packets, with its notes" with scenarios {
  with_dealt_round(() => {
    write_file("r/packets/Di/pantry/notes.txt", "Fund it")
    _ = output_of("r finish Di pantry")
    write_file("r/applications.csv", applications.replace("pantry,20,food,St Marks\n", ""))
    remove_file("r/applications/pantry/proposal.txt")
    main_host().edit_disk((edit fake) => { _ = fake.folders.swap_remove("r/applications/pantry") })
    expect run_command("r status").stdout.contains("Di   pantry  no longer listed\n")

    _ = output_of("r deal --apply")
    expect not packet_files().any(path => path.contains("pantry"))
    expect read_file("r/set-aside/Di/pantry/1/notes.txt") == "Fund it"
  })
}

test "a lost or damaged record of the deal is never replaced by a new one" with scenarios {
  with_dealt_round(() => {
    write_file("r/deal.json", each("", `{}`, `{"deal":`))
    expect run_command("r deal --apply").stderr.starts_with("dealer: deal.json is damaged")

    remove_file("r/deal.json")
    expect run_command("r deal --apply")
      == refused("deal.json is missing. Restore it, or move packets away to start over")
  })
}

test "a reader with a packet can't just vanish from the list" with scenarios {
  with_dealt_round(() => {
    write_file("r/readers.csv", readers.replace("Ada", "Adah"))
    expect run_command("r deal --apply")
      == refused("Ada has a packet, and so has to stay in readers.csv, even to withdraw")
  })
}

test "mending the spelling of a reader's name doesn't undo their withdrawal" with scenarios {
  with_dealt_round(() => {
    _ = output_of("r withdraw Ada --apply")
    write_file("r/readers.csv", readers.replace("Ada", "ADA"))
    expect run_command("r rebalance --apply") == refused(
      "Ada withdrew, and has to keep that spelling in readers.csv, "
        + "where ADA would count as a new reader"
    )

    write_file("r/readers.csv", readers.replace("Ada,arts,\n", ""))
    _ = output_of("r status")
  })
}

fn twice_refused(extra: Str, first: Str) -> CommandResult {
  refused(
    "readers.csv: {first} is listed twice, the second time as {extra}. "
      + "Merge that row into {first}'s, or add to its name if they're two people"
  )
}

test "every command refuses a reader who is listed under two spellings" with scenarios {
  (first, second) = each(("Mary Jo", "Mary-Jo"), ("José", "Jose"))
  with_lists(["choir,5,,", "clinic,5,,Ruth Okafor"], ["{first},,Ruth Okafor", "{second},,"], () => {
    expect_every_command(twice_refused(second, first))
  })
}

test "a second spelling can't join a round, whether the first holds reviews or has withdrawn"
    with scenarios {
  extra = each("Ádá", "A da", "A\u{a0}da", "Ada.")
  command = each("r status", "r withdraw Ada --apply")
  next_row = each("Ada,", "Di,")
  with_dealt_round(() => {
    _ = output_of(command)
    write_file("r/readers.csv", readers.replace(next_row, "{extra},,\n{next_row}"))
    expect_every_command(twice_refused(extra, "Ada"))
  })
}

test "applications' names may differ by just their punctuation" with scenarios {
  with_lists(["a-b,5,,", "ab,5,,"], ["Ada,,"], () => { _ = output_of("r deal --readers 1") })
}

test "a round opens with two spellings only while each holds a review or has withdrawn"
    with scenarios {
  with_both_spellings(() => {
    _ = output_of("r withdraw Mary-Jo --apply")
    _ = output_of("r status")

    write_readers(["Mary Jo,,", "Mary-Jo,,", "Ben,,", "MaryJo,,"])
    expect_every_command(twice_refused("MaryJo", "Mary Jo"))

    write_readers(["Mary Jo,,", "Mary-Jo,,", "Ben,,"])
    _ = output_of("r rejoin Mary-Jo")
    expect_every_command(twice_refused("Mary-Jo", "Mary Jo"))

    write_readers(["Mary Jo,,", "Ben,,"])
    _ = output_of("r status")
  })
}

test "commands find a reader however they're spelled, but not an application" with scenarios {
  with_lists(["youth-choir,5,,"], ["José,,", "Mary Jo,,"], () => {
    _ = output_of("r deal --readers 1 --apply")
    expect output_of("r finish Jose youth-choir") == "José has finished 1 of 1 review.\n"
    expect output_of("r reopen JOSE youth-choir") == "José has finished 0 of 1 review.\n"
    expect output_of("r move youth-choir jose Mary-Jo --apply").contains("Mary Jo  + youth-choir")
    expect output_of("r withdraw maryjo --apply").contains("Mary Jo  - youth-choir")
    expect output_of("r rejoin Máry.Jo") == "Mary Jo can be dealt applications again.\n"

    expect run_command("r rejoin Mary") == refused("Mary isn't in readers.csv")
    expect run_command("r finish Jose youthchoir") == refused("youthchoir isn't in José's packet")
    expect_no_move("youthchoir Jose MaryJo", "youthchoir isn't in applications.csv")
  })
}

test "where a round has two spellings, a command takes the one that's typed, and doesn't guess"
    with scenarios {
  with_both_spellings(() => {
    expect output_of("r finish mary-jo clinic") == "Mary-Jo has finished 1 of 1 review.\n"
    expect run_command("r withdraw MaryJo --apply") == refused("MaryJo could be Mary Jo or Mary-Jo")
  })
}

test "status shows which reviews are finished and which have notes" with scenarios {
  with_dealt_round(() => {
    write_file("r/packets/Ada/garden/notes.txt", "Promising")
    expect output_of("r finish ada CHOIR garden") == "Ada has finished 2 of 2 reviews.\n"
    expect output_of("r reopen Ada garden") == "Ada has finished 1 of 2 reviews.\n"
    expect output_of("r status").starts_with("""
      Reviews
        Ada  choir   10 pages  finished
        Ada  garden  10 pages  has notes
        Ben  choir   10 pages

      """)
  })
}

test "a finish with any mistake in it records nothing" with scenarios {
  with_dealt_round(() => {
    saved = read_file("r/deal.json")
    expect run_command("r finish Zed choir") == refused("Zed isn't in readers.csv")
    expect run_command("r finish Ada choir pantry") == refused("pantry isn't in Ada's packet")

    write_file("r/readers.csv", readers.replace("Ada,arts,", "Ada,arts,choir"))
    expect run_command("r finish Ada choir")
      == refused("Ada may no longer review choir. Run `deal` to see why")
    expect read_file("r/deal.json") == saved
  })
}

test "a withdrawal passes on unfinished reviews, and keeps finished ones and notes" with scenarios {
  with_dealt_round(() => {
    write_file("r/packets/Ada/choir/review.txt", "Fund it")
    write_file("r/packets/Ada/garden/proposal.txt", "Beans (why beans?)")
    write_file("r/packets/Ada/thoughts.txt", "A strong year")
    _ = output_of("r finish Ada choir")

    saved = read_file("r/deal.json")
    expect output_of("r withdraw Ada").starts_with("""
      Changes to 2 packets
        Ada  - garden  10 pages  withdrew
        Di   + garden  10 pages

      """)
    expect read_file("r/deal.json") == saved

    _ = output_of("r withdraw Ada --apply")
    expect read_file("r/packets/Ada/choir/review.txt") == "Fund it"
    expect read_file("r/packets/Ada/thoughts.txt") == "A strong year"
    expect read_file("r/packets/Ada/garden/proposal.txt") is none
    expect read_file("r/set-aside/Ada/garden/1/proposal.txt") == "Beans (why beans?)"
    expect read_file("r/packets/Di/garden/proposal.txt") == "Beans"
    expect output_of("r withdraw Ada --apply").starts_with("No application changes hands.")
  })
}

test "a withdrawal can leave an application short until someone rejoins" with scenarios {
  with_dealt_round(() => {
    ended = run_command("r withdraw Ben Di --apply")
    expect ended.exit_code == 3
    expect ended.stdout.contains("choir   has 1 of 2 readers\n  pantry  has 1 of 2 readers\n")
    expect run_command("r status").exit_code == 3

    _ = output_of("r rejoin Di")
    _ = output_of("r deal --apply")
    expect read_file("r/packets/Di/pantry/proposal.txt") == "Shelves"
    expect read_file("r/packets/Ben/pantry/proposal.txt") is none
  })
}

test "a rebalance gives a new reader work, but none that's finished or has notes" with scenarios {
  with_dealt_round(() => {
    write_file("r/readers.csv", readers + "Eve,,\n")
    expect output_of("r deal").starts_with("No application changes hands.")
    expect output_of("r rebalance").starts_with("Changes to 2 packets\n  Ben  - ")

    _ = output_of("r finish Ben pantry")
    write_file("r/packets/Ben/choir/notes.txt", "Halfway")
    expect output_of("r rebalance")
      .starts_with("Changes to 2 packets\n  Ada  - garden  10 pages\n  Eve  + garden  10 pages\n\n")

    remove_file("r/packets/Ben/choir/notes.txt")
    _ = output_of("r rebalance --apply")
    expect read_file("r/packets/Ben/choir/proposal.txt") is none
    expect read_file("r/packets/Eve/choir/proposal.txt") == "Songs"
  })
}

test "fewer readers are taken from those who haven't started, and never from the finished"
    with scenarios {
  with_dealt_round(() => {
    _ = output_of("r finish Ben pantry")
    _ = output_of("r finish Di pantry")
    expect run_command("r deal --readers 1 --apply")
      == refused("pantry has more finished reviews than --readers allows")

    _ = output_of("r reopen Di pantry")
    write_file("r/packets/Ben/choir/notes.txt", "Halfway")
    _ = output_of("r deal --readers 1 --apply")
    expect output_of("r status").starts_with("""
      Reviews
        Ben  choir   10 pages  has notes
        Ben  pantry  20 pages  finished
        Cy   garden  10 pages

      Packets
      """)
  })
}

test "a stray comma before a question mark isn't taken to hide a conflict" with scenarios {
  with_lists(["choir,10,,Tom Reyes", `clinic,10,,"Ruth Okafor,"`, "garden,10,,"], [], () => {
    write_readers_and_limits(["José,,,10", `Ben,,"Tom Reyes,?",10`])
    expect run_command("r deal --readers 1 --apply") == CommandResult {
      exit_code: 3,
      stdout: """
        Changes to 2 packets
          José  + choir   10 pages
          Ben   + clinic  10 pages

        Documents
          shared  proposal.txt  in 3 applications

        Conflicts
          Ben  may not read choir

        Packets
          Reader  Pages  Limit  Applications  In their subjects  Finished
          José       10     10             1                  0         0
          Ben        10     10             1                  0         0

        SHORT OF READERS
          garden  has 0 of 1 reader  no room: José, Ben

        Applied. Copied 2 documents.

        """,
    }
  })
}

test "whatever interrupts a withdrawal, no note is lost and a second run finishes it"
    with scenarios {
  with_dealt_round(() => {
    write_file("r/packets/Ada/garden/notes.txt", "Promising")
    write_file("r/packets/Ada/choir/proposal.txt", "Songs (which?)")
    simulate(() => { _ = run_command("r withdraw Ada --apply") })

    _ = output_of("r withdraw Ada --apply")
    expect not output_of("r status").contains("has notes")
    expect read_file("r/set-aside/Ada/garden/1/notes.txt") == "Promising"
    expect read_file("r/set-aside/Ada/choir/1/proposal.txt") == "Songs (which?)"
    expect packet_files() == [
      "Ben/choir/proposal.txt",
      "Ben/garden/letters/mayor.txt",
      "Ben/garden/proposal.txt",
      "Ben/pantry/proposal.txt",
      "Cy/garden/letters/mayor.txt",
      "Cy/garden/proposal.txt",
      "Di/choir/proposal.txt",
      "Di/pantry/proposal.txt",
    ]
  })
}

test "whatever interrupts a move, it's either not made or a deal finishes it" with scenarios {
  with_dealt_round(() => {
    files = packet_files()
    write_file("r/packets/Ada/choir/proposal.txt", "Songs (which?)")
    var is_applied = false
    simulate(() => {
      is_applied = run_command("r move choir Ada Di --apply").exit_code == 0
    })

    again = run_command("r move choir Ada Di --apply")
    if again.exit_code != 0 {
      expect again == refused("choir isn't in Ada's packet. Di has it. {resume_hint}")
      expect output_of("r deal --apply").starts_with("No application changes hands.")

      // A power cut can still undo a save that failed, and then nothing has moved.
      if not is_applied and packet_files() == files {
        expect read_file("r/packets/Ada/choir/proposal.txt") == "Songs (which?)"
        _ = output_of("r move choir Ada Di --apply")
      }
    }

    _ = output_of("r status")
    expect read_file("r/set-aside/Ada/choir/1/proposal.txt") == "Songs (which?)"
    expect read_file("r/packets/Di/choir/proposal.txt") == "Songs"
    expect packet_files() == files.map(path => path.replace("Ada/choir", "Di/choir")).sorted()
  })
}

test "whatever interrupts a copy, nothing of the document stays once it's taken back"
    with scenarios {
  with_dealt_round(() => {
    files = packet_files()
    write_file("r/share.txt", "*.txt\nletters/*\n")
    simulate(() => { _ = run_command("r deal --apply") })

    write_file("r/share.txt", "proposal.txt\nletters/*\n")
    _ = output_of("r deal --apply")
    expect packet_files() == files
  })
}

test "whatever interrupts a revision, status only passes once each reader has it, and they get it once"
    with scenarios {
  with_clinic(() => {
    write_file("r/packets/Ben/clinic/proposal.txt", "Who drives?")
    write_file("r/applications/clinic/proposal.txt", "Revised")
    simulate(() => { _ = run_command("r deal --apply") })

    revised: List<Text> = ["Ada/clinic/proposal.txt", "Ben/clinic/proposal (new).txt"]
    if not revised.all(path => read_file("r/packets/{path}") == "Revised") {
      status = run_command("r status")
      expect status.exit_code == 3 and status.stdout.contains("FILES ARE OUT OF DATE")
    }

    _ = output_of("r deal --apply")
    _ = output_of("r status")
    expect packet_files() == revised + ["Ben/clinic/proposal.txt"]
    expect revised.all(path => read_file("r/packets/{path}") == "Revised")
    expect read_file("r/packets/Ben/clinic/proposal.txt") == "Who drives?"
  })
}

test "whatever interrupts a second copy, it can be taken back after it's written on"
    with scenarios {
  with_clinic(() => {
    write_file("r/packets/Ben/clinic/budget.txt", "Ben's own sums")
    write_file("r/applications/clinic/budget.txt", "Salaries")
    simulate(() => { _ = run_command("r deal --apply") })

    copied = "r/packets/Ben/clinic/budget (new).txt"
    if read_file(copied) is not none { write_file(copied, "Salaries (high!)") }
    write_file("r/share.txt", "proposal.txt")
    _ = output_of("r deal --apply")
    expect count_files_containing("Ben's own sums") == 1
    expect packet_files().filter(path => path != "Ben/clinic/budget.txt")
      == ["Ada/clinic/proposal.txt", "Ben/clinic/proposal.txt"]
  })
}

test "whatever interrupts a late conflict's filing, the run that finishes it says where to look"
    with scenarios {
  with_clinic(() => {
    write_file("r/packets/Ben/clinic DONE/proposal.txt", "Fund it")
    write_file("r/readers.csv", ben_barred)
    simulate(() => { _ = run_command("r deal --apply") })

    is_unfinished = run_command("r status").exit_code == 3
    again = run_command("r deal --apply")
    if is_unfinished {
      expect again.exit_code == 3 and again.stdout.contains("\n  packets/Ben/clinic DONE\n")
    }

    _ = output_of("r deal")
  })
}

test "whatever fails, a finish is recorded whole or not at all" with scenarios {
  with_dealt_round(() => check_all_or_nothing("r finish Ada choir garden", reads: ["r status"]))
}

test "two commands at once act as if one ran after the other" with scenarios {
  set_time_limit(120s)
  first = each("r withdraw Ada --apply", "r finish Ada garden", "r status")
  second = each("r withdraw Cy --apply", "r finish Ada choir")
  with_dealt_round(() => check_concurrent(first, second))
}

test "a move and another command at once act as if one ran after the other" with scenarios {
  set_time_limit(120s)
  other = each("r move garden Ada Ben --apply", "r finish Ada garden")
  with_dealt_round(() => check_concurrent("r move garden Ada Di --apply", other))
}
