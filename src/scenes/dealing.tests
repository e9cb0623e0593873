// An ordinary round: the first deal, finished reviews, withdrawals and later deals.
import server/scenarios {
  CommandResult, count_files_containing, main_host, read_file, remove_file, run_command, write_file,
}
import ./helpers { output_of, packet_files, refused }
import ./rounds { applications, readers, with_dealt_round, with_round }

test "a preview shows each packet, the conflicts and the loads" with scenarios {
  with_round(() => {
    expect run_command("r deal --readers 2") == CommandResult {
      stdout: """
        Changes to 4 packets
          Ada  + choir   10 pages
          Ada  + garden  10 pages
          Ben  + choir   10 pages
          Ben  + pantry  20 pages
          Cy   + garden  10 pages
          Di   + pantry  20 pages

        Documents
          shared    letters/mayor.txt  in 1 application
          shared    proposal.txt       in 3 applications
          withheld  bank.txt           in 1 application

        Conflicts
          Cy  may not read choir, pantry

        Packets
          Reader  Pages  Applications  In their subjects  Finished
          Ada        20             2                  1         0
          Ben        30             2                  1         0
          Cy         10             1                  1         0
          Di         20             1                  1         0

        This is a preview, with 8 documents to copy. Add --apply to carry it out.

        """,
    }
  })
}

test "a preview changes nothing, and applying it copies just the shared documents" with scenarios {
  with_round(() => {
    preview = output_of("r deal --readers 2")
    expect read_file("r/deal.json") is none
    expect count_files_containing("Songs") == 1

    applied = output_of("r deal --readers 2 --apply")
    expect applied == preview.cut_text("This is a preview").0 + "Applied. Copied 8 documents.\n"
    expect read_file("r/packets/Ada/choir/proposal.txt") == "Songs"
    expect read_file("r/packets/Cy/garden/letters/mayor.txt") == "I approve"
    expect count_files_containing("Songs") == 3
    expect count_files_containing("Account 1234") == 1

    again = output_of("r deal --apply")
    expect again.starts_with("No application changes hands.") and again.ends_with("0 documents.\n")
  })
}

test "applications that run out of readers are reported short" with scenarios {
  with_round(() => {
    preview = run_command("r deal --readers 4")
    expect preview.exit_code == 3
    expect preview.stdout.contains(
      "SHORT OF READERS\n  choir   has 3 of 4 readers\n  pantry  has 3 of 4 readers\n"
    )
  })
}

test "the list and the folders have to agree, and each needs something to read" with scenarios {
  with_round(() => {
    write_file("r/applications.csv", applications + "zoo,5,,\n")
    expect run_command("r deal") == refused("r/applications/zoo: no such file or folder")

    write_file("r/applications/zoo/bank.txt", "Account 99")
    expect run_command("r deal") == refused("applications/zoo has no document that share.txt lists")

    write_file("r/applications.csv", applications)
    expect run_command("r deal") == refused("applications/zoo isn't listed in applications.csv")
  })
}

test "status shows which reviews are finished and which have notes" with scenarios {
  with_dealt_round(() => {
    write_file("r/packets/Ada/garden/notes.txt", "Promising")
    expect output_of("r finish ada CHOIR garden") == "Ada has finished 2 of 2 reviews.\n"
    expect output_of("r reopen Ada garden") == "Ada has finished 1 of 2 reviews.\n"
    expect output_of("r status").starts_with("""
      Reviews
        Ada  choir   10 pages  finished
        Ada  garden  10 pages  has notes
        Ben  choir   10 pages

      """)
  })
}

test "a finish with any mistake in it records nothing" with scenarios {
  with_dealt_round(() => {
    saved = read_file("r/deal.json")
    expect run_command("r finish Zed choir") == refused("Zed isn't in readers.csv")
    expect run_command("r finish Ada choir pantry") == refused("pantry isn't in Ada's packet")

    write_file("r/readers.csv", readers.replace("Ada,arts,", "Ada,arts,choir"))
    expect run_command("r finish Ada choir")
      == refused("Ada may no longer review choir. Run `deal` to see why")
    expect read_file("r/deal.json") == saved
  })
}

test "a withdrawal passes on unfinished reviews, and keeps finished ones and notes" with scenarios {
  with_dealt_round(() => {
    write_file("r/packets/Ada/choir/review.txt", "Fund it")
    write_file("r/packets/Ada/garden/proposal.txt", "Beans (why beans?)")
    write_file("r/packets/Ada/thoughts.txt", "A strong year")
    _ = output_of("r finish Ada choir")

    saved = read_file("r/deal.json")
    expect output_of("r withdraw Ada").starts_with("""
      Changes to 2 packets
        Ada  - garden  10 pages  withdrew
        Di   + garden  10 pages

      """)
    expect read_file("r/deal.json") == saved

    _ = output_of("r withdraw Ada --apply")
    expect read_file("r/packets/Ada/choir/review.txt") == "Fund it"
    expect read_file("r/packets/Ada/thoughts.txt") == "A strong year"
    expect read_file("r/packets/Ada/garden/proposal.txt") is none
    expect read_file("r/set-aside/Ada/garden/1/proposal.txt") == "Beans (why beans?)"
    expect read_file("r/packets/Di/garden/proposal.txt") == "Beans"
    expect output_of("r withdraw Ada --apply").starts_with("No application changes hands.")
  })
}

test "a withdrawal can leave an application short until someone rejoins" with scenarios {
  with_dealt_round(() => {
    ended = run_command("r withdraw Ben Di --apply")
    expect ended.exit_code == 3
    expect ended.stdout.contains("choir   has 1 of 2 readers\n  pantry  has 1 of 2 readers\n")
    expect run_command("r status").exit_code == 3

    _ = output_of("r rejoin Di")
    _ = output_of("r deal --apply")
    expect read_file("r/packets/Di/pantry/proposal.txt") == "Shelves"
    expect read_file("r/packets/Ben/pantry/proposal.txt") is none
  })
}

test "a rebalance gives a new reader work, but none that's finished or has notes" with scenarios {
  with_dealt_round(() => {
    write_file("r/readers.csv", readers + "Eve,,\n")
    expect output_of("r deal").starts_with("No application changes hands.")
    expect output_of("r rebalance").starts_with("Changes to 2 packets\n  Ben  - ")

    _ = output_of("r finish Ben pantry")
    write_file("r/packets/Ben/choir/notes.txt", "Halfway")
    expect output_of("r rebalance")
      .starts_with("Changes to 2 packets\n  Ada  - garden  10 pages\n  Eve  + garden  10 pages\n\n")

    remove_file("r/packets/Ben/choir/notes.txt")
    _ = output_of("r rebalance --apply")
    expect read_file("r/packets/Ben/choir/proposal.txt") is none
    expect read_file("r/packets/Eve/choir/proposal.txt") == "Songs"
  })
}

test "fewer readers are taken from those who have no notes, and never from the finished"
    with scenarios {
  with_dealt_round(() => {
    _ = output_of("r finish Ben pantry")
    _ = output_of("r finish Di pantry")
    expect run_command("r deal --readers 1 --apply")
      == refused("pantry has more finished reviews than --readers allows")

    _ = output_of("r reopen Di pantry")
    write_file("r/packets/Ben/choir/notes.txt", "Halfway")
    _ = output_of("r deal --readers 1 --apply")
    expect output_of("r status").starts_with("""
      Reviews
        Ben  choir   10 pages  has notes
        Ben  pantry  20 pages  finished
        Cy   garden  10 pages

      Packets
      """)
  })
}

test "an application that's taken off the list leaves the packets, with its notes" with scenarios {
  with_dealt_round(() => {
    write_file("r/packets/Di/pantry/notes.txt", "Fund it")
    _ = output_of("r finish Di pantry")
    write_file("r/applications.csv", applications.replace("pantry,20,food,St Marks\n", ""))
    remove_file("r/applications/pantry/proposal.txt")
    main_host().edit_disk((edit fake) => { _ = fake.folders.swap_remove("r/applications/pantry") })
    expect run_command("r status").stdout.contains("Di   pantry  no longer listed\n")

    _ = output_of("r deal --apply")
    expect not packet_files().any(path => path.contains("pantry"))
    expect read_file("r/set-aside/Di/pantry/1/notes.txt") == "Fund it"
  })
}

test "a lost or damaged record of the deal is never replaced by a new one" with scenarios {
  with_dealt_round(() => {
    write_file("r/deal.json", each("", `{}`, `{"deal":`))
    expect run_command("r deal --apply").stderr.starts_with("dealer: deal.json is damaged")

    remove_file("r/deal.json")
    expect run_command("r deal --apply")
      == refused("deal.json is missing. Restore it, or move packets away to start over")
  })
}
