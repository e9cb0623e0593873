// The command `move`.
import server/scenarios { main_host, read_file, remove_file, run_command, write_file }
import ./helpers {
  check_heading, expect_no_move, output_of, packet_files, resume_hint, write_readers_and_limits,
}
import ./rounds {
  applications, readers, with_dealt_round, with_lists, with_lowered_limit, with_three_packets,
}

test "a move is previewed until it's applied, and a deal doesn't undo it" with scenarios {
  plan = """
    Changes to 2 packets
      Ada  + garden  20 pages
      Ben  - garden  20 pages  moved

    Documents
      shared    proposal.txt  in 3 applications
      withheld  bank.txt      in 3 applications

    Packets
      Reader  Pages  Applications  In their subjects  Finished
      Ada        60             3                  2         0
      Ben        30             1                  1         0
      Carmen     30             2                  2         0

    From the packets to set-aside/
      Ben  garden


    """
  with_three_packets(() => {
    files = main_host().edit_disk(fake => copy fake.files)
    expect output_of("r move GARDEN ben ada")
      == plan + "This is a preview, with 1 document to copy. Add --apply to carry it out.\n"
    expect main_host().edit_disk(fake => fake.files == files)

    expect output_of("r move garden Ben Ada --apply") == plan + "Applied. Copied 1 document.\n"
    expect output_of("r deal") == """
      No application changes hands.

      Documents
        shared    proposal.txt  in 3 applications
        withheld  bank.txt      in 3 applications

      Packets
        Reader  Pages  Applications  In their subjects  Finished
        Ada        60             3                  2         0
        Ben        30             1                  1         0
        Carmen     30             2                  2         0

      This is a preview, with 0 documents to copy. Add --apply to carry it out.

      """
    expect output_of("r rebalance").starts_with("Changes to 2 packets\n  Ada  - ")
  })
}

test "a move sets the notes aside, and gives the next reader fresh copies" with scenarios {
  with_three_packets(() => {
    _ = output_of("r move garden Ben Ada --apply")
    write_file("r/packets/Ada/choir/notes.txt", "Ask about the hall.")
    write_file("r/packets/Ada/choir/proposal.txt", "choir proposal (which hall?)")
    expect output_of("r move choir Ada Ben --apply") == """
      Changes to 2 packets
        Ada  - choir  10 pages  moved
        Ben  + choir  10 pages

      Documents
        shared    proposal.txt  in 3 applications
        withheld  bank.txt      in 3 applications

      Packets
        Reader  Pages  Applications  In their subjects  Finished
        Ada        50             2                  1         0
        Ben        40             2                  1         0
        Carmen     30             2                  2         0

      From the packets to set-aside/
        Ada  choir  has notes

      Applied. Copied 1 document.

      """
    expect read_file("r/set-aside/Ada/choir/1/notes.txt") == "Ask about the hall."
    expect read_file("r/set-aside/Ada/choir/1/proposal.txt") == "choir proposal (which hall?)"
    expect read_file("r/packets/Ben/choir/proposal.txt") == "choir proposal"
    expect packet_files().filter(path => path.contains("/choir/"))
      == ["Ben/choir/proposal.txt", "Carmen/choir/proposal.txt"]
  })
}

test "a move needs listed names, a reader who has the review and one who doesn't" with scenarios {
  with_three_packets(() => {
    _ = output_of("r move garden Ben Ada --apply")
    expect_no_move("garden Ben Ben", "garden isn't in Ben's packet")
    expect_no_move(
      "clinic Carmen Ada",
      "clinic isn't in Carmen's packet. Ada has it. {resume_hint}",
    )
    expect_no_move("garden Ada Carmen", "garden is already in Carmen's packet")
    expect_no_move("garden Ada ADA", "garden is already in Ada's packet")
    expect_no_move("garden Ada Zoe", "Zoe isn't in readers.csv")
    expect_no_move("garden Zoe Ben", "Zoe isn't in readers.csv")
    expect_no_move("zoo Ada Ben", "zoo isn't in applications.csv")
    expect run_command("r move garden Ada").exit_code == 2
    expect run_command("r move garden Ada Ben --slack 5").exit_code == 2
    expect output_of("--help").contains("move APPLICATION FROM TO")
  })
}

test "a review can't be moved to someone who has a conflict, has withdrawn or has no room"
    with scenarios {
  with_dealt_round(() => {
    expect_no_move("choir Ada Cy", "Cy has a conflict with choir")

    _ = output_of("r withdraw Di --apply")
    expect_no_move("choir Ada Di", "Di withdrew, and would have to `rejoin` first")

    _ = output_of("r rejoin Di")
    write_readers_and_limits(["Ada,,,", "Ben,,,", "Cy,,St Marks,", "Di,,,9"])
    expect_no_move("choir Ada Di", "Di has no room for choir within their limit")

    write_readers_and_limits(["Ada,,,", "Ben,,,", "Cy,,St Marks,", "Di,,,10"])
    _ = output_of("r move choir Ada Di --apply")
  })
}

test "a finished review can't be moved until it's reopened" with scenarios {
  with_dealt_round(() => {
    _ = output_of("r finish Ada choir")
    expect_no_move("choir Ada Di", "Ada has finished choir. To move it anyway, `reopen` it first")

    _ = output_of("r reopen Ada choir")
    _ = output_of("r move choir Ada Di --apply")
  })
}

test "a move waits for a deal if any other review has to change hands" with scenarios {
  change: Str = each("conflict", "limit", "reopened", "unlisted", "listed")
  with_dealt_round(() => {
    problem: Str = match change {
      "conflict" => {
        write_file("r/readers.csv", readers.replace("Ben,food,", "Ben,food,pantry"))
        "Ben may no longer review pantry"
      }
      "limit" => {
        write_readers_and_limits(["Ada,,,", "Ben,,,29", "Cy,,St Marks,", "Di,,,"])
        "Ben would still be over their limit"
      }
      "reopened" => {
        for command in ["finish Ben pantry", "withdraw Ben --apply", "reopen Ben pantry"] {
          _ = output_of("r {command}")
        }

        "Ben may no longer review pantry"
      }
      "unlisted" => {
        write_file("r/applications.csv", applications.replace("pantry,20,food,St Marks\n", ""))
        remove_file("r/applications/pantry/proposal.txt")
        main_host()
          .edit_disk((edit fake) => { _ = fake.folders.swap_remove("r/applications/pantry") })
        "Ben may no longer review pantry"
      }
      else => {
        write_file("r/applications.csv", applications + "zoo,5,,\n")
        write_file("r/applications/zoo/proposal.txt", "Goats")
        "zoo is short of readers, and someone has room for it"
      }
    }

    expect_no_move("garden Cy Di", "{problem}. Run `deal --apply` first")
    _ = output_of("r deal --apply")
    _ = output_of("r move garden Cy Di --apply")
  })
}

test "a move can say who takes over from a reader who is above their limit" with scenarios {
  with_lowered_limit(() => {
    expect_no_move("meals Ben Dev", "Ben would still be over their limit. Run `deal --apply` first")
    expect output_of("r move clinic Ben Dev --apply")
      .starts_with("Changes to 2 packets\n  Ben  - clinic  20 pages  moved\n")
    _ = output_of("r status")
  })
}

test "a move can say who takes over after a late conflict, and says where to look" with scenarios {
  with_dealt_round(() => {
    _ = output_of("r finish Ada garden")
    write_file("r/packets/Ada/ranking.txt", "Garden first")
    write_file("r/readers.csv", readers.replace("Ada,arts,", "Ada,arts,garden"))
    ended = run_command("r move garden Ada Di --apply")
    expect ended.exit_code == 3
    expect ended.stdout.starts_with("Changes to 2 packets\n  Ada  - garden  10 pages  moved\n")
    expect ended.stdout.contains("{check_heading}\n  packets/Ada/ranking.txt\n")
    expect output_of("r status").contains("Di   garden  10 pages\n")
  })
}

test "a move reports a shortage, but can't leave one that its reader has room for" with scenarios {
  with_lists(["choir,10,,", "clinic,10,,"], [], () => {
    write_readers_and_limits(["Ben,,clinic,10"])
    expect run_command("r deal --readers 1 --apply").exit_code == 3

    write_readers_and_limits(["Ben,,,10", "Dev,,clinic,"])
    expect_no_move(
      "choir Ben Dev",
      "that would leave clinic short of readers while Ben has room for it. "
        + "If Ben shouldn't take it, lower their limit first",
    )

    write_readers_and_limits(["Ben,,,9", "Dev,,clinic,"])
    ended = run_command("r move choir Ben Dev --apply")
    expect ended.exit_code == 3
    expect ended.stdout.contains("SHORT OF READERS\n  clinic  has 0 of 1 reader  no room: Ben\n")
    expect read_file("r/packets/Dev/choir/proposal.txt") is not none
  })
}

test "a refused move doesn't advise a deal that would use up the room for it" with scenarios {
  with_lists(["choir,10,,", "clinic,10,,", "garden,10,,"], [], () => {
    write_readers_and_limits(["Ada,,,10", "Ben,,,10"])
    expect run_command("r deal --readers 1 --apply").exit_code == 3

    write_readers_and_limits(["Ada,,,20", "Ben,,,10"])
    expect_no_move(
      "clinic Ben Ada",
      "that would leave garden short of readers while Ben has room for it. "
        + "If Ben shouldn't take it, lower their limit first",
    )

    write_readers_and_limits(["Ada,,,20", "Ben,,,9"])
    expect run_command("r move clinic Ben Ada --apply").exit_code == 3
    expect read_file("r/packets/Ada/clinic/proposal.txt") == "About the clinic."
  })
}
