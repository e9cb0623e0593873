// Readers' limits on their pages.
import server/scenarios { CommandResult, read_file, run_command, write_file }
import ./helpers { expect_every_command, output_of, refused, write_readers_and_limits }
import ./rounds { with_dealt_round, with_full_packet, with_lists, with_lowered_limit }

test "every command refuses a limit that isn't a number" with scenarios {
  with_dealt_round(() => {
    write_readers_and_limits(["Ada,,,", "Ben,,,half", "Cy,,,", "Di,,,"])
    expect_every_command(
      refused("readers.csv, line 3: limit must be blank, or a whole number from 0 to 1,000,000")
    )
  })
}

test "limits are only shown if someone has one" with scenarios {
  with_full_packet(() => {
    write_readers_and_limits(["Ben,,,", "Dev,,,0"])
    expect output_of("r status").ends_with("""
        Reader  Pages  Limit  Applications  In their subjects  Finished
        Ben        75      -             4                  0         0
        Dev         0      0             0                  0         0

      """)

    write_readers_and_limits(["Ben,,,", "Dev,,,"])
    expect output_of("r status").contains("  Reader  Pages  Applications  In their subjects")
  })
}

test "status lists a reader who is above their limit" with scenarios {
  with_lowered_limit(() => {
    expect run_command("r status") == CommandResult {
      exit_code: 3,
      stdout: """
        Reviews
          Ben  choir   30 pages  finished
          Ben  clinic  20 pages
          Ben  garden  15 pages  has notes
          Ben  meals   10 pages

        Packets
          Reader  Pages  Limit  Applications  In their subjects  Finished
          Ben        75     55             4                  0         1
          Dev         0      -             0                  0         0

        OVER THEIR LIMIT: run `deal --apply`
          Ben  has 75 pages, limit 55

        """,
    }
  })
}

test "finished reviews may be above the limit, and can be reopened there" with scenarios {
  with_lowered_limit(() => {
    _ = output_of("r finish Ben clinic garden meals")
    _ = output_of("r status")

    _ = output_of("r reopen Ben meals")
    write_readers_and_limits(["Ben,,meals,55"])
    listed = read_file("r/applications.csv") else panic("the round has its list")
    write_file("r/applications.csv", "{listed}\nzoo,5,,")
    write_file("r/applications/zoo/proposal.txt", "Goats")
    expect run_command("r status").stdout.contains("""
        Ben  meals  conflict

      OVER THEIR LIMIT: run `deal --apply`
        Ben  has 75 pages, limit 55

      SHORT OF READERS
      """)
  })
}

test "a lowered limit takes back what doesn't fit beside the finished reviews and notes"
    with scenarios {
  with_lowered_limit(() => {
    expect output_of("r deal --apply") == """
      Changes to 2 packets
        Ben  - clinic  20 pages  over limit
        Dev  + clinic  20 pages

      Documents
        shared  proposal.txt  in 4 applications

      Packets
        Reader  Pages  Limit  Applications  In their subjects  Finished
        Ben        55     55             3                  0         1
        Dev        20      -             1                  0         0

      From the packets to set-aside/
        Ben  clinic

      Applied. Copied 1 document.

      """
    _ = output_of("r status")

    write_readers_and_limits(["Ben,,,", "Dev,,,"])
    expect output_of("r deal").starts_with("No application changes hands.")
  })
}

test "a short application names those whom only their limit keeps from it, whatever the slack"
    with scenarios {
  with_lowered_limit(() => {
    _ = output_of("r deal --apply")
    write_readers_and_limits(["Ada,health,,19", "Ben,,,55", "Dev,,,", "Ella,,clinic,5"])
    expect run_command("r withdraw Dev --slack 100") == CommandResult {
      exit_code: 3,
      stdout: """
        Changes to 1 packet
          Dev  - clinic  20 pages  withdrew

        Documents
          shared  proposal.txt  in 4 applications

        Conflicts
          Ella  may not read clinic

        Packets
          Reader  Pages  Limit  Applications  In their subjects  Finished
          Ada         0     19             0                  0         0
          Ben        55     55             3                  0         1
          Dev         0      -             0                  0         0  withdrew
          Ella        0      5             0                  0         0

        From the packets to set-aside/
          Dev  clinic

        SHORT OF READERS
          clinic  has 0 of 1 reader  no room: Ada, Ben

        This is a preview, with 0 documents to copy. Add --apply to carry it out.

        """,
    }

    _ = run_command("r withdraw Dev --apply")
    write_readers_and_limits(["Ada,health,,20", "Ben,,,55", "Dev,,,0"])
    expect run_command("r status").stdout.ends_with("  clinic  has 0 of 1 reader  no room: Ben\n")
    expect output_of("r deal").starts_with("Changes to 1 packet\n  Ada  + clinic  20 pages\n\n")
  })
}

test "a limit of 0 leaves a finished review, and sets the notes of another aside" with scenarios {
  with_lowered_limit(() => {
    _ = output_of("r deal --apply")
    write_readers_and_limits(["Ben,,,0", "Dev,,,"])
    expect output_of("r rebalance --apply") == """
      Changes to 2 packets
        Ben  - garden  15 pages  over limit
        Ben  - meals   10 pages  over limit
        Dev  + garden  15 pages
        Dev  + meals   10 pages

      Documents
        shared  proposal.txt  in 4 applications

      Packets
        Reader  Pages  Limit  Applications  In their subjects  Finished
        Ben        30      0             1                  0         1
        Dev        45      -             3                  0         0

      From the packets to set-aside/
        Ben  garden  has notes
        Ben  meals

      Applied. Copied 2 documents.

      """
    expect read_file("r/set-aside/Ben/garden/1/notes.txt") == "Who waters it?"
  })
}

test "what leaves for a conflict isn't counted against a limit" with scenarios {
  with_full_packet(() => {
    write_readers_and_limits(["Ben,,clinic,55", "Dev,,,"])
    expect output_of("r deal").starts_with(
      "Changes to 2 packets\n  Ben  - clinic  20 pages  conflict\n  Dev  + clinic  20 pages\n\n"
    )
  })
}

// Ben and Dev both hold both applications. Then Dev's limit drops to 10, and one reader will do.
fn changes_for_one_reader(notes: [Str]) -> Text {
  var printed = ""
  with_lists(["choir,20,,", "clinic,10,,"], ["Ben,,", "Dev,,"], () => {
    _ = output_of("r deal --readers 2 --apply")
    for review in notes { write_file("r/packets/{review}/notes.txt", "Halfway") }
    write_readers_and_limits(["Ben,,,", "Dev,,,10"])
    printed = output_of("r deal --readers 1").cut_text("\nDocuments").0
  })

  printed
}

test "fewer readers are taken from those above their limit, before the limit takes any"
    with scenarios {
  notes: List<Str> = each([], ["Ben/choir", "Dev/choir"])
  expect changes_for_one_reader(notes)
    == "Changes to 2 packets\n  Ben  - clinic  10 pages\n  Dev  - choir   20 pages\n"
}

test "if notes don't fit, the reader who would have been spare keeps the review" with scenarios {
  expect changes_for_one_reader(["Dev/choir", "Dev/clinic"])
    == "Changes to 2 packets\n  Ben  - clinic  10 pages\n  Dev  - choir   20 pages  over limit\n"
}

test "scarce room goes to an application that nobody else may read" with scenarios {
  with_lists(
    ["choir,40,arts,", "clinic,30,health,", "garden,20,nature,", "meals,10,food,"],
    [],
    () => {
      write_readers_and_limits(["Ada,,meals,", "Ben,nature,,20", "Dev,,choir; meals,"])
      expect output_of("r deal --readers 1") == """
        Changes to 3 packets
          Ada  + choir   40 pages
          Ben  + meals   10 pages
          Dev  + clinic  30 pages
          Dev  + garden  20 pages

        Documents
          shared  proposal.txt  in 4 applications

        Conflicts
          Ada  may not read meals
          Dev  may not read choir, meals

        Packets
          Reader  Pages  Limit  Applications  In their subjects  Finished
          Ada        40      -             1                  0         0
          Ben        10     20             1                  0         0
          Dev        50      -             2                  0         0

        This is a preview, with 4 documents to copy. Add --apply to carry it out.

        """
    },
  )
}

test "raising --readers one at a time shares out a shortage of room" with scenarios {
  with_lists(["choir,20,,", "clinic,20,,", "garden,20,,"], [], () => {
    write_readers_and_limits(["Ada,,,40", "Ben,,,40", "Cy,,,40"])
    expect run_command("r deal --readers 3").stdout.contains("has 0 of 3 readers")

    _ = output_of("r deal --readers 1 --apply")
    _ = output_of("r deal --readers 2 --apply")
    expect run_command("r deal --readers 3 --apply").stdout.count("has 2 of 3 readers") == 3
  })
}
