// One round from its first deal onward, with all that each command prints.
import server/scenarios { CommandResult, run_command, write_file }
import ./helpers { output_of, write_readers }
import ./rounds { with_lists }

test "a round goes through a withdrawal, a blocked copy, a late conflict and a damaged record"
    with scenarios {
  applications: [Str] = ["choir,10,arts,Tom Reyes", "clinic,20,health,Ruth Okafor"]
  with_lists(applications, ["Ada,arts,", "Ben,health,"], () => {
    write_file("r/share.txt", "proposal.txt\nletters/**/*.txt\n")
    write_file("r/applications/choir/letters/board/chair.txt", "We approve.\n")
    expect output_of("r deal --readers 2 --apply") == """
      Changes to 2 packets
        Ada  + choir   10 pages
        Ada  + clinic  20 pages
        Ben  + choir   10 pages
        Ben  + clinic  20 pages

      Documents
        shared  letters/board/chair.txt  in 1 application
        shared  proposal.txt             in 2 applications

      Packets
        Reader  Pages  Applications  In their subjects  Finished
        Ada        30             2                  1         0
        Ben        30             2                  1         0

      Applied. Copied 6 documents.

      """

    expect output_of("r finish Ben choir clinic") == "Ben has finished 2 of 2 reviews.\n"
    expect output_of("r reopen Ben clinic") == "Ben has finished 1 of 2 reviews.\n"

    write_readers(["Ada,arts,", "Ben,health,", "Dev,,"])
    write_file("r/packets/Ben/clinic/notes.txt", "Who drives?\n")
    write_file("r/packets/Dev/clinic/proposal.txt/mine.txt", "My own questions.\n")
    expect run_command("r withdraw Ben --apply") == CommandResult {
      exit_code: 3,
      stdout: """
        Changes to 2 packets
          Ben  - clinic  20 pages  withdrew
          Dev  + clinic  20 pages

        Documents
          shared  letters/board/chair.txt  in 1 application
          shared  proposal.txt             in 2 applications

        Packets
          Reader  Pages  Applications  In their subjects  Finished
          Ada        30             2                  1         0
          Ben        10             1                  0         1  withdrew
          Dev        20             1                  0         0

        From the packets to set-aside/
          Ben  clinic  has notes

        NOT COPIED: rename what's in the way in the packet, and run `deal --apply`
          Dev  clinic/proposal.txt

        Applied. Copied 0 documents.

        """,
    }

    expect output_of("r rejoin ben") == "Ben can be dealt applications again.\n"

    write_readers(["Ada,arts,Tom Reyes", "Ben,health,", "Dev,,"])
    expect run_command("r status") == CommandResult {
      exit_code: 3,
      stdout: """
        Reviews
          Ada  choir   10 pages
          Ada  clinic  20 pages
          Ben  choir   10 pages  finished
          Dev  clinic  20 pages  has notes

        Packets
          Reader  Pages  Applications  In their subjects  Finished
          Ada        30             2                  1         0
          Ben        10             1                  0         1
          Dev        20             1                  0         0

        MUST LEAVE THE PACKETS: run `deal --apply`
          Ada  choir  conflict

        THE PACKETS' FILES ARE OUT OF DATE: run `deal --apply`

        """,
    }

    write_file("r/share.txt", "proposal.txt\n")
    write_file("r/packets/Ada/songs.txt", "About the choir.")
    expect output_of("r deal --readers 1") == """
      Changes to 1 packet
        Ada  - choir   10 pages  conflict
        Ada  - clinic  20 pages

      Documents
        shared    proposal.txt             in 2 applications
        withheld  letters/board/chair.txt  in 1 application

      Conflicts
        Ada  may not read choir

      Packets
        Reader  Pages  Applications  In their subjects  Finished
        Ada         0             0                  0         0
        Ben        10             1                  0         1
        Dev        20             1                  0         0

      From the packets to set-aside/
        Ada  choir
        Ada  clinic
        Ben  choir/letters/board/chair.txt

      Renamed copies, to set-aside/. Look beside them for marked ones, which stay
        Ada  songs.txt  a copy of choir/proposal.txt

      This is a preview, with 1 document to copy. Add --apply to carry it out.

      """

    write_file("r/deal.json", `{"deal":`)
    ended = run_command("r deal --apply")
    expect ended.exit_code == 1 and ended.stdout == "" and ended.stderr.contains("damaged")
  })
}
