// Documents that are misfiled, are taken back or can't be copied.
import server/scenarios { read_file, run_command, write_file }
import ./helpers { output_of, packet_files }
import ./rounds { with_dealt_round, with_lists }

test "a plan warns of a proposal that's also in another application, and deals it anyway"
    with scenarios {
  with_lists(
    ["choir,10,,", "clinic,20,,Ruth Okafor", "meals,10,,"],
    ["Ada,,choir; meals", "Carmen,,Ruth Okafor"],
    () => {
      write_file("r/share.txt", "proposal.txt\nletters/*\n")
      for name in ["choir", "clinic", "meals"] {
        write_file("r/applications/{name}/letters/form.txt", "We agree to the terms.")
      }

      for name in ["choir", "clinic"] {
        write_file("r/applications/{name}/letters/blank.txt", "")
        write_file("r/applications/{name}/bank.txt", "account number")
      }

      write_file("r/applications/meals/letters/scan.txt", "About the clinic.")
      expect output_of("r deal --readers 1") == """
        Changes to 2 packets
          Ada     + clinic  20 pages
          Carmen  + choir   10 pages
          Carmen  + meals   10 pages

        Documents
          shared    letters/blank.txt  in 2 applications
          shared    letters/form.txt   in 3 applications
          shared    letters/scan.txt   in 1 application
          shared    proposal.txt       in 3 applications
          withheld  bank.txt           in 2 applications

        The same document in two applications: check that neither is misfiled
          clinic/proposal.txt, meals/letters/scan.txt

        Conflicts
          Ada     may not read choir, meals
          Carmen  may not read clinic

        Packets
          Reader  Pages  Applications  In their subjects  Finished
          Ada        20             1                  0         0
          Carmen     20             2                  0         0

        This is a preview, with 9 documents to copy. Add --apply to carry it out.

        """
      expect output_of("r deal --readers 1 --apply").contains("misfiled")
      expect read_file("r/packets/Carmen/meals/letters/scan.txt") == "About the clinic."
      expect not output_of("r status").contains("misfiled")
    },
  )
}

test "a document that was shared by mistake can be taken back" with scenarios {
  with_dealt_round(() => {
    write_file("r/share.txt", "proposal.txt")
    _ = output_of("r deal --apply")
    expect read_file("r/packets/Cy/garden/letters/mayor.txt") is none
    expect read_file("r/packets/Cy/garden/proposal.txt") == "Beans"
  })
}

test "a document that's taken back leaves no renamed or half-written copy" with scenarios {
  (name, text) = each(
    ("support.txt", "I approve"),
    ("letters/.mayor.txt.00541119134fd259.saving~", "I app"),  // as a kill leaves it
  )
  with_dealt_round(() => {
    write_file("r/packets/Cy/garden/{name}", text)
    write_file("r/share.txt", "proposal.txt")
    _ = output_of("r deal --apply")
    expect packet_files().filter(path => path.starts_with("Cy/")) == ["Cy/garden/proposal.txt"]
  })
}

test "a reader's file in the way of a copy is kept and reported, and holds up no other"
    with scenarios {
  obstacle = each("r/packets/Ben/garden/letters", "r/packets/Ben/garden/letters/mayor.txt/mine.txt")
  with_dealt_round(() => {
    write_file(obstacle, "Mine")
    ended = run_command("r withdraw Ada --apply")
    expect ended.exit_code == 3
    expect ended.stdout.ends_with("""
      NOT COPIED: rename what's in the way in the packet, and run `deal --apply`
        Ben  garden/letters/mayor.txt

      Applied. Copied 2 documents.

      """)
    expect read_file(obstacle) == "Mine"
    expect read_file("r/packets/Ben/garden/proposal.txt") == "Beans"
    expect run_command("r status").exit_code == 3
  })
}
