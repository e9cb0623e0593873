// How the lists' connections, parties and subjects are read, with commas or without.
import server/scenarios { CommandResult, run_command, write_file }
import ./helpers { expect_every_command, output_of, refused, write_readers_and_limits }
import ./rounds { readers, with_dealt_round, with_lists }

test "a title or a second name in a party hides no conflict" with scenarios {
  with_lists(
    [
      "choir,30,arts,Ann Lee and Bob Ray",
      "clinic,10,health,Ruth Okafor; Joann Lee",
      "meals,20,food,Dr. Ruth Okafor (chair); Ann Leeson",
    ],
    ["Ada,,Ann Lee", "Carmen,,Ruth Okafor"],
    () => {
      expect output_of("r deal --readers 1") == """
        Changes to 2 packets
          Ada     + clinic  10 pages
          Ada     + meals   20 pages
          Carmen  + choir   30 pages

        Documents
          shared  proposal.txt  in 3 applications

        Conflicts
          Ada     may not read choir
          Carmen  may not read clinic, meals

        Packets
          Reader  Pages  Applications  In their subjects  Finished
          Ada        30             2                  0         0
          Carmen     30             1                  0         0

        This is a preview, with 3 documents to copy. Add --apply to carry it out.

        """
    },
  )
}

fn comma_refused(line: Int, connection: Str, application: Str) -> CommandResult {
  refused(
    "readers.csv, line {line}: the connection \"{connection}\" has a comma that may hide a "
      + "conflict with {application}. "
      + "Put semicolons between names, or leave out the comma if it's one name"
  )
}

test "every command refuses a connection whose comma may hide a conflict" with scenarios {
  connection = each("St Marks, Rotary Club?", "St Marks, garden", "St Marks, garden?")
  with_dealt_round(() => {
    write_file("r/readers.csv", readers.replace("Ben,food,", "Ben,food,\"{connection}\""))
    expect_every_command(comma_refused(3, connection, "choir"))
  })
}

test "the refusal of a comma names an application that only a part would bar" with scenarios {
  people: [Str] = ["choir,10,arts,Tom Reyes", "clinic,10,health,Ruth Okafor"]
  church: [Str] = [`choir,10,arts,"St Marks, Tom Reyes"`, "pantry,10,food,St Marks"]
  firms: [Str] = [`choir,10,arts,"Songs, Inc."`, `clinic,10,health,"Acme, Inc."`]
  (rows, connection, hidden) = each(
    (people, "Ruth Okafor, Rotary Club?", "clinic"),
    (people, "Ruth Okafor, Tom Reyes", "choir"),
    (people, "Ruth Okafor, Tom Reyes?", "choir"),
    (church, "St Marks, Tom Reyes", "pantry"),
    (firms, "Acme, Inc.", "choir"),
  )
  with_lists(rows, ["Ada,arts,", "Carmen,health,\"{connection}\""], () => {
    expect run_command("r deal --readers 1 --apply") == comma_refused(3, connection, hidden)
  })
}

test "a connection that hides nothing is accepted, with its comma or without" with scenarios {
  (choir_party, clinic_party, connections) = each(
    ("Tom Reyes", "Ruth Okafor", "Ruth Okafor, Rotary Club?; clinic"),
    ("Songs, Inc.", "Acme, Inc.", "Acme Inc."),
    ("Tom Reyes", "Acme, Inc.", "Acme, Inc."),
  )
  with_lists(
    ["choir,10,arts,\"{choir_party}\"", "clinic,10,health,\"{clinic_party}\""],
    ["Ada,arts,", "Carmen,health,\"{connections}\""],
    () => {
      expect output_of("r deal --readers 1") == """
        Changes to 2 packets
          Ada     + clinic  10 pages
          Carmen  + choir   10 pages

        Documents
          shared  proposal.txt  in 2 applications

        Conflicts
          Carmen  may not read clinic

        Packets
          Reader  Pages  Applications  In their subjects  Finished
          Ada        10             1                  0         0
          Carmen     10             1                  0         0

        This is a preview, with 2 documents to copy. Add --apply to carry it out.

        """
    },
  )
}

test "a stray comma before a question mark isn't taken to hide a conflict" with scenarios {
  with_lists(["choir,10,,Tom Reyes", `clinic,10,,"Ruth Okafor,"`, "garden,10,,"], [], () => {
    write_readers_and_limits(["José,,,10", `Ben,,"Tom Reyes,?",10`])
    expect run_command("r deal --readers 1 --apply") == CommandResult {
      exit_code: 3,
      stdout: """
        Changes to 2 packets
          José  + choir   10 pages
          Ben   + clinic  10 pages

        Documents
          shared  proposal.txt  in 3 applications

        Conflicts
          Ben  may not read choir

        Packets
          Reader  Pages  Limit  Applications  In their subjects  Finished
          José       10     10             1                  0         0
          Ben        10     10             1                  0         0

        SHORT OF READERS
          garden  has 0 of 1 reader  no room: José, Ben

        Applied. Copied 2 documents.

        """,
    }
  })
}

test "commas separate subjects in both lists" with scenarios {
  with_lists(
    [`choir,10,"arts, youth",`, "clinic,10,health,"],
    [`Ada,"health, food",`, "Carmen,youth,"],
    () => {
      expect output_of("r deal --readers 1") == """
        Changes to 2 packets
          Ada     + clinic  10 pages
          Carmen  + choir   10 pages

        Documents
          shared  proposal.txt  in 2 applications

        Packets
          Reader  Pages  Applications  In their subjects  Finished
          Ada        10             1                  1         0
          Carmen     10             1                  1         0

        This is a preview, with 2 documents to copy. Add --apply to carry it out.

        """
    },
  )
}
