// These tests run the real main on a simulated machine.
import server/scenarios { CommandResult, run_command, start_command, write_file }

const applications = """
  application,pages,subjects,parties
  choir,10,arts,St Marks
  garden,10,food,
  pantry,20,food,St Marks

  """

const readers = """
  reader,subjects,connections
  Ada,arts,
  Ben,food,
  Cy,food,St Marks
  Di,food,

  """

// Runs a test's commands on a machine that has a small round in the folder r.
fn with_round(scene: fn()) {
  scenarios.run(
    main,
    autostart: false,
    files: [
      ("r/applications.csv", applications),
      ("r/readers.csv", readers),
      ("r/share.txt", "proposal.txt\nletters/*\n"),
      ("r/applications/choir/proposal.txt", "Songs"),
      ("r/applications/choir/bank.txt", "Account 1234"),
      ("r/applications/garden/proposal.txt", "Beans"),
      ("r/applications/garden/letters/mayor.txt", "I approve"),
      ("r/applications/pantry/proposal.txt", "Shelves"),
    ],
    scene,
  )
}

fn refused(message: Str) -> CommandResult {
  CommandResult { exit_code: 1, stderr: "dealer: {message}\n" }
}

test "a preview shows each packet, the conflicts and the loads" with scenarios {
  with_round(() => {
    expect run_command("r deal --readers 2") == CommandResult {
      stdout: """
        Changes to 4 packets
          Ada  + choir   10 pages
          Ada  + garden  10 pages
          Ben  + choir   10 pages
          Ben  + pantry  20 pages
          Cy   + garden  10 pages
          Di   + pantry  20 pages

        Documents
          shared    letters/mayor.txt  in 1 application
          shared    proposal.txt       in 3 applications
          withheld  bank.txt           in 1 application

        Conflicts
          Cy  may not read choir, pantry

        Packets
          Reader  Pages  Applications  In their subjects
          Ada        20             2                  1
          Ben        30             2                  1
          Cy         10             1                  1
          Di         20             1                  1

        """,
    }
  })
}

test "applications that run out of readers are reported short" with scenarios {
  with_round(() => {
    preview = run_command("r deal --readers 4")
    expect preview.exit_code == 3
    expect preview.stdout.contains(
      "SHORT OF READERS\n  choir   has 3 of 4 readers\n  pantry  has 3 of 4 readers\n"
    )
  })
}

test "mistakes on the command line" with scenarios {
  with_round(() => {
    expect run_command("x deal") == refused("x: no such file or folder")
    expect run_command("r deal --readers 0").exit_code == 2
    expect run_command("--help").stdout.contains("usage")
  })
}

test "a reader that goes away ends the tool with 141" with scenarios {
  with_round(() => {
    process = start_command("r deal")
    process.close_output()
    expect process.wait_for_exit(1m) == 141
  })
}

test "the list and the folders have to agree, and each needs something to read" with scenarios {
  with_round(() => {
    write_file("r/applications.csv", applications + "zoo,5,,\n")
    expect run_command("r deal") == refused("r/applications/zoo: no such file or folder")

    write_file("r/applications/zoo/bank.txt", "Account 99")
    expect run_command("r deal") == refused("applications/zoo has no document that share.txt lists")

    write_file("r/applications.csv", applications)
    expect run_command("r deal") == refused("applications/zoo isn't listed in applications.csv")
  })
}
