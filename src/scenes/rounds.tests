// The rounds that the scenes start from. Each is in the folder r of a simulated machine, where
// commands run the real main.
import server/scenarios { write_file }
import ../main
import ./helpers { output_of, write_readers, write_readers_and_limits }

pub const applications = """
  application,pages,subjects,parties
  choir,10,arts,St Marks
  garden,10,food,
  pantry,20,food,St Marks

  """

pub const readers = """
  reader,subjects,connections
  Ada,arts,
  Ben,food,
  Cy,food,St Marks
  Di,food,

  """

// Runs a test's commands on a machine that has a small round in the folder r.
pub fn with_round(scene: fn()) {
  scenarios.run(
    main.main,
    autostart: false,
    files: [
      ("r/applications.csv", applications),
      ("r/readers.csv", readers),
      ("r/share.txt", "proposal.txt\nletters/*\n"),
      ("r/applications/choir/proposal.txt", "Songs"),
      ("r/applications/choir/bank.txt", "Account 1234"),
      ("r/applications/garden/proposal.txt", "Beans"),
      ("r/applications/garden/letters/mayor.txt", "I approve"),
      ("r/applications/pantry/proposal.txt", "Shelves"),
    ],
    scene,
  )
}

// Starts with this deal. Ada: choir, garden. Ben: choir, pantry. Cy: garden. Di: pantry.
pub fn with_dealt_round(scene: fn()) {
  with_round(() => {
    _ = output_of("r deal --readers 2 --apply")
    scene()
  })
}

// Runs a test's commands on a round that has just these rows in its lists.
pub fn with_lists(application_rows: [Str], reader_rows: [Str], scene: fn()) {
  scenarios.run(main.main, autostart: false, files: [("r/share.txt", "proposal.txt\n")], () => {
    write_file(
      "r/applications.csv",
      "application,pages,subjects,parties\n" + application_rows.join("\n"),
    )
    write_readers(reader_rows)
    for row in application_rows {
      name = row.cut(',').0
      write_file("r/applications/{name}/proposal.txt", "About the {name}.")
    }

    scene()
  })
}

// Starts with this deal. Ada: choir, clinic. Ben: clinic, garden. Carmen: choir, garden.
pub fn with_three_packets(scene: fn()) {
  rows: [Str] = [
    "choir,10,arts,Town Choir",
    "clinic,30,health,Valley Clinic",
    "garden,20,food,Elm Street Neighbors",
  ]
  with_lists(rows, ["Ada,arts; health,", "Ben,health; food,", "Carmen,arts; food,"], () => {
    for name in ["choir", "clinic", "garden"] {
      write_file("r/applications/{name}/proposal.txt", "{name} proposal")
      write_file("r/applications/{name}/bank.txt", "account number")
    }

    expect output_of("r deal --readers 2 --apply") == """
      Changes to 3 packets
        Ada     + choir   10 pages
        Ada     + clinic  30 pages
        Ben     + clinic  30 pages
        Ben     + garden  20 pages
        Carmen  + choir   10 pages
        Carmen  + garden  20 pages

      Documents
        shared    proposal.txt  in 3 applications
        withheld  bank.txt      in 3 applications

      Packets
        Reader  Pages  Applications  In their subjects  Finished
        Ada        40             2                  2         0
        Ben        50             2                  2         0
        Carmen     30             2                  2         0

      Applied. Copied 6 documents.

      """
    scene()
  })
}

// Starts with one application, which Ada and Ben both hold.
pub fn with_clinic(scene: fn()) {
  with_lists(["clinic,10,health,Ruth Okafor"], ["Ada,,", "Ben,,"], () => {
    write_file("r/share.txt", "proposal.txt\nbudget.txt\n")
    expect output_of("r deal --readers 2 --apply").ends_with("Applied. Copied 2 documents.\n")
    scene()
  })
}

// A list of readers in which Ben has a conflict with the clinic, and Dev can take it over.
pub const ben_barred = "reader,subjects,connections\nAda,,\nBen,,Ruth Okafor\nDev,,\n"

pub const second_copy = "r/packets/Ben/clinic/proposal (new).txt"

// Ben wrote on the clinic's proposal, and has been given its revision as well.
pub fn with_second_copy(scene: fn()) {
  with_clinic(() => {
    write_file("r/packets/Ben/clinic/proposal.txt", "Who drives?")
    write_file("r/applications/clinic/proposal.txt", "Revised")
    _ = output_of("r deal --apply")
    scene()
  })
}

// Ben was dealt the choir and the clinic, and has just declared a conflict with the clinic.
pub fn with_late_conflict(scene: fn()) {
  with_lists(["choir,10,arts,Tom Reyes", "clinic,20,health,Ruth Okafor"], ["Ben,,"], () => {
    _ = output_of("r deal --readers 1 --apply")
    write_file("r/readers.csv", "reader,subjects,connections\nAda,,\nBen,,Ruth Okafor\n")
    scene()
  })
}

// An earlier release dealt the choir to Mary Jo, and the clinic to Mary-Jo.
pub fn with_both_spellings(scene: fn()) {
  with_lists(["choir,5,,", "clinic,5,,"], ["Mary Jo,,", "Mary-Jo,,", "Ben,,"], () => {
    write_file(
      "r/deal.json",
      `{"deal": {"required": 1, "withdrawn": [], "panels": `
        + `{"choir": {"Mary Jo": "unfinished"}, "clinic": {"Mary-Jo": "unfinished"}}}, `
        + `"editions": []}`,
    )
    _ = output_of("r deal --apply")
    scene()
  })
}

// Starts with four applications of 75 pages in all, which Ben holds. That's just his limit.
pub fn with_full_packet(scene: fn()) {
  with_lists(
    ["choir,30,arts,", "clinic,20,health,", "garden,15,nature,", "meals,10,food,"],
    [],
    () => {
      write_readers_and_limits(["Ben,,,75"])
      expect output_of("r deal --readers 1 --apply") == """
        Changes to 1 packet
          Ben  + choir   30 pages
          Ben  + clinic  20 pages
          Ben  + garden  15 pages
          Ben  + meals   10 pages

        Documents
          shared  proposal.txt  in 4 applications

        Packets
          Reader  Pages  Limit  Applications  In their subjects  Finished
          Ben        75     75             4                  0         0

        Applied. Copied 4 documents.

        """
      scene()
    },
  )
}

// Ben has finished one review and written on another, and his limit has dropped to 55.
pub fn with_lowered_limit(scene: fn()) {
  with_full_packet(() => {
    write_readers_and_limits(["Ben,,,55", "Dev,,,"])
    expect output_of("r finish Ben choir") == "Ben has finished 1 of 4 reviews.\n"
    write_file("r/packets/Ben/garden/notes.txt", "Who waters it?")
    scene()
  })
}
