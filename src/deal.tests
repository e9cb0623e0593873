import ./round { Application, Limit, Pages, Reader }

// Ada has a conflict with the only application.
fn small_round() -> Round {
  Round {
    applications: Map.of_pairs([
      ("choir", Application { pages: 10, parties: [["choir"], ["st", "marks"]] }),
    ]),
    readers: Map.of_pairs([
      ("Ada", Reader { connections: ["rotary", "stmarks"] }),
      ("Ben", Reader {}),
      ("Cy", Reader {}),
      ("Di", Reader {}),
    ]),
  }
}

fn finished_by(readers: [Text], required: Required) -> Deal {
  panel: Panel = Map.of(readers, reader => (reader, Progress.finished))
  Deal { required, panels: Map.of_pairs([("choir", panel)]) }
}

fn seated(was: Deal, proposed: List<Text>, noted: [Text] = []) -> List<Text> {
  reviews = Set.of(noted.map(reader => Review { reader, application: "choir" }))
  now = settle(small_round(), was, reviews, true, all_pairings(proposed, ["choir"]))
  now.panels.values().flat_map(panel => panel.keys())
}

test "a fair proposal is followed" {
  expect seated(Deal { required: 2 }, ["Di", "Cy"]) == ["Di", "Cy"]
}

test "a proposal can't seat a conflicted, repeated, unknown, withdrawn or extra reader" {
  expect seated(Deal { required: 2 }, ["Ada", "Di", "Di", "Zed"]) == ["Di", "Ben"]
  expect seated(Deal { required: 1, withdrawn: ["Di"] }, ["Di", "Cy", "Ben"]) == ["Cy"]
}

test "an application is short only when it runs out of readers" {
  round = small_round()
  expect settle(round, Deal { required: 3 }, Set(), true, []).short_applications(round).is_empty()
  expect settle(round, Deal { required: 4 }, Set(), true, []).short_applications(round) == ["choir"]
}

test "a finished review outlasts a proposal and a withdrawal, but not a conflict" {
  expect seated(finished_by(["Cy"], 1), ["Di"]) == ["Cy"]
  expect seated(Deal { ..finished_by(["Cy"], 1), withdrawn: ["Cy"] }, ["Di"]) == ["Cy"]
  expect seated(finished_by(["Ada"], 1), ["Di"]) == ["Di"]
}

test "the required number can't drop below the finished reviews" {
  expect seated(finished_by(["Ben", "Cy"], 1), []) fails TooManyFinished { application: "choir" }
}

fn held_by(readers: [Text], required: Required) -> Deal {
  panel: Panel = Map.of(readers, reader => (reader, Progress.unfinished))
  Deal { required, panels: Map.of_pairs([("choir", panel)]) }
}

test "notes outlast a proposal, but not a conflict, a withdrawal or a surplus of readers" {
  expect seated(held_by(["Ben", "Cy"], 2), ["Di", "Ben"], noted: ["Cy"]) == ["Cy", "Di"]
  expect seated(held_by(["Ada"], 1), ["Di"], noted: ["Ada"]) == ["Di"]
  expect seated(Deal { ..held_by(["Cy"], 1), withdrawn: ["Cy"] }, ["Di"], noted: ["Cy"]) == ["Di"]
  expect seated(held_by(["Ben", "Cy", "Di"], 1), ["Ben"], noted: ["Cy", "Di"]) == ["Cy"]
}

test "notes on an application that a reader wasn't dealt don't earn them a seat" {
  expect seated(held_by(["Ben"], 1), ["Ben"], noted: ["Cy"]) == ["Ben"]
}

// Ben held all three applications, which have 10, 20 and 30 pages. Cy has no limit.
fn kept_by_ben(
  limit: Limit,
  proposed: [Text],
  noted: [Text] = [],
  finished: [Text] = [],
) -> List<Text> {
  pages: List<(Text, Pages)> = [("a", 10), ("b", 20), ("c", 30)]
  round = Round {
    applications: Map.of(pages, ((name, count)) => (name, Application { pages: count })),
    readers: Map.of_pairs([("Ben", Reader { limit }), ("Cy", Reader {})]),
  }

  var was = Deal { required: 1 }
  for name, _ in round.applications {
    was.panels[name] = Map.of_pairs([("Ben", Progress.unfinished)])
  }

  for name in finished { was.mark("Ben", name, :finished) }

  now = settle(
    round,
    was,
    Set.of(all_pairings(["Ben"], noted)),
    false,
    all_pairings(["Ben"], proposed),
  )
  expect now.short_applications(round).is_empty()
  now.packet("Ben")
}

test "a proposal chooses what stays within a limit, but can't exceed it or drop what fits" {
  expect kept_by_ben(30, ["c"]) == ["c"]
  expect kept_by_ben(30, ["b", "c", "a"]) == ["a", "b"]
  expect kept_by_ben(40, ["c"]) == ["a", "c"]
  expect kept_by_ben(60, []) == ["a", "b", "c"]
}

test "within a limit, notes come before a proposal, and a finished review stays even above it" {
  expect kept_by_ben(30, ["c"], noted: ["b"]) == ["a", "b"]
  expect kept_by_ben(25, ["c"], noted: ["c"]) == ["a"]
  expect kept_by_ben(45, ["b"], noted: ["b"], finished: ["c"]) == ["a", "c"]
  expect kept_by_ben(0, ["a"], finished: ["c"]) == ["c"]
}
