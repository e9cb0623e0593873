const sample = "# For reviewers\r\nproposal.pdf\r\n\r\nbudget*.xlsx\r\nletters/*\r\nphotos/**\r\n"

test "listed documents are shared" {
  path =
    each("proposal.pdf", "Proposal.PDF", "budget 2027.xlsx", "letters/mayor.doc", "photos/a/b.jpg")
  expect ShareList.parse(sample).shares(path)
}

test "everything else is withheld, even under a listed name in another folder" {
  path = each(
    "bank.pdf",
    "proposal.pdf.comments",
    "private/proposal.pdf",
    "budgets/salaries.xlsx",
    "letters/private/referee.doc",
    "letters/.DS_Store",
    "old/letters/mayor.doc",
  )
  expect not ShareList.parse(sample).shares(path)
}

test "an empty list shares nothing" { expect not ShareList.parse("").shares("proposal.pdf") }

test "a line that's meant to exclude is refused, and not ignored" {
  expect ShareList.parse("*.pdf\n!bank.pdf") fails Refusal { .. }
}

test "two stars only enter subfolders as a whole part of the path" {
  expect ShareList.parse(each("letters/**/*.txt", "letters/**")).shares("letters/board/chair.txt")
  expect not ShareList.parse("letters/**.txt").shares("letters/board/chair.txt")
}
