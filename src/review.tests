test "decisions read back as they were saved" (verdicts: List<(Case, Verdict)>) {
  var decisions = Decisions()
  for (case, verdict) in verdicts { decisions.set(case, verdict) }
  expect Decisions.decode(decisions.encode()) == decisions
}
