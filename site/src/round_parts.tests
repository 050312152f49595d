// No scene can have an earlier release's round, so slow/upgrade_work.py tries that on real builds.
test "an auditor whose last work isn't known is only said not to have finished" {
  expect describe(Activity.unknown) == "not finished" and describe(none) == "not finished"
}
