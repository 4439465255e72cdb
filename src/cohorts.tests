import ./helpers { cohort }

test "cohorts are merged if they differ only in order or in what isn't published" {
  cohorts = [cohort("R@1 R@2", 5), cohort("R@1", 1), cohort("BETA@1 R@2 R@1", 7)]
  expect merge_alike(cohorts, ["R@1", "R@2"]) == [cohort("R@1 R@2", 12), cohort("R@1", 1)]
}
