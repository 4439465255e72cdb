import ./cohorts { Cohort }
import ./helpers { cohort }

fn fleet_of(take cohorts: List<Cohort>) -> Fleet { Fleet(cohorts, ["R@1", "R@2", "R@3"]) }

test "an old behavior is needed until its installations share one newer behavior" {
  newer: List<Text> = ["R@2", "R@3"]
  expect assess("R@1", newer, 0, 0, fleet_of([cohort("R@1 R@2", 5), cohort("R@1 R@3", 7)]))
    == Demand { status: :needed, workbooks: 0, rollouts: 0, successor: "R@3", waiting: 5 }
  expect assess("R@1", newer, 0, 0, fleet_of([
    cohort("R@1 R@2", 5),
    cohort("R@1 R@2 R@3", 7),
    cohort("SUM@1", 1),
  ]))
    == Demand { status: :no_longer_needed, workbooks: 0, rollouts: 0, successor: "R@2", waiting: 0 }
}

expect assess("R@1", ["R@2"], 1, 0, fleet_of([])).status == :needed
expect assess("R@1", ["R@2"], 0, 1, fleet_of([])).status == :needed
expect assess("R@1", [], 0, 0, fleet_of([])).status == :current
