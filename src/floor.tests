import ./helpers { build_of, list }

fn workspace_of(floor: Str, candidates: [Str]) -> Workspace {
  Workspace(list(floor), candidates.map(words => build_of(words)))
}

const catalog = list("LET@1 ROUND@1 ROUND@2 ROUND@10 SUM@1")

test "a function is enabled only when every editor has the same behavior" {
  expect workspace_of("", ["SUM@1 ROUND@1", "SUM@1 ROUND@2"]).enabled(catalog) == list("SUM@1")
  expect workspace_of("", ["ROUND@1 ROUND@2", "ROUND@2"]).enabled(catalog) == list("ROUND@2")
}

test "nothing is enabled without an editor, or before it's published" {
  expect workspace_of("", []).enabled(catalog).is_empty()
  expect workspace_of("", ["BETA@1"]).enabled(catalog).is_empty()
}

test "an installation below the floor holds nothing back" {
  expect workspace_of("LET@1", ["LET@1 SUM@1", "ROUND@1"]).enabled(catalog) == list("LET@1 SUM@1")
}

test "a correction doesn't stand in for the behavior that a workbook uses" {
  loaded = workspace_of("LET@1 ROUND@1 SUM@1", ["LET@1 ROUND@1 SUM@1"])
  expect loaded.instructions(catalog, build_of("ROUND@2 SUM@1"), :editor, false) == Instructions {
    read_only: true,
    reason: :lacks_behaviors,
    lacks: list("LET@1 ROUND@1"),
    writable: [],
  }
}

test "viewers and the retired are read-only even if they lack nothing" {
  (loaded, build) = (workspace_of("SUM@1", ["SUM@1"]), build_of("SUM@1"))
  expect loaded.instructions(catalog, build, :editor, false).writable == list("SUM@1")
  expect loaded.instructions(catalog, build, :viewer, false).reason == :viewer
  expect loaded.instructions(catalog, build, :editor, true).reason == :retired
}

test "what's held back is the newest behavior that some editors have and others don't" {
  expect workspace_of("", ["ROUND@1", "ROUND@2", "ROUND@10"]).held_back(catalog) == list("ROUND@10")
  expect workspace_of("", ["ROUND@1 ROUND@2", "ROUND@1"]).held_back(catalog) == list("ROUND@2")
  expect workspace_of("", ["ROUND@1 ROUND@2", "ROUND@2"]).held_back(catalog).is_empty()
  expect workspace_of("", ["SUM@1 BETA@1", "SUM@1"]).held_back(catalog).is_empty()
}
