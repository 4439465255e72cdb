// The rules of one workspace, on plain values: who may edit it, and what they may write.
import bitset { BitSet }
import json { Json }
import ./behavior { corrects, newest }

// The behaviors that an installation can calculate.
pub type Build = Frozen<Set<Text>>

// What an installation says that it does in a workspace.
pub type Role = editor | viewer
pub Role is Json

pub type ReadOnlyReason = lacks_behaviors | retired | viewer

// In every module, a variable of this type is called `loaded`, and `workspace` is a workspace's id.
pub type Workspace {
  pub readonly floor: List<Text>,     // what its workbooks and enforced rollouts require
  pub readonly editors: List<Build>,  // its active editors' builds
}
  // Every active editor can calculate every workbook.
  claim every editor in @editors { supports_all(editor, @floor) }

pub spec fn supports_all(build: Build, behaviors: [Text]) -> Bool {
  every behavior in behaviors { build.has(behavior) }
}

fn has_all(build: Build, behaviors: [Text]) -> Bool {
  behaviors.all(behavior => build.has(behavior))
}

pub fn lacking(build: Build, wanted: [Text]) -> List<Text> {
  claim every behavior in wanted { build.has(behavior) or result.has(behavior) }
  claim every behavior in result { wanted.has(behavior) and not build.has(behavior) }
  claim result.is_empty() == supports_all(build, wanted)

  wanted.filter(behavior => not build.has(behavior))
}

pub spec fn are_positions_lacking(positions: BitSet, build: Build, published: [Text]) -> Bool {
  every at: Int {
    positions.has(at) == (0 <= at < published.size and not build.has(published[at]))
  }
}

// What the build lacks, as positions in `published`. Code that holds one build up against many
// workspaces uses this, so that it looks each behavior up only once.
pub fn positions_lacking(build: Build, published: [Text]) -> BitSet {
  claim are_positions_lacking(result, build, published)

  var positions = BitSet()
  for at, behavior in published {
    if not build.has(behavior) { positions.add(at) }
  }

  positions
}

// `candidates` are those who ask to edit and aren't retired. One that's below the floor is
// read-only, so it has no say in what the others may write.
pub fn Workspace.new(take floor: List<Text>, candidates: [Build]) -> Workspace {
  claim result.floor == old floor
  claim every build in candidates {
    if supports_all(build, result.floor) {
      any editor in result.editors { identical(editor, build) }
    }
  }

  claim every editor in result.editors {
    any build in candidates { identical(editor, build) }
  }

  editors = candidates.filter(build => has_all(build, floor))
  Workspace { floor, editors }
}

// A workspace with no active editor has nothing enabled.
pub spec fn Workspace.is_enabled(self, behavior: Str) -> Bool {
  @editors.size > 0 and every editor in @editors { editor.has(behavior) }
}

pub fn Workspace.enabled(self, published: [Text]) -> List<Text> {
  claim every behavior in result { published.has(behavior) and @is_enabled(behavior) }
  claim every behavior in published {
    if @is_enabled(behavior) { result.has(behavior) }
  }

  if @editors.is_empty() { return [] }

  // Going by build, and not by behavior, keeps each one in the processor's cache.
  var common = copy published
  for editor in @editors { common.retain(behavior => editor.has(behavior)) }
  common
}

pub spec fn Workspace.is_offered(self, behavior: Str) -> Bool {
  any editor in @editors { editor.has(behavior) }
}

pub spec fn Workspace.is_wanted(self, behavior: Str, published: [Text]) -> Bool {
  published.has(behavior)
    and @is_offered(behavior)
    and not any other in published { @is_offered(other) and corrects(other, behavior) }
}

// For each function, the newest behavior that any active editor has, unless they all have it. So
// nobody is blamed for dropping an old behavior, or for one that's too new for anyone to have.
pub fn Workspace.held_back(self, published: [Text]) -> List<Text> {
  claim every behavior in result { not @is_enabled(behavior) }
  claim every behavior: Text {
    result.has(behavior) == (@is_wanted(behavior, published) and not @is_enabled(behavior))
  }

  wanted = @wanted(published)
  enabled = Set.of(@enabled(wanted))
  wanted.filter(behavior => not enabled.has(behavior))
}

fn Workspace.wanted(self, published: [Text]) -> List<Text> {
  claim every behavior: Text { result.has(behavior) == @is_wanted(behavior, published) }

  offered = published.filter(behavior => @editors.any(editor => editor.has(behavior)))
  prove every behavior in offered { published.has(behavior) and @is_offered(behavior) }

  newest(offered)
}

// `build` is a candidate's.
pub fn Workspace.is_holdout(self, build: Build, held_back: [Text]) -> Bool {
  claim result == (supports_all(build, @floor) and not supports_all(build, held_back))

  not has_all(build, held_back) and has_all(build, @floor)
}

// What one installation is told about one workspace.
pub data Instructions {
  read_only: Bool,
  reason: ReadOnlyReason?,
  lacks: List<Text>,
  writable: List<Text>,
}

pub Instructions is Json

pub fn Workspace.instructions(
  self,
  published: [Text],
  build: Build,
  role: Role,
  is_retired: Bool,
) -> Instructions {
  claim result.read_only == (is_retired or role == :viewer or not supports_all(build, @floor))
  claim result.lacks == lacking(build, @floor)
  claim if result.read_only {
    result.writable.is_empty()
  } else {
    result.writable == @enabled(published)
  }

  // Nobody is told to write what an active editor can't calculate.
  claim every behavior in result.writable {
    every editor in @editors { editor.has(behavior) }
  }

  lacks = lacking(build, @floor)
  reason = read_only_reason(is_retired, role, not lacks.is_empty())
  writable: List<Text> = if reason is none { @enabled(published) } else { [] }
  Instructions { read_only: reason is not none, reason, lacks, writable }
}

table read_only_reason(is_retired: Bool, role: Role, falls_short: Bool) -> ReadOnlyReason? {
  true  | _       | _     => :retired
  false | :viewer | _     => :viewer
  false | :editor | true  => :lacks_behaviors
  false | :editor | false => none
}
