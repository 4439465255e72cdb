// The rules of one workspace, on plain values: who may edit it, and what they may write.
import json { Json }
import ./behavior { corrects, newest }

// The behaviors that an installation can calculate. Those on the same build share one.
pub type Profile = Frozen<Set<Text>>

// What an installation says that it does in a workspace.
pub type Role = editor | viewer
pub Role is Json

pub type ReadOnlyReason = lacks_behaviors | retired | viewer

pub type Workspace {
  pub readonly floor: List<Text>,       // what its workbooks and enforced rollouts require
  pub readonly editors: List<Profile>,  // its active editors' profiles
}
  // Every active editor can calculate every workbook.
  claim every editor in @editors { supports_all(editor, @floor) }

pub spec fn supports_all(profile: Profile, behaviors: [Text]) -> Bool {
  every behavior in behaviors { profile.has(behavior) }
}

fn has_all(profile: Profile, behaviors: [Text]) -> Bool {
  behaviors.all(behavior => profile.has(behavior))
}

pub fn lacking(profile: Profile, wanted: [Text]) -> List<Text> {
  claim every behavior in wanted { profile.has(behavior) or result.has(behavior) }
  claim every behavior in result { wanted.has(behavior) and not profile.has(behavior) }
  claim result.is_empty() == supports_all(profile, wanted)

  wanted.filter(behavior => not profile.has(behavior))
}

// `candidates` are those who ask to edit and aren't retired. One that's below the floor is
// read-only, so it has no say in what the others may write.
pub fn Workspace.new(take floor: List<Text>, candidates: [Profile]) -> Workspace {
  claim result.floor == old floor
  claim every profile in candidates {
    if supports_all(profile, result.floor) {
      any editor in result.editors { identical(editor, profile) }
    }
  }

  claim every editor in result.editors {
    any profile in candidates { identical(editor, profile) }
  }

  editors = candidates.filter(profile => has_all(profile, floor))
  Workspace { floor, editors }
}

// A workspace with no active editor has nothing enabled.
pub spec fn Workspace.is_enabled(self, behavior: Str) -> Bool {
  @editors.size > 0 and every editor in @editors { editor.has(behavior) }
}

pub fn Workspace.enabled(self, published: [Text]) -> List<Text> {
  claim every behavior in result { published.has(behavior) and @is_enabled(behavior) }
  claim every behavior in published {
    if @is_enabled(behavior) { result.has(behavior) }
  }

  if @editors.is_empty() { return [] }

  // Going by profile, and not by behavior, keeps each one in the processor's cache.
  var common = copy published
  for editor in @editors { common.retain(behavior => editor.has(behavior)) }
  common
}

pub spec fn Workspace.is_offered(self, behavior: Str) -> Bool {
  any editor in @editors { editor.has(behavior) }
}

pub spec fn Workspace.is_wanted(self, behavior: Str, published: [Text]) -> Bool {
  published.has(behavior)
    and @is_offered(behavior)
    and not any other in published { @is_offered(other) and corrects(other, behavior) }
}

// For each function, the newest behavior that any active editor has, unless they all have it. So
// nobody is blamed for dropping an old behavior, or for one that's too new for anyone to have.
pub fn Workspace.held_back(self, published: [Text]) -> List<Text> {
  claim every behavior in result { not @is_enabled(behavior) }
  claim every behavior: Text {
    result.has(behavior) == (@is_wanted(behavior, published) and not @is_enabled(behavior))
  }

  wanted = @wanted(published)
  enabled = Set.of(@enabled(wanted))
  wanted.filter(behavior => not enabled.has(behavior))
}

fn Workspace.wanted(self, published: [Text]) -> List<Text> {
  claim every behavior: Text { result.has(behavior) == @is_wanted(behavior, published) }

  offered = published.filter(behavior => @editors.any(editor => editor.has(behavior)))
  prove every behavior in offered { published.has(behavior) and @is_offered(behavior) }

  newest(offered)
}

// `profile` is a candidate's.
pub fn Workspace.is_holdout(self, profile: Profile, held_back: [Text]) -> Bool {
  claim result == (supports_all(profile, @floor) and not supports_all(profile, held_back))

  not has_all(profile, held_back) and has_all(profile, @floor)
}

// What one installation is told about one workspace.
pub data Instructions {
  read_only: Bool,
  reason: ReadOnlyReason?,
  lacks: List<Text>,
  writable: List<Text>,
}

pub Instructions is Json

pub fn Workspace.instructions(
  self,
  published: [Text],
  profile: Profile,
  role: Role,
  is_retired: Bool,
) -> Instructions {
  claim result.read_only == (is_retired or role == :viewer or not supports_all(profile, @floor))
  claim result.lacks == lacking(profile, @floor)
  claim if result.read_only {
    result.writable.is_empty()
  } else {
    result.writable == @enabled(published)
  }

  // Nobody is told to write what an active editor can't calculate.
  claim every behavior in result.writable {
    every editor in @editors { editor.has(behavior) }
  }

  lacks = lacking(profile, @floor)
  reason = read_only_reason(is_retired, role, not lacks.is_empty())
  writable: List<Text> = if reason is none { @enabled(published) } else { [] }
  Instructions { read_only: reason is not none, reason, lacks, writable }
}

table read_only_reason(is_retired: Bool, role: Role, falls_short: Bool) -> ReadOnlyReason? {
  true  | _       | _     => :retired
  false | :viewer | _     => :viewer
  false | :editor | true  => :lacks_behaviors
  false | :editor | false => none
}
