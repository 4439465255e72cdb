// What an installation sends when it checks in.
import json { Json }
import ./catalog { Behaviors }
import ./floor { Role }
import ./names { Id }

type WorkspaceRoles = Map<Id, Role> where it.size <= 100, "must have at most 100 workspaces"

// The limit is the largest whole number that every JSON reader keeps exact.
type Sequence = Int where 1 <= it <= 9_007_199_254_740_991

// It replaces the last one, so an installation leaves a workspace by leaving it out.
pub data CheckIn { supports: Behaviors, workspaces: WorkspaceRoles, sequence: Sequence? }
pub CheckIn is Json

pub spec fn CheckIn.supports_just(self, behaviors: Set<Text>) -> Bool {
  every behavior: Text {
    behaviors.has(behavior) == any listed in @supports { listed == behavior }
  }
}

pub fn CheckIn.behaviors(self) -> Set<Text> {
  claim @supports_just(result)

  var behaviors = Set<Text>()
  for behavior in @supports { behaviors.add(behavior) }
  behaviors
}

pub spec fn CheckIn.joins_just(self, roles: Map<Text, Role>) -> Bool {
  (every workspace, role in @workspaces { roles.get(workspace) == role })
    and every workspace, _ in roles {
      any listed, _ in @workspaces { listed == workspace }
    }
}

pub fn CheckIn.roles(self) -> Map<Text, Role> {
  claim @joins_just(result)

  var roles = Map<Text, Role>()
  for workspace, role in @workspaces { roles[workspace] = role }
  roles
}
