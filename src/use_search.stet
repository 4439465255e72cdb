// Finds whether a workspace's workbooks use something that a build lacks, for many builds in turn.
// That's done inside a change, so it remembers the store's answers, and never asks about the same
// behavior in the same workspace twice. A behavior goes by its position in `published`.
import bitset { BitSet }
import ./state { State }

// What the searches so far have found in one workspace.
pub data Findings { used: BitSet = BitSet(), unused: BitSet = BitSet() }

pub spec fn is_used(
  state: State,
  customer: Str,
  workspace: Str,
  published: [Text],
  at: Int,
) -> Bool {
  0 <= at < published.size and state.uses.count_in(:under((customer, workspace, published[at]))) > 0
}

spec fn Findings.is_right(
  self,
  state: State,
  customer: Str,
  workspace: Str,
  published: [Text],
) -> Bool {
  (every at: Int {
    not @used.has(at) or is_used(state, customer, workspace, published, at)
  })
    and every at: Int {
      not @unused.has(at) or not is_used(state, customer, workspace, published, at)
    }
}

pub spec fn are_right(
  findings: Map<Text, Findings>,
  state: State,
  customer: Str,
  published: [Text],
) -> Bool {
  opaque
  every workspace: Text {
    if findings.get(workspace) is some(found) {
      found.is_right(state, customer, workspace, published)
    }
  }
}

pub fn uses_any(
  state: State,
  customer: Str,
  workspace: Str,
  published: [Text],
  wanted: BitSet,
  edit findings: Map<Text, Findings>,
) -> Bool {
  proved require are_right(findings, state, customer, published)
  claim are_right(findings, state, customer, published)
  claim result == any at: Int {
    wanted.has(at) and is_used(state, customer, workspace, published, at)
  }

  findings.get_or_insert(workspace, Findings {})
    .search(state, customer, workspace, published, wanted)
}

fn Findings.search(
  edit self,
  state: State,
  customer: Str,
  workspace: Str,
  published: [Text],
  wanted: BitSet,
) -> Bool {
  proved require @is_right(state, customer, workspace, published)
  claim @is_right(state, customer, workspace, published)
  claim result == any at: Int {
    wanted.has(at) and is_used(state, customer, workspace, published, at)
  }

  if @used.has_any(wanted) { return true }
  var unknown = copy wanted
  unknown.remove_all(@unused)

  // Reading all of a few uses is quicker than asking about many behaviors.
  if state.uses.count_under((customer, workspace)) < unknown.count() {
    @read_uses(state, customer, workspace, published)
    if @used.has_any(wanted) { return true }
  }

  while unknown.first_from(0) is some(next) {
    invariant every at: Int { unknown.has(at) == (wanted.has(at) and not @unused.has(at)) }

    if state.uses.count_under((customer, workspace, published[next])) > 0 {
      @used.add(next)
      return true
    }

    @unused.add(next)
    unknown.remove(next)
  }

  false
}

// `published` has to be in order, or this finds fewer and the search is slower.
fn Findings.read_uses(edit self, state: State, customer: Str, workspace: Str, published: [Text]) {
  proved require @is_right(state, customer, workspace, published)
  claim @is_right(state, customer, workspace, published) and identical(@unused, old @unused)

  keys = state.uses.all().under((customer, workspace)).keys()
  prove every key in keys {
    key.0 == customer and key.1 == workspace and state.uses.row(key) is not none
  }

  for (_, _, behavior, workbook) in keys {
    prove state.uses.row((customer, workspace, behavior, workbook)) is not none
    prove state.uses.count_in(:under((customer, workspace, behavior))) > 0
    at = published.partition_point(it => it < behavior)
    if published.get(at) == behavior { @used.add(at) }
  }
}
