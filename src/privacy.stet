// Proves that one customer's rows make no difference to what another is told about a workspace.
// Nothing calls this code.
import error
import ./access
import ./holdouts { is_holdout }
import ./state { State, UseKey }
import ./workspaces { active_build, is_enabled, is_held_back, is_offered, is_required }

// The two have the same catalog, and the same rows of this customer. Any others may differ.
spec fn look_alike(a: State, b: State, customer: Str) -> Bool {
  (every behavior: Text { a.catalog.row(behavior) == b.catalog.row(behavior) })
    and (every id: Text {
      identical(a.installations.row((customer, id)), b.installations.row((customer, id)))
        and identical(a.builds.row((customer, id)), b.builds.row((customer, id)))
        and identical(a.rollouts.row((customer, id)), b.rollouts.row((customer, id)))
    })
    and every key: UseKey { key.0 != customer or a.uses.row(key) == b.uses.row(key) }
}

// The claims on instructions, summaries and the check on a use say what they are in these terms.
pub proof fn others_change_no_workspace(a: State, b: State, customer: Str, workspace: Str) {
  require look_alike(a, b, customer)
  claim every behavior: Text {
    is_required(a, customer, workspace, behavior) == is_required(b, customer, workspace, behavior)
      and is_enabled(a, customer, workspace, behavior)
        == is_enabled(b, customer, workspace, behavior)
      and is_held_back(a, customer, workspace, behavior)
        == is_held_back(b, customer, workspace, behavior)
  }

  claim every id: Text {
    identical(active_build(a, customer, workspace, id), active_build(b, customer, workspace, id))
      and is_holdout(a, customer, workspace, id) == is_holdout(b, customer, workspace, id)
  }

  prove every behavior: Text {
    is_required(a, customer, workspace, behavior) == is_required(b, customer, workspace, behavior)
  }

  prove every id: Text {
    identical(active_build(a, customer, workspace, id), active_build(b, customer, workspace, id))
  }
}

type Outcome = admitted(Text) | refused(error.Error)

fn outcome_of(state: State, caller_id: Str, workspace: Str) -> Outcome {
  :admitted(access.customer_for_workspace(state, caller_id, workspace) catch refusal {
    return :refused(refusal)
  })
}

// Nor do they change whether a caller may see a workspace, or the words of a refusal.
pub fn others_change_no_refusal(
  a: State,
  b: State,
  caller_id: Str,
  workspace: Str,
) -> ProofOnly<Bool> fails nothing {
  claim result

  account = a.accounts.get(caller_id) else return proof_only(true)
  (first, second) = (outcome_of(a, caller_id, workspace), outcome_of(b, caller_id, workspace))
  proof_only(
    not (look_alike(a, b, account.customer) and identical(b.accounts.row(caller_id), some(account)))
      or identical(first, second)
  )
}
