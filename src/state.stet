// The stored data, and the rules that every change to it has to follow.
import error
import server/saved_state { Tx }
import server/store
import ./floor { Build, Role }
import ./standing

// The formula team's rank, as the server library knows it. Everyone else has 0.
pub const team_role = 1

pub type Kind = administrator | installation

// Someone who signs in on a customer's side.
pub data Account { customer: Text, kind: Kind, name: Text, key_hash: Text }

pub data AccountIndexes { key_hash: store.Index<Text>, administrator_of: store.Index<Text> }

pub AccountIndexes is store.Indexes<Text, Account> {
  fn add_keys(edit self, _id: Text, account: Account) {
    @key_hash.add_unique(account.key_hash)
    if account.kind is :administrator { @administrator_of.add(account.customer) }
  }
}

// Its id is its account's.
pub data Installation {
  name: Text,
  build_id: Text? = none,
  workspaces: Map<Text, Role> = Map(),
  last_check_in: Moment? = none,
  highest_sequence: Int = 0,  // of its check-ins, or 0 if none has had a number
  is_retired: Bool = false,

  // The build that it was retired with, which its next check-in copies here from `build_id`.
  retired_with: Text? = none,
} where is_retired or retired_with is none

// The build that a retired installation has to improve on, or none if it has never checked in.
pub fn Installation.baseline(self) -> Text? {
  // Other claims call this, so only this one would notice a mistake in it.
  claim result == if @retired_with is none { @build_id } else { @retired_with }

  @retired_with else @build_id
}

pub fn Installation.reinstated(self) -> Installation {
  Installation { ..self, is_retired: false, retired_with: none }
}

pub data InstallationIndexes {
  build: store.Index<(Text, Text)>,      // by customer, and each build that it refers to
  unretired: store.Index<(Text, Text)>,  // by customer and build, without the retired

  // Those who ask to edit and aren't retired, by customer, workspace and build.
  editing: store.Index<(Text, Text, Text)>,

  // The same without the build, for a list in which a new build mustn't move a row.
  editor_of: store.Index<(Text, Text)>,
}

pub InstallationIndexes is store.Indexes<(Text, Text), Installation> {
  fn add_keys(edit self, key: (Text, Text), installation: Installation) {
    claim if installation.build_id is some(id) { @build.has((key.0, id)) }
    claim every customer: Text, id: Text {
      @unretired.has((customer, id))
        == ((old @unretired).has((customer, id))
          or (key.0 == customer and installation.build_id == id and not installation.is_retired))
    }

    claim every customer: Text, workspace: Text, id: Text {
      @editing.has((customer, workspace, id))
        == ((old @editing).has((customer, workspace, id))
          or (key.0 == customer
            and installation.build_id == id
            and not installation.is_retired
            and installation.workspaces.get(workspace) == :editor))
    }

    claim every customer: Text, workspace: Text {
      @editor_of.has((customer, workspace))
        == ((old @editor_of).has((customer, workspace))
          or (key.0 == customer
            and installation.build_id is not none
            and not installation.is_retired
            and installation.workspaces.get(workspace) == :editor))
    }

    if installation.retired_with is some(id) { @build.add((key.0, id)) }
    build_id = installation.build_id else return
    @build.add((key.0, build_id))
    if installation.is_retired { return }
    @unretired.add((key.0, build_id))
    for workspace, role in installation.workspaces {
      invariant every customer: Text, seen: Text, id: Text {
        @editing.has((customer, seen, id))
          == ((old @editing).has((customer, seen, id))
            or (key.0 == customer
              and build_id == id
              and not _rest.has(seen)
              and installation.workspaces.get(seen) == :editor))
      }

      invariant every customer: Text, seen: Text {
        @editor_of.has((customer, seen))
          == ((old @editor_of).has((customer, seen))
            or (key.0 == customer
              and not _rest.has(seen)
              and installation.workspaces.get(seen) == :editor))
      }

      if role is :editor {
        @editing.add((key.0, workspace, build_id))
        @editor_of.add((key.0, workspace))
      }
    }
  }
}

// The most builds that a customer ever has.
pub const max_builds = 600

// A customer, a workspace, a behavior and a workbook.
pub type UseKey = (Text, Text, Text, Text)

// Which installation first wrote the behavior in the workbook, and when.
pub data Use { id: Text, by: Text, at: Moment }

pub data UseIndexes { behavior: store.Index<Text> }

pub UseIndexes is store.Indexes<UseKey, Use> {
  fn add_keys(edit self, key: UseKey, _use: Use) { @behavior.add(key.2) }
}

// It keeps the administrator's name, since their account may be removed.
pub data Release { by: Text, by_name: Text, at: Moment, reason: Text }

// How many uses a customer may ever record.
pub type UseQuota = Int where 1 <= it <= 10_000_000

// Like a release, it keeps the administrator's name.
pub data Withdrawal { by: Text, by_name: Text, at: Moment, reason: Text }

pub type RolloutStatus = announced | enforced | withdrawn(Withdrawal)

// Behaviors that an administrator wants every editor of some workspaces to have.
pub data Rollout {
  name: Text,
  behaviors: List<Text>,           // in byte order, each once
  workspaces: Frozen<Set<Text>>?,  // or none for all the customer's, present and future
  status: RolloutStatus,

  // How many were allowed when it was enforced. It's 0 if that was before the number was kept.
  max_stragglers: Int = 0,
}

pub fn Rollout.covers(self, workspace: Str) -> Bool {
  // Other claims call this, so only this one would notice a mistake in it.
  claim result == (@workspaces is none or (@workspaces is some(named) and named.has(workspace)))

  @workspaces is not some(covered) or covered.has(workspace)
}

pub fn Rollout.covers_all_of(self, other: Rollout) -> Bool {
  // A rule and a route both call this, so only this claim would notice a mistake in it.
  claim result
    == ((@workspaces is none or other.workspaces is not none) and every workspace: Text {
      if other.covers(workspace) { @covers(workspace) }
    })

  covered = @workspaces else return true
  other.workspaces is some(named) and named.all(workspace => covered.has(workspace))
}

// These leave out the withdrawn.
pub data RolloutIndexes {
  open: store.Index<Text>,      // by customer
  behavior: store.Index<Text>,  // by each that it names
}

pub RolloutIndexes is store.Indexes<(Text, Text), Rollout> {
  fn add_keys(edit self, key: (Text, Text), rollout: Rollout) {
    claim every customer: Text {
      @open.has(customer)
        == ((old @open).has(customer)
          or (rollout.status is not :withdrawn(_) and key.0 == customer))
    }

    claim every named: Text {
      @behavior.has(named)
        == ((old @behavior).has(named)
          or (rollout.status is not :withdrawn(_) and rollout.behaviors.has(named)))
    }

    if rollout.status is :withdrawn(_) { return }
    @open.add(key.0)
    for behavior in rollout.behaviors { @behavior.add(behavior) }
  }
}

pub type State {
  // The behaviors that the formula team has published, and when.
  pub catalog: store.Table<Text, Moment> = store.Table(),

  pub accounts: store.Table<Text, Account, store.InMemory, AccountIndexes> = store.Table(),

  // By customer and id.
  pub installations: store.Table<(Text, Text), Installation, store.InMemory, InstallationIndexes> =
    store.Table(),
  pub builds: store.Table<(Text, Text), Build> = store.Table(),

  pub uses: store.Table<UseKey, Use, store.InMemory, UseIndexes> = store.Table(),

  // By the key of the use that ended, and then its id, since the same use can begin again.
  pub releases: store.Table<(Text, Text, Text, Text, Text), Release> = store.Table(),

  // By customer, for those whose quota the formula team has set.
  pub quotas: store.Table<Text, UseQuota> = store.Table(),

  // By customer and id.
  pub rollouts: store.Table<(Text, Text), Rollout, store.InMemory, RolloutIndexes> = store.Table(),
}

// A build was once called a profile. Existing data has these two names, so the store keeps them.
pub State is store.Tables { builds as "profiles" }
pub Installation is store.Row { build_id as "profile_id" }

pub const database = saved_state.Database<State>.new()

// Returns none unless `id` is an account of that kind.
pub fn State.customer_of(self, id: Str, kind: Kind) -> Text? {
  // The rules and the routes both call this, so only this claim would notice a mistake in it.
  claim if @accounts.row(id) is some(account) and account.kind == kind {
    result == account.customer
  } else {
    result is none
  }

  account = try @accounts.get(id)
  if account.kind == kind { account.customer } else { none }
}

pub spec fn State.is_catalog(self, behaviors: [Text]) -> Bool {
  every behavior: Text {
    behaviors.has(behavior) == (@catalog.row(behavior) is not none)
  }
}

pub fn State.published(self) -> List<Text> {
  claim @is_catalog(result)

  @catalog.all().keys()
}

// Fails with 404 if the customer has no such installation.
pub fn State.installation(self, customer: Str, id: Str) -> Installation {
  error.found(@installations.get((customer, id)))
}

// Fails with 404 if the customer has no such rollout.
pub fn State.rollout(self, customer: Str, id: Str) -> Rollout {
  error.found(@rollouts.get((customer, id)))
}

// Each with its id, oldest first.
pub fn State.open_rollouts(self, customer: Str) -> List<(Text, Rollout)> {
  claim every (id, rollout) in result { identical(@rollouts.row((customer, id)), some(rollout)) }
  claim every id: Text {
    if @rollouts.row((customer, id)) is some(rollout) and rollout.status is not :withdrawn(_) {
      any found in result { identical(found, (id, rollout)) }
    }
  }

  rows = @rollouts.all_with_key(it => it.open, customer).to_list()
  rows.map((((_, id), rollout)) => (copy id, copy rollout))
}

pub fn State.quota(self, customer: Str) -> Int { @quotas.get(customer) else 1_000_000 }

// Released uses count too. They're kept for good, and a release is never refused for lack of room.
pub fn State.spent(self, customer: Str) -> Int {
  @uses.count_under(customer) + @releases.count_under(customer)
}

pub State is saved_state.Stored {
  // A key may be revoked while a request that used it is still running.
  fn check_caller(self, user: saved_state.AppUser, _now: Moment) {
    if user.role != team_role and not @accounts.has(user.id) {
      fail error.new(401, code: "key_revoked")
    }
  }

  fn rules(before: State, after: State, edit tx: Tx) {
    // A new table won't compile until it's listed here, as a reminder to give it rules.
    State { catalog, accounts, installations, builds, uses, releases, quotas, rollouts } = after
    administers = before.customer_of(tx.user_id, :administrator)
    installed_at = before.customer_of(tx.user_id, :installation)

    catalog_only_grows = tx.keeps_rule(
      "a published behavior stays published",
      catalog.all_old_rows(before.catalog, _ => false),
    )
    proved require catalog_only_grows

    tx.guard_rule(
      "only the formula team publishes",
      catalog.all_changes(before.catalog, (_, _, _) => tx.role == team_role),
    )

    accounts_are_fixed = tx.keeps_rule(
      "an account never moves to another customer or kind",
      accounts.all_changes(before.accounts, (_, was, now) => was is none or now is none),
    )
    proved require accounts_are_fixed

    tx.guard_rule(
      "the team gives out administrators' keys, and they give out their own installations'",
      accounts.all_changes(before.accounts, (_, was, now) => {
        account = was else now else return true
        match account.kind {
          :administrator => tx.role == team_role
          :installation => administers == account.customer
        }
      }),
    )

    own_installations = tx.keeps_rule(
      "an installation is changed only by itself and its customer's administrators",
      installations.all_changes(before.installations, ((customer, id), _, _) => {
        administers == customer or (installed_at == customer and id == tx.user_id)
      }),
    )
    proved require own_installations

    sequences_only_rise = tx.keeps_rule(
      "an installation's highest sequence never falls",
      installations.all_changes(before.installations, (_, was, now) => {
        (earlier, later) = (was else return true, now else return true)
        earlier.highest_sequence <= later.highest_sequence
      }),
    )
    proved require sequences_only_rise

    builds_are_fixed = tx.keeps_rule(
      "a build is never edited, and is only added or removed by its own customer",
      builds.all_changes(before.builds, ((customer, _), was, now) => {
        (was is none or now is none) and (administers == customer or installed_at == customer)
      }),
    )
    proved require builds_are_fixed

    builds_are_limited = tx.keeps_rule(
      "no customer has more than 600 builds",
      builds.all_changes(before.builds, ((customer, _), _, _) => {
        builds.count_under(customer) <= max(max_builds, before.builds.count_under(customer))
      }),
    )
    proved require builds_are_limited

    tx.guard_rule(
      "a build is kept while an installation has it",
      builds.all_changes(before.builds, (key, _, now) => {
        now is not none or installations.count_by(it => it.build, key) == 0
      })
        and installations.all_changes(before.installations, ((customer, _), _, now) => {
          (now?.build_id is not some(id) or builds.has((customer, id)))
            and (now?.retired_with is not some(kept) or builds.has((customer, kept)))
        }),
    )

    own_uses = tx.keeps_rule(
      "a use is of a published behavior, and names the customer's installation that recorded it",
      uses.all_changes(before.uses, ((customer, _, behavior, _), _, now) => {
        now is none
          or (installed_at == customer and now?.by == tx.user_id and catalog.has(behavior))
      }),
    )
    proved require own_uses

    writable_uses = tx.keeps_rule(
      "a use is recorded by an active editor, and every active editor supports it",
      standing.adds_only_writable(before, after, installed_at else "", tx.user_id),
    )
    proved require writable_uses

    // That rule again as the proofs word it, and the harm that it prevents. These never run.
    if not tx.skips_proof {
      proved require standing.could_write_all(before, after, installed_at else "", tx.user_id)
      proved require identical(uses, before.uses) or standing.locks_nobody_out(before, after)
    }

    floor_holds = tx.keeps_rule(
      "a use ends only with a release",
      uses.all_changes(before.uses, ((customer, workspace, behavior, workbook), was, now) => {
        ended = was else return true
        now is none
          and releases.has((customer, workspace, behavior, workbook, ended.id))
          and not before.releases.has((customer, workspace, behavior, workbook, ended.id))
      }),
    )
    proved require floor_holds

    releases_are_fixed = tx.keeps_rule(
      "a release names the customer's administrator who made it and why, and is never changed",
      releases.all_changes(before.releases, ((customer, _, _, _, _), was, now) => {
        release = now else return false
        was is none
          and administers == customer
          and release.by == tx.user_id
          and before.accounts.get(tx.user_id)?.name == release.by_name
          and not release.reason.is_blank()
      }),
    )
    proved require releases_are_fixed

    tx.guard_rule(
      "only the formula team changes a quota",
      quotas.all_changes(before.quotas, (_, _, _) => tx.role == team_role),
    )

    within_quota = tx.keeps_rule(
      "no use is added past its customer's quota",
      uses.all_changes(before.uses, (_, _, now) => now is none)
        or (installed_at is some(customer) and after.spent(customer) <= before.quota(customer)),
    )
    proved require within_quota

    own_rollouts = tx.keeps_rule(
      "a rollout is changed only by its customer's administrators",
      rollouts.all_changes(before.rollouts, ((customer, _), _, _) => administers == customer),
    )
    proved require own_rollouts

    rollouts_begin_announced = tx.keeps_rule(
      "a new rollout is only announced, and its behaviors are published",
      rollouts.all_changes(before.rollouts, (_, was, now) => {
        new = now else return true
        was is not none
          or (new.status is :announced and new.behaviors.all(behavior => catalog.has(behavior)))
      }),
    )
    proved require rollouts_begin_announced

    rollouts_are_kept = tx.keeps_rule(
      "a rollout is never erased, and is only enforced, withdrawn, or given workspaces while open",
      rollouts.all_changes(before.rollouts, (_, was, now) => {
        earlier = was else return true
        later = now else return false
        match (earlier.status, later.status) {
          (:announced, :announced) | (:enforced, :enforced) => later
            == Rollout { ..earlier, workspaces: later.workspaces }
          (:announced, :enforced) => later
            == Rollout { ..earlier, status: :enforced, max_stragglers: later.max_stragglers }
          else => later == Rollout { ..earlier, status: later.status }
        }
      }),
    )
    proved require rollouts_are_kept

    rollouts_end_on_record = tx.keeps_rule(
      "a rollout ends only with a withdrawal, which names who made it and why, and is final",
      rollouts.all_changes(before.rollouts, (_, was, now) => {
        (earlier, later) = (was else return true, now else return true)
        match (earlier.status, later.status) {
          (:announced, :enforced) => true
          (:announced | :enforced, :withdrawn(withdrawal)) => withdrawal.by == tx.user_id
            and before.accounts.get(tx.user_id)?.name == withdrawal.by_name
            and not withdrawal.reason.is_blank()
          else => earlier.status == later.status
        }
      }),
    )
    proved require rollouts_end_on_record

    enforced_only_widen = tx.keeps_rule(
      "an enforced rollout never drops a workspace",
      rollouts.all_changes(before.rollouts, (_, was, now) => {
        (earlier, later) = (was else return true, now else return true)
        earlier.status is not :enforced or later.covers_all_of(earlier)
      }),
    )
    proved require enforced_only_widen
  }
}
