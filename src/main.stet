// Decides which formulas may be written in each shared workspace. NOTES.md has the rules that must
// always hold, and README.md says what checks each of them.

import cores
import settings
import system
import server/config
import server/http
import server/saved_state
import ./access
import ./catalog
import ./report
import ./administrators
import ./installations
import ./check_ins
import ./usage
import ./holdouts
import ./releases
import ./rollouts
import ./privacy
import ./quotas { Quotas }
import ./state { database, team_role }

fn add_routes(edit router: http.Router<Text>) {
  catalog.add_routes(edit router)
  report.add_routes(edit router)
  administrators.add_routes(edit router)
  installations.add_routes(edit router)
  check_ins.add_routes(edit router)
  usage.add_routes(edit router)
  holdouts.add_routes(edit router)
  releases.add_routes(edit router)
  rollouts.add_routes(edit router)
  quotas.add_routes(edit router)
  router.health("/healthz", () => true)
}

fn main() { serve(Quotas {}) }

pub fn serve(quotas: Quotas) {
  system.private_file_modes()  // so that this machine's other users can't read what it saves
  host = settings.host("HOST") else "127.0.0.1"
  port = settings.port("PORT") else 8080
  team = config.tokens_from_env("TEAM_TOKENS")
  http_config = http.Config { max_body: 256 << 10, staff_role: team_role }

  // Check the settings first, since opening the data may upgrade it, and that can't be undone.
  http_config.validate(host)
  with saved_state.Store = database.open(), settings.Given = settings.give(quotas) {
    cores.each(config.core_count(port), _ => {
      http.serve(
        host,
        port,
        http_config,
        request => access.sign_in(team, request),
        http.coded_errors,
        add_routes,
        store: database.upkeep(),
      )
    })
  }
}
