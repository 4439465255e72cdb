// The formula team's route for publishing the behaviors that it has shipped.
import error
import json { Json }
import server/http { Request, Response }
import server/verbs { Verbs }
import ./access { Team }
import ./behavior { Behavior }
import ./state { database }

pub const max_behaviors = 2_000

pub type Behaviors = List<Behavior> where it.size <= max_behaviors

pub fn add_routes(edit router: http.Router<Text>) { router.write("POST /behaviors", add_behaviors) }

data NewBehaviors is Json { behaviors: Behaviors }

fn add_behaviors(team: Team, request: Request, new: NewBehaviors) -> Response {
  database.write(request, team, (state, tx) => {
    for behavior in new.behaviors {
      if not state.catalog.has(behavior) { state.catalog.insert(behavior, tx.now) }
    }

    if state.catalog.size() > max_behaviors {
      fail error.conflict("at most {max_behaviors} behaviors can be published", code: "quota")
    }

    http.empty(204)
  })
}
