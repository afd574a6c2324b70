// The routes for an audit as a whole.
import json { Json }
import server/http { Created, Reply, Request, Response }
import server/verbs { Verbs }
import ./access { Supervisor }
import ./state { Audit, AuditName, database }

pub fn add_routes(edit router: http.Router<Text>) { router.write("POST /audits", create) }

data AuditView is Json { id: Text, name: Text }

data NewAudit is Json { name: AuditName }

fn create(supervisor: Supervisor, request: Request, new: NewAudit) -> Response {
  database.write(request, supervisor.caller, (state, tx) => {
    id = tx.new_id()
    state.audits.insert(id, Audit { name: new.name })
    Created(AuditView { id, name: new.name }).respond()
  })
}
