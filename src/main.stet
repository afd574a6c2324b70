// Stores election night tally scans against a manifest, and draws a repeatable sample of them.
// NOTES.md lists the rules that must always hold.

import cores
import settings
import system
import server/auth
import server/config
import server/http
import server/members
import server/saved_state
import ./access { Role }
import ./accounts
import ./audits
import ./batches
import ./findings
import ./lists
import ./privacy
import ./report
import ./samples
import ./scan_files
import ./scans
import ./sign_offs
import ./state { database }

fn add_routes(edit router: http.Router<Text>) {
  accounts.add_routes(edit router)
  audits.add_routes(edit router)
  batches.add_routes(edit router)
  scans.add_routes(edit router)
  samples.add_routes(edit router)
  lists.add_routes(edit router)
  findings.add_routes(edit router)
  report.add_routes(edit router)
  sign_offs.add_routes(edit router)
  router.health("/healthz", () => true)
}

fn sign_in(request: http.SignInRequest) -> auth.SignIn<Text> {
  members.identify_caller(request, database.members())
}

fn main() {
  system.private_file_modes()  // so that this machine's other users can't read what it saves
  host = settings.host("HOST") else "127.0.0.1"
  port = settings.port("PORT") else 8080
  http_config = http.Config {
    max_body: 65_536,
    staff_role: Role.admin.rank(),
    logged_params: ["member", "audit", "batch"],
  }

  // Check the settings first, since opening the data may upgrade it, and that can't be undone.
  http_config.validate(host)
  with saved_state.Store = database.open() {
    accounts.add_admin_if_new()
    with settings.Given = settings.give(scan_files.Folder.open(database.upload_folder().path)) {
      cores.each(config.core_count(port), _ => {
        http.serve(
          host,
          port,
          http_config,
          sign_in,
          http.coded_errors,
          add_routes,
          store: database.upkeep(),
        )
      })
    }
  }
}
