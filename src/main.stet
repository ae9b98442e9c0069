// A front page of links, ranked by votes and age. NOTES.md lists the rules that must always hold.

import cores
import settings
import system
import server/auth
import server/config
import server/http
import server/members
import server/private_rows
import server/rate
import server/saved_state
import ./access
import ./accounts
import ./admin_account
import ./front
import ./hidden_sites
import ./links
import ./moderation
import ./state { database }
import ./timekeeper

claim never uses private_rows.read_as except [access.sites_hidden_by]
claim never uses members.set_role except [moderation.set_role, members.add_admin_from_env]
claim never uses members.set_password except [admin_account.set_up]

// Nothing is served until the admin's password has been saved, and the clock has had its turn.
claim before http.serve {
  admin_account.set_up returned _ and timekeeper.catch_up returned _
}

claim never uses saved_state.Database.write except [
  accounts.add_routes,
  add_member_routes,
  moderation.add_routes,
]

fn add_routes(edit router: http.Router<Text>) {
  accounts.add_routes(edit router)
  add_member_routes(edit router)
  moderation.add_routes(edit router)
  timekeeper.add_task(edit router)
  router.health("/healthz", () => true)
}

fn add_member_routes(edit router: http.Router<Text>) {
  // Whatever they save is charged to a quota, so no member can keep the disk busy without end.
  claim before saved_state.Database.write(_, _, _, _) { rate.enforce returned _ }
  claim never uses saved_state.Database.change

  links.add_routes(edit router)
  front.add_routes(edit router)
  hidden_sites.add_routes(edit router)
}

// A session that has ended gets 401 from the front page too. The library would treat that reader as
// a guest, who is shown every site.
fn sign_in(request: http.SignInRequest) -> auth.SignIn<Text> {
  caller = members.identify_caller(request, database.members())
  if caller is :expired { :bad } else { caller }
}

// HOSTS lists the names that the server answers to, and DATA is the folder for its data.
pub fn main() {
  system.private_file_modes()  // so that this machine's other users can't read what it saves
  host = settings.host("HOST") else "127.0.0.1"
  port = settings.port("PORT") else 8080

  http_config = http.Config {
    staff_role: access.moderator,
    max_body: 16_384,
    logged_params: ["id", "name"],  // The log shows these parts of a write's path.
  }

  // Check the settings first, since opening the data may upgrade it, and that can't be undone.
  http_config.validate(host)
  with saved_state.Store = database.open() {
    admin_account.set_up()
    timekeeper.catch_up()  // This comes last, so that the first page is current.

    // Up to four cores serve requests. They share what's provided above, and each has its own
    // copy of anything that's created inside this call.
    cores.each(config.core_count(port), _ => {
      http.serve(
        host,
        port,
        http_config,
        sign_in,
        http.coded_errors,
        add_routes,
        store: database.upkeep(),
      )
    })
  }
}
