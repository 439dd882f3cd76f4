// Watches the temperature cables in grain bins, and emails the farmer when a hotspot starts or a
// sensor falls silent.
// NOTES.md lists the rules that must always hold, and README.md says what checks each.

import cores
import settings
import system
import server/auth
import server/config
import server/http
import server/members
import server/saved_state
import server/saved_state_disk
import server/work_queue
import ./accounts
import ./alert_mail
import ./alert_routes
import ./allowed_emails
import ./bin_routes
import ./check_queue
import ./fill_routes
import ./key_routes
import ./mailer
import ./mute_routes
import ./notice_mail
import ./overview_routes
import ./privacy
import ./purging
import ./reading_routes
import ./sheet_routes
import ./state { database }
import ./trend_routes

fn add_routes(edit router: http.Router<Text>) {
  accounts.add_routes(edit router)
  key_routes.add_routes(edit router)
  bin_routes.add_routes(edit router)
  fill_routes.add_routes(edit router)
  reading_routes.add_routes(edit router)
  mute_routes.add_routes(edit router)
  trend_routes.add_routes(edit router)
  overview_routes.add_routes(edit router)
  sheet_routes.add_routes(edit router)
  alert_routes.add_routes(edit router)
  check_queue.add_background_work(edit router)
  alert_mail.add_background_work(edit router)
  notice_mail.add_background_work(edit router)
  purging.add_background_work(edit router)
  router.health("/healthz", () => true)
}

fn sign_in(request: http.SignInRequest) -> auth.SignIn<Text> {
  members.identify_caller(request, database.members())
}

fn main() {
  system.private_file_modes()  // so that this machine's other users can't read what it saves
  host = settings.host("HOST") else "127.0.0.1"
  port = settings.port("PORT") else 8080
  http_config = http.Config { max_body: 65_536, logged_params: ["id"] }

  // Check the settings first, since opening the data may upgrade it, and that can't be undone.
  http_config.validate(host)
  _ = mailer.from_settings()
  allowed = allowed_emails.from_settings()

  options = saved_state.Options { members: members.Options { names: :confirmed_emails } }
  with saved_state.Store = saved_state_disk.open(database, options),
      check_queue.Checks = work_queue.new(check_queue.capacity),
      check_queue.Waiting = check_queue.WaitingBins() {
    cores.each(config.core_count(port), _ => {
      with settings.Given = settings.give(mailer.from_settings()),
          settings.Given = settings.give(allowed) {
        http.serve(
          host,
          port,
          http_config,
          sign_in,
          http.coded_errors,
          add_routes,
          store: database.upkeep(),
        )
      }
    })
  }
}
