// Signing up, logging in, resetting a password and leaving. An account is one farm, and is named by
// the address that its alerts go to. That address is confirmed first, so they can't go to a
// stranger or a typo.
import error
import json { Json }
import settings
import smtp
import server/account
import server/email_codes
import server/http { Anyone, NoLimit, Request, Response, SignedIn }
import server/jobs
import server/mail
import server/members
import server/password_reset
import server/saved_state { Draft }
import server/verbs { Verbs }
import ./allowed_emails { AllowedEmails }
import ./mailer { Mailer }
import ./state { database, State }

pub fn add_routes(edit router: http.Router<Text>) {
  router.write("POST /codes", request_code)
  router.write("POST /forgot", request_reset)
  router.write("POST /logout", log_out)

  // These hash a password, so they get a longer time limit.
  router.with(members.slow, group => {
    group.write("POST /join", join)
    group.write("POST /login", log_in)
    group.write("POST /reset", reset)
    group.write("DELETE /me", leave)
  })

  router.background(() => email_codes.send_codes(database, send_code))
  router.background(send_reset_codes)
  members.on_removed(edit router, database, State.remove_farm)
}

data CodeRequest is Json { email: Text }

// The library limits the rate of this route, and of the others that anyone may call.
fn request_code(_: Anyone<NoLimit>, request: Request, wanted: CodeRequest) -> Response {
  email_codes.request(request, wanted.email, database)
  http.empty(202)
}

fn may_sign_up(email: Str) -> Bool { settings.Given<AllowedEmails>.get().has(email) }

// The list is applied here, so that no reply to a request for a code shows who's on it.
fn send_code(to: smtp.Address, code: Str) {
  if not may_sign_up(to.as_str()) { return }
  mailer = settings.Given<Mailer>.get()
  text = "Your code is {code}\n\nSign up with it within an hour, to get alerts about your bins.\n"
  message = mailer.compose(to, "Confirm your address", text)
  jobs.require_sent(mail.try_send_smtp(mailer.relay, "", message))
}

data Joining is Json { email: Text, password: account.Password, code: Text }

fn join(_: Anyone<NoLimit>, request: Request, form: Joining) -> Response {
  // This comes first, so that only an address's owner can learn whether it has an account.
  if not (email_codes.is_valid(form.email, form.code, database) and may_sign_up(form.email)) {
    fail error.forbidden("the code is wrong or has expired", code: "bad_code")
  }

  login = members.Login(form.email, form.password)
  members.sign_up_and_log_in(request, login, database, (Draft { tx, .. }, member) => {
    email_codes.confirm(edit tx, member.owner(), form.code, database)
    http.json(201, json.object().put("id", member.id).finish())
  })
}

data Credentials is Json { email: Text, password: account.Password }

fn log_in(_: Anyone<NoLimit>, request: Request, form: Credentials) -> Response {
  members.log_in(request, members.Login(form.email, form.password), database, (_, member) => {
    http.json(200, json.object().put("id", member.id).finish())
  })
}

fn log_out(caller: SignedIn<Text>, request: Request) -> Response {
  members.log_out(request, caller, database)
}

fn request_reset(_: Anyone<NoLimit>, request: Request, wanted: CodeRequest) -> Response {
  password_reset.request_code(request, wanted.email, database)
  http.empty(202)
}

// Anyone can ask for a code, every ten minutes. With room for an hour's worth, a stranger's
// requests can't cancel the one that the farmer is about to use.
const max_reset_codes = 7

fn send_reset_codes() {
  mailer = settings.Given<Mailer>.get()
  with mail.Transport = mailer.relay {
    password_reset.mail_codes(
      mailer.sender.as_str(),
      database,
      reset_text,
      max_valid_codes: max_reset_codes,
    )
  }
}

fn reset_text(code: Str) -> Text {
  "Your code is {code}\n\nUse it within an hour to choose a new password.\n"
    + "That ends all of your logins and keys, so your readers will need new keys.\n\n"
    + "If you didn't ask for this, you can ignore it.\n"
}

data Reset is Json { code: Text, password: account.Password }

fn reset(_: Anyone<NoLimit>, request: Request, form: Reset) -> Response {
  password_reset.finish(request, form.code, form.password, database, (_, _) => http.empty(204))
}

// Ten minutes after logging in, a farmer has to send their password to do this.
fn leave(caller: SignedIn<Text>, request: Request) -> Response {
  password = account.password_if_sent(request)
  members.delete_account(request, caller, password, database, password_grace: 600s)
}
