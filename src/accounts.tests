import tasks
import server/scenarios {
  Reply, TestClient, anonymous, as_user, checkpoint, day, kill, mail_relay_address, start, wait,
}
import ./scenes {
  add_filled_bin, add_key, ask_for_code, count_alerts, join_with, mailed_code, reset_with, sign_up,
  upload, upload_body, warming, with_server,
}

with scenarios

test "joining takes the code that was mailed to that address" {
  with_server(() => {
    (anns_code, bos_code) = (mailed_code("ann"), mailed_code("bo"))
    expect join_with("ann", each(bos_code, "")).status() == 403
    expect join_with("ann", anns_code).status() == 201
    expect join_with("ann", bos_code).status() == 403
  })
}

test "an old session needs the password to delete the account" {
  with_server(() => {
    ann = sign_up("ann")
    wait(day)
    expect ann.delete("/me").status() == 403
    expect ann.call("DELETE", "/me", `{"password":"ann password"}`).status() == 204
  })
}

test "mail goes out through a relay that needs a login" {
  with_server(() => {
    (host, _) = mail_relay_address("smtp").cut_last(':')
    kill()
    start(["SMTP_LOGIN=user:secret@{host}"])
    expect join_with("ann", mailed_code("ann")).status() == 201
    expect reset_with(mailed_code("ann", "/forgot"), "a new password").status() == 204
  })
}

// ## A forgotten password

fn log_in_with(name: Str, password: Str) -> Reply {
  form = json.object().put("email", "{name}@example.com").put("password", password)
  anonymous().post("/login", form.finish())
}

fn is_bad_code(reply: Reply) -> Bool { reply.status() == 403 and reply.contains("bad_code") }

test "only an account is mailed a reset code, and the reply doesn't say which addresses have one" {
  with_server(() => {
    _ = (sign_up("ann"), sign_up("bo"))
    since = checkpoint()
    for name in ["Ann", "nobody"] {
      reply = ask_for_code(name, "/forgot")
      expect reply.status() == 202 and reply.body == ""
    }

    wait(1m)
    [email] = since.outgoing_calls("MAIL") else panic("there should be one email")
    expect email.contains("your readers will need new keys")
    code = email.body.words().get(3) else panic("the code is the fourth word")
    expect since.places_reached(code) == [:mail("ann@example.com")]
  })
}

fn history_of(farmer: TestClient, bin: Str) -> List<Text> {
  ["", "/fills", "/readings.csv", "/alerts"].map(part => "{farmer.get("{bin}{part}").body}")
}

test "a reset ends the farm's logins and keys, and keeps everything else" {
  with_server(() => {
    (ann, bo) = (sign_up("ann"), sign_up("bo"))
    reader = as_user("reader").with_login(add_key(ann, "ann"), token_at: "key")
    north = add_filled_bin(ann)
    upload(reader, north, warming(80))
    expect count_alerts(ann, north) == 1
    before = history_of(ann, north)

    code = mailed_code("ann", "/forgot")
    expect is_bad_code(reset_with(mailed_code("ann"), "a new password"))
    expect is_bad_code(reset_with("", "a new password"))
    expect is_bad_code(join_with("ann", code))
    expect ann.get("/bins").status() == 200

    expect reset_with(code, "a new password").status() == 204
    if each(false, true) {
      kill()
      start([])
    }

    expect is_bad_code(reset_with(code, "another password"))
    expect log_in_with("ann", "ann password").status() == 401
    expect ann.get("/bins").status() == 401
    expect reader.post("{north}/readings", upload_body(warming(80))).status() == 401
    expect history_of(as_user("ann").with_login(log_in_with("ann", "a new password")), north)
      == before
    expect bo.get("/bins").status() == 200 and log_in_with("bo", "bo password").status() == 200
  })
}

test "a reset code lasts an hour, however often a stranger asks for another" {
  with_server(() => {
    _ = sign_up("ann")
    code = mailed_code("ann", "/forgot")
    minutes = each(59, 61)
    for _ in 0..minutes {
      wait(1m)
      expect ask_for_code("ann", "/forgot").status() == 202
    }

    reply = reset_with(code, "a new password")
    expect if minutes < 60 { reply.status() == 204 } else { is_bad_code(reply) }
  })
}

test "of several resets at once with the same code, only one works" {
  with_server(() => {
    _ = sign_up("ann")
    code = mailed_code("ann", "/forgot")
    passwords = List.filled_by(4, i => "new password {i}")
    statuses = tasks.map(passwords, password => reset_with(code, password).status())
    expect statuses.sorted() == [204, 403, 403, 403]
    for i, password in passwords {
      expect (log_in_with("ann", password).status() == 200) == (statuses[i] == 204)
    }
  })
}

// ## ALLOWED_EMAILS

test "only the allowed addresses can sign up, and existing accounts work as before" {
  with_server(() => {
    bo = sign_up("bo")
    cys_code = mailed_code("cy")
    start(["ALLOWED_EMAILS=Ann@example.com, di@example.com"])
    for name in ["ann", "di"] { expect join_with(name, mailed_code(name)).status() == 201 }

    since = checkpoint()
    expect is_bad_code(join_with("cy", cys_code))
    for name in ["cy", "bo"] { expect ask_for_code(name).status() == 202 }
    wait(10m)
    expect since.outgoing_calls("MAIL").is_empty()

    expect bo.get("/bins").status() == 200 and log_in_with("bo", "bo password").status() == 200
    expect reset_with(mailed_code("bo", "/forgot"), "a new password").status() == 204

    // So it was the list that refused this code.
    start(["ALLOWED_EMAILS="])
    expect join_with("cy", cys_code).status() == 201
  })
}

test "an entry that isn't an address stops the server from starting" {
  with_server(() => {
    kill()
    since = checkpoint()
    start(["ALLOWED_EMAILS=ann"])
    expect since.exit_codes() == [2] and since.was_logged("ALLOWED_EMAILS")
  })
}
