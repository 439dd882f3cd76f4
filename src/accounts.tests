import server/scenarios { anonymous, day, kill, mail_relay_address, start, wait }
import ./scenes { join_with, mailed_code, sign_up, with_server }

with scenarios

test "joining takes the code that was mailed to that address" {
  with_server(() => {
    (anns_code, bos_code) = (mailed_code("ann"), mailed_code("bo"))
    expect join_with("ann", each(bos_code, "")).status() == 403
    expect join_with("ann", anns_code).status() == 201
    expect join_with("ann", bos_code).status() == 403
  })
}

test "an old session needs the password to delete the account" {
  with_server(() => {
    ann = sign_up("ann")
    wait(day)
    expect ann.delete("/me").status() == 403
    expect ann.call("DELETE", "/me", `{"password":"ann password"}`).status() == 204
  })
}

test "mail goes out through a relay that needs a login" {
  with_server(() => {
    (host, _) = mail_relay_address("smtp").cut_last(':')
    kill()
    start(["SMTP_LOGIN=user:secret@{host}"])
    expect join_with("ann", mailed_code("ann")).status() == 201
  })
}
