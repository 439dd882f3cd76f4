// Steps for the tests that run the real server on a simulated network, disk and clock.
import json { Json }
import server/scenarios {
  Checkpoint, OutgoingCall, Reply, TestClient, anonymous, as_user, checkpoint, last_as_reply,
  mail_relay_address, wait, wait_for,
}
import ./main
import ./scans { Celsius }

pub fn with_server(scene: fn()) { with_server_on([], scene) }

// The disk starts with these files.
pub fn with_server_on(files: [(Str, [u8])], scene: fn()) {
  settings: List<Text> = ["SMTP={mail_relay_address("smtp")}", "MAIL_FROM=watch@example.com"]
  scenarios.run(main.main, settings: settings, files: files, scene)
}

pub fn ask_for_code(name: Str, route: Str = "/codes") -> Reply {
  anonymous().post(route, json.object().put("email", "{name}@example.com").finish())
}

pub fn mailed_code(name: Str, route: Str = "/codes") -> Text {
  since = checkpoint()
  _ = ask_for_code(name, route)
  wait_for(20s, () => not since.outgoing_calls("MAIL {name}@example.com").is_empty())
  mail = last_as_reply(since.outgoing_calls("MAIL {name}@example.com"))
  mail.body.words().get(3) else panic("the code is the fourth word")
}

pub fn join_with(name: Str, code: Str) -> Reply {
  form = json.object().put("email", "{name}@example.com").put("password", "{name} password")
  anonymous().post("/join", form.put("code", code).finish())
}

pub fn sign_up(name: Str) -> TestClient {
  as_user(name).with_login(join_with(name, mailed_code(name)))
}

pub fn log_in(name: Str) -> TestClient {
  form = json.object().put("email", "{name}@example.com").put("password", "{name} password")
  as_user(name).with_login(anonymous().post("/login", form.finish()))
}

pub fn reset_with(code: Str, password: Str) -> Reply {
  anonymous().post("/reset", json.object().put("code", code).put("password", password).finish())
}

pub fn add_key(farmer: TestClient, name: Str) -> Reply {
  form = json.object().put("label", "{name}'s reader").put("password", "{name} password")
  farmer.post("/keys", form.finish())
}

// Adds a bin with a window of 3 days, and returns its path. Its center cable has sensors at 1 m and
// 5 m, and its wall cable has one at 1 m.
pub fn add_bin(farmer: TestClient, name: Str = "North") -> Text {
  body = `{"name":"NAME","window_days":3,"cables":[`
    + `{"name":"center","sensor_heights_cm":[100,500]},{"name":"wall","sensor_heights_cm":[100]}]}`

  "/bins/{farmer.post("/bins", body.replace("NAME", name)).text_at("id")}"
}

pub fn ago(time: Duration) -> Moment { Moment.from_ms(checkpoint().at) - time }

pub fn fill(farmer: TestClient, bin: Str, level_cm: Int, at: Moment) {
  body = json.object().put("level_cm", level_cm).put("at", "{at}").finish()
  expect farmer.post("{bin}/fills", body).status() == 201
}

pub data Reading is Json { cable: Text, at: Moment, celsius: List<Celsius?> }

pub fn upload_body(readings: List<Reading>) -> Text {
  json.object().put("readings", readings).finish()
}

pub fn upload(reader: TestClient, bin: Str, readings: List<Reading>) {
  expect reader.post("{bin}/readings", upload_body(readings)).status() == 204
}

data SensorName is Json { cable: Text, height_cm: Int }

// Each sensor is a cable's name and a height.
pub fn mute(farmer: TestClient, bin: Str, sensors: [(Str, Int)]) -> Reply {
  names = sensors.map(((cable, height_cm)) => SensorName { cable, height_cm })
  farmer.put("{bin}/muted", json.object().put("sensors", names).finish())
}

// Four readings a day of the center cable, for the last three days. Both of its sensors warm by
// `hundredths_per_day`, and have reached 20 degrees.
pub fn warming(hundredths_per_day: Int) -> List<Reading> {
  List.filled_by(12, i => {
    celsius = degrees(2_000 - hundredths_per_day * i / 4)
    Reading { cable: "center", at: ago(6h * i), celsius: [celsius, celsius] }
  })
}

pub fn degrees(hundredths: Int) -> Celsius { Celsius.units(hundredths) }

// Adds a bin in which only the sensors at 1 m are buried, 2.5 m deep.
pub fn add_filled_bin(farmer: TestClient, name: Str = "North") -> Text {
  bin = add_bin(farmer, name)
  fill(farmer, bin, 350, ago(240h))
  bin
}

// Adds a filled bin whose center cable has a sensor at 1 m, and whose wall cable has one at 3 m.
pub fn add_two_cable_bin(farmer: TestClient, name: Str) -> Text {
  body = `{"name":"NAME","window_days":3,"cables":[`
    + `{"name":"center","sensor_heights_cm":[100]},{"name":"wall","sensor_heights_cm":[300]}]}`

  bin = "/bins/{farmer.post("/bins", body.replace("NAME", name)).text_at("id")}"
  fill(farmer, bin, 350, ago(240h))
  bin
}

pub fn warm_wall(farmer: TestClient, bin: Str) {
  upload(farmer, bin, List.filled_by(3, day => {
    Reading { cable: "wall", at: ago(24h * day), celsius: [degrees(2_000 - 100 * day)] }
  }))
}

// Gives the background work a moment first.
pub fn count_alerts(farmer: TestClient, bin: Str) -> Int {
  wait(1s)
  farmer.get("{bin}/alerts").int_at("alerts.size")
}

pub fn hotspot_emails(since: Checkpoint) -> List<OutgoingCall> {
  since.outgoing_calls("MAIL").filter(call => call.header("subject").starts_with("Hotspot"))
}

// An email's lines about its sensors.
pub fn listed(email: OutgoingCall) -> Text {
  email.body.lines().filter(line => line.starts_with("Cable")).join("\n")
}

// What the emails about this bin have said of each sensor.
pub fn sensor_lines(since: Checkpoint, name: Str) -> List<Text> {
  hotspot_emails(since)
    .filter(email => email.header("subject") == "Hotspot in bin {name}")
    .flat_map(email => email.body.lines().map(line => "{line}"))
    .filter(line => line.starts_with("Cable"))
    .sorted()
}

pub fn delivery(farmer: TestClient, bin: Str) -> Text {
  farmer.get("{bin}/alerts").text_at("alerts.0.email")
}

// Its rate, and its first and last temperatures.
pub fn figures(reply: Reply, path: Str) -> Text {
  ["trend_hundredths_per_day", "first_celsius", "last_celsius"]
    .map(field => reply.json_at("{path}.{field}"))
    .join(" ")
}
