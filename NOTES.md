# Notes

## Open questions
None.

## Rules that must always hold
1. Air never counts. A reading taken above the fill level of its time is in no trend and no alert,
   even if I record that level late.
2. A sensor's trend is the same whatever order its readings arrive in, and however often.
3. A sensor is flagged only if every day of the window has a reading from under the grain.
4. I get no second email for a true hotspot unless it has been below the threshold, or out of the
   grain, for a full day.
5. When buried grain warms at the threshold or faster, I'm told which bin, cable and depth, and how
   fast. The email goes at the first try that finds the relay up, despite restarts, relay outages, new
   settings or earlier emails in doubt.
6. An earlier email never silences new warming:
   - Once a sensor has been out of the grain for a full day, warming in the grain that next buries it
     is emailed, however late I record the levels, so long as it's still warming once they're recorded.
   - Once my readings show a calm day, that sensor's next warming is emailed, if it's flagged within 14
     days of that day's start.
   - A false alarm holds back no email.
7. Unless its bin is deleted, a waiting alert loses sensors or changes its figures only if a level has
   been recorded since it was last judged, for a time up to its own.
8. Each temperature that a trend or an alert gives was uploaded for that very sensor, and an email gives
   the same ones as its alert.
9. If a buried sensor stays silent and unmuted, I'm told, and again each week, even through restarts and
   relay outages, and once a wrong clock is put right.
10. A sensor in the air, or one that's being read, is never reported as silent, and no bin sends two
    notices within 24 hours.
11. Nobody else can see or change my bins, and their backlog doesn't hold up my checks.
12. Only someone who can read my email can reset my password.
13. While `ALLOWED_EMAILS` is set, no other address gets a sign-up code or a new account.
14. No cable's name runs as a formula in the sheet.

## Other rules
These add to SPEC.md and README.md, and use README.md's terms.

### Readings, levels and trends
- A temperature is -100 to 300 °C. A reader should send `null` for a faulty sensor, which is no reading.
- A time may be up to an hour ahead of the server's, and counts once it has come.
- An upload with any bad entry, such as an unknown cable, saves nothing.
- A sensor exactly at the fill level is buried. Until a bin's first fill level, it counts as empty.
- A second fill level for the same time corrects the first.
- Depth is measured down from the grain's surface, at the time of the check.
- A window's days are 24-hour periods, counted back from now.
- A trend leaves out the readings from before new grain, so it's `missing_days` until that covers the window.
- A sensor that has no trend has `null` for `first_celsius` and `last_celsius`.

### When a hotspot ends
- A hotspot is one sensor, so a neighbor that starts later gets its own email.
- New grain, calm days and false alarms go by the levels and readings on record when the sensor is next
  flagged. Checks and downtime in between make no difference, and the old alert stays as it was.
- New grain counts only if its spell in the air ended after the hotspot's alert.
- A calm day goes by the lower of the bin's present threshold and the alert's. A moment in the air, or
  short of readings, breaks it.
- Missing readings, or a gap of over three hours between checks, start a watched day again. Its time above
  the grain counts only as far as the levels still show it when the sensor is next flagged.
- An email was a false alarm, for one of its sensors, if the readings that count in its window now miss a
  day or fall under its threshold, and one of these is so:
  - A level that was recorded after it was last judged puts one of that window's readings in the air.
  - Its trend spanned an unbroken 24 hours out of the grain, even if nothing was read then, and even if
    an older build sent it with those levels on record.
- After a false alarm, the email before it decides, and so on. An `unconfirmed` email can be a false alarm,
  but one that's still waiting is corrected instead.

### Alerts and their emails
- An alert gives its figures as of its own time, and its email gives them to two decimals. The email has the
  name that the bin has when it goes.
- A late level has a waiting alert corrected before the next try. One that has no sensor left is removed
  from the list. The bin is then checked again.
- If an older build saved an alert without its window and threshold, the bin's present ones stand in. If it
  was saved without temperatures, they stay `null` even if it's corrected, and its email's lines end at the rate.
- An email or a notice is retried until the relay takes it or the bin is deleted. One that the relay may
  have taken isn't sent again.

### Notices
- A sensor is silent only if the bin has existed, and the levels keep the sensor buried, for all of the last
  `silence_hours`. A bin saved before that setting is old enough.
- A reading goes by its own time, and one exactly `silence_hours` old is too old.
- A silent, unmuted sensor is due, unless a notice named it less than 7 days ago and its `last_read_at` is
  still the same. What falls due within 24 hours of the bin's last notice waits.
- A notice, "No readings from bin North", names all of the bin's silent, unmuted sensors, each with its cable,
  depth, and latest reading's time or "never". If every sensor that's buried now is silent, muted or not, it
  says so instead, with the latest reading of any of them. That counts as naming the unmuted ones.
- The 24 hours, the 7 days and `last_notice_at` go by the handover to the relay. A notice that the relay
  refuses doesn't count.
- Each try goes by what's then on record, up to the handover. If nothing is due any more, the notice is
  dropped and counts for nothing. Notices aren't listed among the alerts.
- When a check finds a notice dated in the future, it counts from then on as handed over at that check.
  Likewise, a bin that was added in the future counts as added at that check.
- A mute lasts until I change the list. The overview counts a muted sensor even if it's in the air. It reads
  the bins in turn, each as of its own moment.

### Accounts and sizes
- Logging out ends only that login, and not the keys that it made.
- For an address that isn't in `ALLOWED_EMAILS`, `POST /codes` answers as for any other, and
  `POST /join` answers 403 `bad_code`, even with an earlier code. An empty entry in the list, as after
  a last comma, isn't an address.
- While a reset code is unused, another is mailed at most every ten minutes. Each lasts an hour from
  its mailing, and using one ends the others. An IP address may ask 60 times an hour, and then gets 429.
- Deleting a bin or an account deletes its readings.
- A farm may have 200 bins, 400 keys and 10 million cable readings. A bin may have 50 cables of 50
  sensors, up to 100 m high, and 10,000 fill records. A cable may be read 100 times in a UTC day, and
  a sheet may have a million rows, counting a `null` as one. A longer history is downloaded in parts,
  by date.
