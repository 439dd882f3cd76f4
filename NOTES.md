# Notes

## Open questions
None.

## Rules that must always hold
1. Air never counts. A reading taken above the fill level of its time is in no trend and no alert,
   even if I record that level late.
2. A sensor's trend is the same whatever order its readings arrive in, and however often.
3. A sensor is flagged only if every day of the window has a reading from under the grain.
4. I get no second email for a true hotspot unless it has been below the threshold, or out of the
   grain, for a full day.
5. When buried grain warms at the threshold or faster, I'm told which bin, cable and depth, and how
   fast, even if the server restarts or the mail relay is down for a while.
6. Nobody else can see or change my bins, and their backlog doesn't hold up my checks.
7. Once a sensor has been out of the grain for a full day, warming in the grain that next buries it
   is emailed, however late I record the levels, so long as it's still warming once they're recorded.
8. No cable's name runs as a formula in the sheet.
9. An email that was about air never silences real warming.
10. Unless its bin is deleted, a waiting alert loses sensors or changes its figures only if a level has
    been recorded since it was last judged, for a time up to its own.
11. Only someone who can read my email can reset my password.
12. While `ALLOWED_EMAILS` is set, no other address gets a sign-up code or a new account.
13. If a buried sensor stays silent and unmuted, I'm told, and again each week, even through restarts
    and relay outages.
14. A sensor in the air, or one that's being read, is never reported as silent, and no bin sends two
    notices within 24 hours.
15. Notices and mutes change no trend, alert or hotspot email.
16. Each temperature that a trend or an alert gives is one that was uploaded for that very sensor.
17. An email gives the same temperatures as its alert in the list.
18. Those two temperatures make no difference to whether or when I'm emailed.
19. Neither new settings nor earlier emails in doubt cost me a waiting email that was true. It goes at
    the first try that finds the relay up.
20. Once my readings show a full calm day, that sensor's next warming is emailed, if it's flagged within
    14 days of that day's start.
21. Once a wrong clock is put right, I go on being told of silent sensors.

## Other rules
- A hotspot is one sensor. Those that start in the same check share an email, and a neighbor that
  starts later gets its own.
- A window's days are 24-hour periods, counted back from now.
- A trend starts afresh with new grain. As of any time, it leaves out the readings from before the sensor's
  latest unbroken 24 hours out of the grain, so it's `missing_days` until the new grain covers the window.
- `first_celsius` and `last_celsius` are the earliest and latest of the readings that a trend is fitted
  to, and never points on its line. A sensor that has no trend has `null` for both.
- An alert gives them as of its own time, so an upload alone doesn't change them. Each line of its
  email ends with them, to two decimals, as in "+0.80 °C a day, from -1.65 to -0.05 °C".
- An alert that was saved before they were kept has `null` for both, even if it's judged again, and
  its email's lines end at the rate.
- When a sensor with an open hotspot is flagged, the fill levels then on record decide whether it's a
  new one. It is if they put that sensor above the grain for an unbroken 24 hours, in a spell that
  ended after the hotspot's alert. Readings, checks and downtime during the spell make no difference.
- It's also a new one if the readings and levels then on record give that sensor a trend under the threshold
  at every moment of an unbroken 24 hours, after the hotspot's alert and within the last 14 days. That goes
  by the bin's present window, and the lower of its present threshold and the alert's. Upload times and
  downtime make no difference, but a moment in the air or short of readings breaks the day.
- A hotspot also ends after a watched calm day, in which every check finds it below the threshold or above
  the grain. Missing readings start the day again. Its time above the grain counts only as far as the
  levels on record still show it when the sensor is next flagged.
- An email was about air, for one of its sensors, if the level now in effect for one of that sensor's
  readings in its window was recorded after the alert was last judged and is below the sensor, and the
  window's readings of grain miss a day or fall under the threshold. That goes by the window and
  threshold that the alert was judged by, or the bin's present ones if it was saved without them.
- It also counts as about air if the levels show that its trend spanned an unbroken 24 hours out of the
  grain, even if nothing was read then. So does one that an older build sent with those levels on record.
- The levels and readings on record when that sensor is next flagged decide. It then starts a new
  hotspot, unless the one before is neither over nor about air, and so on. The old alert stays as it was.
  That goes for an `unconfirmed` email too. One that's still waiting is judged again instead.
- An email that the relay may have taken isn't sent again. The bin's alerts show it as `unconfirmed`.
- A sensor exactly at the fill level is buried. Until a bin's first fill level, it counts as empty.
- Depth is measured down from the grain's surface, at the time of the check.
- A second fill level for the same time corrects the first.
- If two uploads disagree about a sensor at the same time, the warmer reading is kept.
- A temperature is -100 to 300 °C, with at most two decimals. One bad entry refuses its whole upload,
  so a reader should send `null` for a faulty sensor.
- A time may be up to an hour ahead of the server's, and counts once it has come.
- A bin is checked after each upload, fill level, adjustment or list of mutes, at startup, and hourly.
  Only the window that ends now is judged, so uploading old readings doesn't email about old hotspots.
- A gap of over three hours between checks, as when the server is down, starts a watched calm day again.
- An email is retried, at least hourly, until the relay takes it or the bin is deleted.
- If a fill level is recorded for a time up to an alert's, and the email hasn't gone yet, the alert is
  judged again before the next try. That's as of its own time, by the levels and readings now on record,
  and as if the bin still had the alert's window and threshold. The present ones stand in only if it was
  saved without them. It keeps the sensors that still start a hotspot, with their true depths, rates and
  temperatures. It's withdrawn from the others, where any hotspot that it replaced is open again, and
  it's removed if none is left. The bin is then checked again.
- Nobody is emailed when a hotspot ends, or when readings return.
- A sensor is silent if, for its bin's `silence_hours` up to now, the bin has existed, the levels on
  record keep the sensor buried, and it has no reading. A bin saved before that setting is old enough.
- A reading goes by its own time. A `null` is none, one exactly `silence_hours` old is too old, and a
  future one doesn't count yet. A sensor that has long sent `null` doesn't make checks much slower.
- A silent sensor is due, unless it's muted, or a notice named it less than 7 days ago and its
  `last_read_at` is still the same. A check that finds one due leads to a notice, "No readings from bin
  North". What falls due within 24 hours of the bin's last notice waits.
- A notice names all of the bin's silent, unmuted sensors, each with its cable, depth, and latest
  reading's time or "never". If every sensor that's buried now is silent, muted or not, it says so
  instead, with the latest reading of any of them. That counts as naming the unmuted ones.
- A notice is retried like an alert's email, and isn't sent again if the relay may have it. The 24
  hours, the 7 days and `last_notice_at` go by that handover. One that the relay refuses doesn't count.
- When a check finds a notice dated in the future, it counts from then on as handed over at that check.
  Likewise, a bin that was added in the future counts as added at that check.
- Each try goes by what's then on record, up to the handover. If nothing is due any more, or the bin is
  deleted, the notice is dropped and counts for nothing. Notices aren't listed among the alerts.
- A mute lasts until I change the list, and only keeps its sensor out of notices. The overview counts
  a muted sensor even if it's in the air. It reads the bins in turn, each as of its own moment.
- For an address that isn't in `ALLOWED_EMAILS`, `POST /codes` answers as for any other, and
  `POST /join` answers 403 `bad_code`, even with an earlier code. An empty entry in the list, as after
  a last comma, isn't an address.
- While a reset code is unused, another is mailed at most every ten minutes. Each lasts an hour from
  its mailing, and using one ends the others. An IP address may ask 60 times an hour, and then gets 429.
- A bin's cables can't be changed. Deleting a bin or an account deletes its readings.
- A farm may have 200 bins, 400 keys and 10 million cable readings. A bin may have 50 cables of 50
  sensors, up to 100 m high, and 10,000 fill records. A cable may be read 100 times in a UTC day, and
  a sheet may have a million rows, counting a `null` as one. A longer history is downloaded in parts,
  by date.
