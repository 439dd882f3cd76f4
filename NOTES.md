# Notes

## Open questions
- **Should an email that turns out to be about air silence the new grain?** Here it can. I empty a bin
  and refill it four days later with warmer grain, and record neither. The jump from air to grain is
  emailed as a hotspot. I then record both levels, and the new grain really warms by 1 °C a day for six
  days. No email comes, since the spell ended before that alert. With the levels on time, one does.
  Rules 4 and 7 pull apart here. The alternative is that an alert which late levels disprove holds no
  hotspot open, so that the sensor can get a second email with no calm day between.
- **Should a late level undo a calm day that was spent buried?** Here it doesn't. If the checks found
  the trend below the threshold for a full day, the hotspot has ended, even if a level that I record
  later shows that some of those readings were of air. So 15 hours in cold air, recorded the next day,
  can bring a second email for grain that never stopped warming. The alternative is to work out that
  day's trends again.
- **Should a late level bring an email about warming that can no longer be seen?** Here it doesn't,
  unless an alert for it is still waiting. If I record a refill only after the reader has been silent
  for a day, the present window is short of readings, and I'm told nothing. Rule 7 could be read to ask
  for that email. The alternative is to judge the past windows that the level changes.
- **Should a trend start afresh with new grain?** Here it doesn't, if each day still has a buried
  reading. Steady grain at 10 °C, replaced 26 hours later by steady grain at 20 °C, is emailed as
  warming by 4.55 °C a day. Starting afresh would leave the new grain unwatched for most of a window.
- **Should I be told when a bin can't be watched?** Here I'm not. A day with no reading stops a sensor's
  alerts until that day has left the window, and warming that's uploaded over a day late isn't emailed.
  A farm that reaches 10 million readings has its new ones refused until it deletes a bin, with all of
  that bin's history. The alternatives are an email about a silent reader, and dropping old readings.
- **May anyone sign up?** Here anyone with an email address may, and all farms share the server's
  memory. Five accounts at their limits fill a server of 256 MB in half a minute, and it then refuses
  new bins and levels. The alternative is a list of allowed addresses, or a cap on accounts.
- **Should a forgotten password be recoverable?** Here it isn't. A login lasts 30 days, and after that
  I couldn't record levels, though my reader would go on uploading.

## Rules that must always hold
1. Air never counts. A reading taken above the fill level of its time is in no trend and no alert,
   even if I record that level late.
2. A sensor's trend is the same whatever order its readings arrive in, and however often.
3. A sensor is flagged only if every day of the window has a reading from under the grain.
4. I get no second email for a hotspot unless it has been below the threshold, or out of the grain,
   for a full day.
5. When buried grain warms at the threshold or faster, I'm told which bin, cable and depth, and how
   fast, even if the server restarts or the mail relay is down for a while.
6. Nobody else can see or change my bins, and their backlog doesn't hold up my checks.
7. Once a sensor has been out of the grain for a full day, warming in the grain that next buries it
   is emailed, however late I record the levels.
8. No cable's name runs as a formula in the sheet.

## Other rules
- A hotspot is one sensor. Those that start in the same check share an email, and a neighbor that
  starts later gets its own.
- A window's days are 24-hour periods, counted back from now.
- When a sensor with an open hotspot is flagged, the fill levels then on record decide whether it's a
  new one. It is if they put that sensor above the grain for an unbroken 24 hours, in a spell that
  ended after the hotspot's alert. Readings, checks and downtime during the spell make no difference.
- A hotspot also ends after a calm day, in which every check finds it below the threshold or above
  the grain. Missing readings start the day again. Its time above the grain counts only as far as the
  levels on record still show it when the sensor is next flagged.
- An email that the relay may have taken isn't sent again. The bin's alerts show it as `unconfirmed`.
- A sensor exactly at the fill level is buried. Until a bin's first fill level, it counts as empty.
- Depth is measured down from the grain's surface, at the time of the check.
- A second fill level for the same time corrects the first.
- If two uploads disagree about a sensor at the same time, the warmer reading is kept.
- A temperature is -100 to 300 °C, with at most two decimals. One bad entry refuses its whole upload,
  so a reader should send `null` for a faulty sensor.
- A time may be up to an hour ahead of the server's, and counts once it has come.
- A bin is checked after each upload, fill level or adjustment, at startup, and hourly. Only the
  window that ends now is judged, so uploading old readings doesn't email about old hotspots.
- A gap of over three hours between checks, as when the server is down, starts a calm day again.
- An email is retried, at least hourly, until the relay takes it or the bin is deleted.
- If a fill level is recorded for a time up to an alert's, and the email hasn't gone yet, the alert is
  judged again before the next try. That's as of its own time, by the levels, readings and settings
  now on record. It keeps the sensors that still start a hotspot, with their true depths and rates.
  It's withdrawn from the others, where any hotspot that it replaced is open again, and it's removed
  if none is left. The bin is then checked again.
- Nobody is emailed when a hotspot ends, or when a reader goes silent.
- A bin's cables can't be changed. Deleting a bin or an account deletes its readings.
- A farm may have 200 bins, 400 keys and 10 million cable readings. A bin may have 50 cables of 50
  sensors, up to 100 m high, and 10,000 fill records. A cable may be read 100 times in a UTC day, and
  a sheet may have a million rows, counting a `null` as one. A longer history is downloaded in parts,
  by date.
