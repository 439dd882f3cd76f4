# Reviews
The three bugs below have since been fixed, and so have points 1, 2 and 11. The owner accepted points 3
to 10, which README.md gives as limits.

## 2027-01-07, at a1552c3
Below, the bin has a 3-day window and a threshold of 30, unless it says otherwise. Its sensor at 100 cm
is read every 6 hours, and its level has long been 350 cm.

### Bug: an email about a refill silences the new grain's real warming
**Input.** The grain reads a steady 5.00. I record 0 cm at hour 1 and 350 cm at hour 26, each as it
happens, so the sensor is out of the grain for 25 hours. The new grain reads a steady 20.00 from hour 30
to hour 72. Then it warms by 0.48 each reading, to 38.24 at hour 300.

**Right answer.** An email about that warming, some time after hour 72. Rule 7 in NOTES.md says that once
a sensor has been out of the grain for a full day, warming in the grain that next buries it is emailed.
With the refill at hour 50 instead, one comes at hour 102, saying "from 20.00 to 22.40 °C".

**What it did.** It sent one email, at hour 30, when nothing was warming: "+5.00 °C a day, from 5.00 to
20.00 °C". That's just the step from the old grain to the new, so a farmer would dismiss it. No other
email or alert came in the nine days that the grain heated, though at hour 300 the trends showed it
`flagged` at +1.92. The default 5-day window does the same. Seen in a scene, on the simulated clock.

README.md gives the spare email as a limit, and the owner accepted that. It doesn't give the missed one.
The email at hour 30 opens a hotspot, for which SPEC.md allows one email, so the owner may need to say
how that rule and rule 7 meet.

### For the owner to decide
README.md or NOTES.md names each of these. I saw each happen, and each could hurt. Worst first.
1. **A hotspot only ends if the checks watch it cool.** Grain is emailed at hour 0, is level for ten days,
   and then warms by 1.92 °C a day. That's normally emailed at hour 258. No second email had come by hour
   336 if the server was off for 4 hours each night. Nor had one if the reader was offline until hour 288,
   and then uploaded every reading that it had kept.
2. **A waiting email is lost to new settings.** While the relay is down, three days of warming raise an
   alert. I widen the window to 5 days, and record 360 cm for an hour ago, which puts nothing in the air.
   The alert vanishes, and no email comes when the relay is back.
3. **One gap stops alerts for weeks.** With a 30-day window, a 36-hour gap 25 days ago leaves grain that's
   warming by 1 °C a day, at 40 °C, as `missing_days`. It isn't silent, so nothing is being emailed.
4. **A warm glitch hides warming, and can't be corrected.** One 85.00 at hour -60, before 12.00, 12.80 and
   13.60, gives -21.59 °C a day and no email. Uploading the true value for that time changes nothing.
5. **An email can be lost for good.** If the server is killed while the relay is deciding, and the relay
   then refuses, the alert stays `unconfirmed` and that hotspot gets no email. A notice that's cut off
   like that waits a week, as its own test shows.
6. **A bin with no level isn't watched,** and its warming readings are accepted without a word.
7. **Warming isn't emailed if its readings arrive over a day late,** and are the latest that there are.
8. **One faulty value refuses a whole upload,** such as -127, or 21.0625 with its four decimals.
9. **Air can cause a second email.** Grain that warms throughout is emailed at hour 0. The sensor is in
   cold air from hour 11 to 25, which I record at hour 48, and a second email comes at once. That's against
   the letter of SPEC.md and rule 4, but the owner has accepted it before.

### What else I tried, and found right
- The built server, with a stand-in relay over STARTTLS: the emails of the ticket's cases 1 to 6, and
  names and addresses outside ASCII. A relay that's down, answers 451 or 550, drops the line, or refuses
  one farm's 60 emails, which didn't delay another farm's.
- A kill while an email waits, a late level in the middle of sending, and 90 racing and repeated uploads.
- 600 sensors' trends, temperatures, `last_read_at` and sheets, against an exact model of my own, over
  random levels and shuffled uploads with `null`s and conflicts.
- Each of a bin's routes as a stranger, another farm and a reader's key. Resets and `ALLOWED_EMAILS` with
  look-alike addresses, and deleting an account while its email waits.
- Odd times, dates, numbers and cursors, and 40 odd cable names in the sheet.
- 2,500 sensors with the longest names, 51 alerts of 2,500 sensors each, and both scripts in slow/.

I didn't try a real relay or spreadsheet, or time a check with 50 emails in doubt.

## 2027-01-07, a second review, at 1e39471
The code is the same as above, so I looked elsewhere: at the server's clock, the limits on its work,
stopping it, its files and upgrades.

### Bug 1: a clock that's briefly ahead stops a bin's notices until that date comes
**Input.** The bin is as above, and reads a steady 10.00. At hour 1 the server restarts with its clock a
year ahead, and ten minutes later the clock is put right. The reader goes on until hour 24, and then dies.

**Right answer.** A notice at hour 48, and another each week, by rule 13 in NOTES.md. Without the clock's
slip they come at hours 48, 217, 386 and 555. README.md assumes a steady clock only for calm days.

**What it did.** It sent a false notice during those ten minutes, and none after that, up to hour 600,
where I stopped. The trends showed the sensor as `silent` and not muted, and the overview gave a
`last_notice_at` in the next year. So the grain goes unwatched, and the farmer isn't told. A clock that's
30 days ahead does the same. Seen in a scene, on the simulated clock.

### Bug 2: on the largest bin, a late level can leave an email waiting through every try
**Input.** This takes a bin near the limits: 50 cables of 50 sensors at 100 to 5,000 cm, filled to
5,000 cm, with a 30-day window of 96 readings a day. Each height warms at its own rate, from 0.30 to
0.79 °C a day.
1. I lower the threshold from 79 to 30, a step at a time. That sends 50 emails, each naming every cable.
2. I raise the threshold, record 0 cm from 25 hours ago and a refill now, and upload a reading. Then I
   repeat step 1.
3. I do step 2 again, but this time I make the spell by correcting the last refill to 0 cm.
4. While the relay is down, one more such refill and reading raise an alert for all 2,500 sensors.
5. I record 5,100 cm for 90 hours ago, which puts nothing in the air, and the relay comes back.

Between steps 2 and 3 I also did steps 4 and 5, so there were 151 earlier emails in all.

**Right answer.** The email, at the next try, by rule 5. README.md says that emails in doubt make a check
slower, but not that they can stop an email.

**What it did.** Each of the next nine tries, one of them after a restart, ended with "it used more CPU
time than `limits` in its jobs.Options allows" in the log. When I stopped, after 11 minutes, the alert was
still `waiting`, all 2,500 sensors were `flagged`, and no email had come. With 100 earlier emails, eight
tries failed like that and the ninth got through. With 50, the email came in 8 s. Those numbers will
depend on the machine. Seen on the built server, with a stand-in relay.

### For the owner to decide
These add to the nine above.

10. **A late refill can hide warming altogether, though the reader never stops.** The bin is emptied at
    hour 0 and refilled at hour 96. The new grain heats from 20 to 32 °C between hours 150 and 300, and
    stays there. If I record the refill on time, an email comes at hour 168. If I record it at hour 384,
    none comes, and the sensor is `below_threshold`. README.md says that past windows aren't searched, but
    rule 7 promises that email "however late I record the levels".
11. **A reader that uploads once a day can keep a hotspot open,** as in 1 above. With the grain of that case,
    and each day's readings sent 3 hours after the last of them, no second email had come by hour 387.
    Notices came on most days instead. SPEC.md expects several uploads a day.

### What else I tried, and found right
- SIGTERM at three points of sending an email. A restart or a power cut each night for 16 days, which
  didn't keep a hotspot from ending, or the next from being emailed.
- A second server on the same data, and data behind a link. With each of a small store's files cut in
  half or removed, it either had every reading or refused to start.
- Data from the build at 83350f8, with a session, a reader's key, a sent alert and two that were waiting.
  One of those had a late level after the upgrade. Each was emailed once.
- A relay that answers 421, 450, 452 or 554 to one farm's 40 emails, or takes 10 s over each. Another
  farm's email wasn't delayed.
- A farm with 66 of the largest bins, whose overview took 38 s. Another farm's emails came within a second
  during its checks, and that farm's uploads took under 0.1 s while the large one was purged.
- Uploads of 2,000 entries scattered over full bins, and four sheets of a million rows at once, with the
  longest cable names.
- A warm glitch, and a threshold that was too low for a minute. Each sent a spare email, and the real
  warming that followed was emailed too.
- Misspelled and repeated JSON fields, times without a zone, odd bin names in a subject, and addresses
  with capitals, an apostrophe or combining marks.

I didn't try a real relay or spreadsheet, or the notice of a farm that has reached 10 million readings.
