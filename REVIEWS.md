# Reviews

## 2027-01-07, at a1552c3
Below, the bin has a 3-day window and a threshold of 30, unless it says otherwise. Its sensor at 100 cm
is read every 6 hours, and its level has long been 350 cm.

### Bug: an email about a refill silences the new grain's real warming
**Input.** The grain reads a steady 5.00. I record 0 cm at hour 1 and 350 cm at hour 26, each as it
happens, so the sensor is out of the grain for 25 hours. The new grain reads a steady 20.00 from hour 30
to hour 72. Then it warms by 0.48 each reading, to 38.24 at hour 300.

**Right answer.** An email about that warming, some time after hour 72. Rule 7 in NOTES.md says that once
a sensor has been out of the grain for a full day, warming in the grain that next buries it is emailed.
With the refill at hour 50 instead, one comes at hour 102, saying "from 20.00 to 22.40 °C".

**What it did.** It sent one email, at hour 30, when nothing was warming: "+5.00 °C a day, from 5.00 to
20.00 °C". That's just the step from the old grain to the new, so a farmer would dismiss it. No other
email or alert came in the nine days that the grain heated, though at hour 300 the trends showed it
`flagged` at +1.92. The default 5-day window does the same. Seen in a scene, on the simulated clock.

README.md gives the spare email as a limit, and the owner accepted that. It doesn't give the missed one.
The email at hour 30 opens a hotspot, for which SPEC.md allows one email, so the owner may need to say
how that rule and rule 7 meet.

### For the owner to decide
README.md or NOTES.md names each of these. I saw each happen, and each could hurt. Worst first.
1. **A hotspot only ends if the checks watch it cool.** Grain is emailed at hour 0, is level for ten days,
   and then warms by 1.92 °C a day. That's normally emailed at hour 258. No second email had come by hour
   336 if the server was off for 4 hours each night. Nor had one if the reader was offline until hour 288,
   and then uploaded every reading that it had kept.
2. **A waiting email is lost to new settings.** While the relay is down, three days of warming raise an
   alert. I widen the window to 5 days, and record 360 cm for an hour ago, which puts nothing in the air.
   The alert vanishes, and no email comes when the relay is back.
3. **One gap stops alerts for weeks.** With a 30-day window, a 36-hour gap 25 days ago leaves grain that's
   warming by 1 °C a day, at 40 °C, as `missing_days`. It isn't silent, so nothing is being emailed.
4. **A warm glitch hides warming, and can't be corrected.** One 85.00 at hour -60, before 12.00, 12.80 and
   13.60, gives -21.59 °C a day and no email. Uploading the true value for that time changes nothing.
5. **An email can be lost for good.** If the server is killed while the relay is deciding, and the relay
   then refuses, the alert stays `unconfirmed` and that hotspot gets no email. A notice that's cut off
   like that waits a week, as its own test shows.
6. **A bin with no level isn't watched,** and its warming readings are accepted without a word.
7. **Warming isn't emailed if its readings arrive over a day late,** and are the latest that there are.
8. **One faulty value refuses a whole upload,** such as -127, or 21.0625 with its four decimals.
9. **Air can cause a second email.** Grain that warms throughout is emailed at hour 0. The sensor is in
   cold air from hour 11 to 25, which I record at hour 48, and a second email comes at once. That's against
   the letter of SPEC.md and rule 4, but the owner has accepted it before.

### What else I tried, and found right
- The built server, with a stand-in relay over STARTTLS: the emails of the ticket's cases 1 to 6, and
  names and addresses outside ASCII. A relay that's down, answers 451 or 550, drops the line, or refuses
  one farm's 60 emails, which didn't delay another farm's.
- A kill while an email waits, a late level in the middle of sending, and 90 racing and repeated uploads.
- 600 sensors' trends, temperatures, `last_read_at` and sheets, against an exact model of my own, over
  random levels and shuffled uploads with `null`s and conflicts.
- Each of a bin's routes as a stranger, another farm and a reader's key. Resets and `ALLOWED_EMAILS` with
  look-alike addresses, and deleting an account while its email waits.
- Odd times, dates, numbers and cursors, and 40 odd cable names in the sheet.
- 2,500 sensors with the longest names, 51 alerts of 2,500 sensors each, and both scripts in slow/.

I didn't try a real relay or spreadsheet, or time a check with 50 emails in doubt.
