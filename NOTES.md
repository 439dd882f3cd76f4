# Notes

## Open questions
- **Does taking the grain away end a hotspot?** The spec only ends one that has stayed below the
  threshold for a full day. Here, time above the grain counts as time below the threshold.
  Otherwise last year's hotspot could silence the email for this year's grain. Missing readings
  don't count, and start the day again.
- **Is a lost email better than a second one?** The spec says at most one, so an email isn't sent
  again if the relay may have taken it. The bin's alerts show it as `unconfirmed`.
- **Is a hotspot one sensor, or a patch of them?** Here it's one sensor. Those that start in the
  same check share an email, and a neighbor that starts later gets its own.
- **What's a day of the window?** Here it's 24 hours, counted back from now, so no time zone is
  needed and a window never ends in a day that has only just begun.

## Rules that must always hold
1. Air never counts. A reading taken above the fill level of its time is in no trend and no alert,
   even if I record that level late.
2. A sensor's trend is the same whatever order its readings arrive in, and however often.
3. A sensor is flagged only if every day of the window has a reading from under the grain.
4. I get at most one email for a hotspot, until it has stayed below the threshold for a full day.
5. When buried grain warms at the threshold or faster, I'm told which bin, cable and depth, and how
   fast, even if the server restarts or the mail relay is down for a while.
6. Nobody else can see or change my bins, and their backlog doesn't hold up my checks.
