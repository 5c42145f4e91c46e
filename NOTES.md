# Notes

## Open questions
SPEC.md leaves these open. Each has the answer that the program gives today.

- **When is the news?** Each show has its own `news_at`, which is also when it ends. A show with a
  bulletin in the middle is scheduled as two shows.
- **Is the local share by tracks or by airtime?** By tracks, and for each show by itself.
- **Does a track count if only part of it falls in a limit's period?** Yes. That's the stricter
  reading, so it's the safer one for the license.
- **Does talk or the news end a run of tracks "in a row"?** No, for the same reason. Only another
  track does, or the end of the limit's period.
- **Is a running order with violations saved?** Yes, so that it can be mended a track at a time. It
  counts against the shows around it meanwhile, and they're told of the clash too.

## Rules that must always hold
1. If my order breaks a repetition limit, I'm told, even when the other plays are in another show.
2. A collaboration counts for every artist who's credited on it.
3. If I take a suggestion, it creates no new violation, in my show or in anyone else's.
4. A suggested set ends by the news, to the second.
5. An explicit track is flagged if any second of it is outside the allowed hours, and a show is
   flagged if it has too few local tracks.
6. Only the music director changes the catalog, the rules and the schedule. Only they and I change my
   running order.
7. What the service said it saved is still there after a crash.
