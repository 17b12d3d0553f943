# Reviews

## 2027-01-07, after "Swap a route's vehicle"

**No bug found.**

### What was tried

All of this was on the built server, apart from setting the clock back, which was in a simulation.

- Swaps by a stranger and by couriers, with bad bodies and odd names, at the edge of the load, and on
  closed routes. Keys were repeated after a later swap and after a kill. In 200 races of two swaps and a
  new route for one vehicle, exactly one won each time.
- 60 random runs of 150 steps, against a brute-force model written for this review: proposals,
  withdrawals, moves, swaps, capacities, legs, reports and kills. No answer differed.
- Odd locations, paging one leg at a time, time zones, a leap second, and the years 1970 and 9999.
- Data from the version before swaps, which opens unchanged. After a swap, that version refuses to
  start on it, and harms nothing.
- 500 routes of 398 stops, with 100-byte locations. A proposal took 1.2 s, 9,900 legs 0.3 s and a
  restart 0.7 s. Forty proposals at once all succeeded within 19 s, and a swap meanwhile took 20 ms.

### For the owner to decide

README.md or NOTES.md names each of these gaps. Each was tried, and could hurt a user.

1. **A broken van can't be replaced by a smaller one while a large job is under way.** The courier was
   heading for a pickup of 9, with nothing on board. A spare of capacity 4 got `overloaded`, withdrawing
   the job got `under_way`, and closing the route got `unfinished_stops`. With no larger spare, the only
   way out is to record something false: a report, or a capacity.
2. **A job that needs no wait can't be taken back.** Its pickup is `heading` as it's confirmed, so a
   withdrawal straight afterwards got `under_way`. A slip, or a customer who cancels, then needs two
   false reports.
3. **A report that's hours early is accepted, and can't be undone.** Both stops of a job were finished
   six hours before their windows opened, and nothing marks them. Setting off that early tied up the van,
   so a job for the next hour got `no_time`.
4. **A courier who has gone silent is still offered jobs.** Their stop was past its window and
   unreported, as after a breakdown, and the route was proposed as if they would finish it right then.
5. **Setting the clock back can free a stop that a courier is driving to.** They were due to leave at
   14:50. At 14:55 a withdrawal was refused, and with the clock set back to 14:45 it was accepted.
6. **A route forgets its earlier vehicles.** After a swap, it showed a load of 9 at a finished stop, and
   a vehicle of capacity 4. Nothing says which van carried that job.
7. **A capacity can't go below a load that's already been delivered.** With 9 delivered and nothing left,
   lowering the van to 4 got `overloaded`, so jobs are still offered by 10. Swapping the van out, lowering
   it and swapping it back in does work.
8. **Some accounts can't be shut out.** An admin who tried to disable another admin got 403, as did a
   manager who tried to disable the manager that they had just added.
9. **Staff can fill the memory, and little can be deleted.** With `STET_MEMORY=200M` and about 800,000
   legs, a new job got 507, though reports and a swap still worked. Under that limit, a repeat of the last
   of 20,000 keyed swaps of a long route got 409 `already_done`, and not the reply that NOTES.md says is
   kept. With no limit set, 3,000 such repeats all got their reply.

## 2027-01-07, a second look

**No bug found.**

### What was tried

This looked where the review above didn't. It was on the built server, apart from a wrong clock and a
month passing, which were in a simulation.

- Accounts: each role adding, disabling and enabling each other role, and itself. Odd names and passwords,
  one name added ten times at once, ended tokens after a kill, and new `ADMIN_` settings on old data.
- Every write but a swap and a report, repeated under its key after a kill. Only a login ran twice, and a
  repeat of `POST /users` got 409 `already_done`. Also one key from two users, and 40 twins, 20 at a time.
- Twelve callers at once, making 47,000 requests through 54 kills and stops, with waits running out in real
  time. No accepted job or report was lost, no fixed stop moved, and no reply was a 500.
- The reason why a job doesn't fit, against brute force, for 3,500 jobs on sparse and slowed legs. None
  differed. Also odd names in `missing_leg`, and paging through jobs while deleting them.
- Odd numbers, times, repeated fields, queries and paths, and README.md's example. An expected time that a
  slower leg pushes past 9999 is written as `+010000-…`, which isn't RFC 3339.
- The data folder: a second server on it, a link to it, and removing or replacing it while in use, after
  which writes get 503. Files that were damaged, cut short or missing stopped the start or lost nothing,
  except as in 16 below.
- 500 waiting routes of 398 stops. Paging reached every route and job. A batch of 10,000 legs that moved
  every wait took 0.6 s, even with its names escaped. Fifteen kills, nine after a rewrite of the journal
  had begun, lost nothing. Of 100 proposals at once, 55 were answered, and the rest were turned away or
  ran out of time.

### For the owner to decide

These are besides the nine above. Each was tried, and could hurt a user. README.md or NOTES.md has the
rule behind 10 to 14.

10. **A spare that has a route for tomorrow can't be used today.** Swapping to it got `vehicle_busy`, though
    that route was empty and a day away, and a handover to its courier got `courier_busy`. Nor can
    tomorrow's route be opened for a van while today's is open.
11. **A clock that runs ahead can tie a courier to a stop for good.** They were due to leave at 14:50. The
    clock wrongly said 15:00 during a restart, or while an unrelated leg was supplied. Back at 09:05, the
    stop was still `heading`, its withdrawal got 409, and a job for that morning got `no_time`.
12. **Loading may run far past a window.** A pickup with two hours of loading was confirmed in a window that
    closed in 15 minutes. SPEC.md's "counting waiting and loading time" could mean that it has to end inside.
13. **A route forgets who drove it, and what was late.** After a handover and closing, it named only the new
    courier, who had finished nothing, and the one who had finished every stop got 404. A stop that showed
    `is_late` lost that mark when it was finished.
14. **Nothing marks a route that will overrun its shift.** A slower leg put the last stop two hours past
    `ends_at`, but inside its window, so no stop had `is_late`. Only asking for a proposal said `route_late`.
15. **Under a tight memory limit, a manager can be unable to supply even one leg.** With the 500 long routes
    and `STET_MEMORY=300M`, of which the data took 93 MB, one unrelated leg was accepted. Once all 500 waits
    had run out, it got 507 "ask for less at a time" on each try until a restart, though new jobs were
    accepted. Such a restart peaked at 238 MB, even with a limit of 160M. This isn't counted as a bug, since
    it took the largest data and a small limit, and nothing was lost.
16. **A journal that's cut short after a kill is taken for a torn write.** With half of it cut off by hand,
    the server started with 19 of 30 confirmed jobs. Its log said only that 777 bytes had been removed. That's
    the store's way, but it means that a partial copy of the data folder can look whole.
