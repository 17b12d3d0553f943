# Reviews

## 2027-01-07, after "Swap a route's vehicle"

**No bug found.**

### What was tried

All of this was on the built server, apart from setting the clock back, which was in a simulation.

- Swaps by a stranger and by couriers, with bad bodies and odd names, at the edge of the load, and on
  closed routes. Keys were repeated after a later swap and after a kill. In 200 races of two swaps and a
  new route for one vehicle, exactly one won each time.
- 60 random runs of 150 steps, against a brute-force model written for this review: proposals,
  withdrawals, moves, swaps, capacities, legs, reports and kills. No answer differed.
- Odd locations, paging one leg at a time, time zones, a leap second, and the years 1970 and 9999.
- Data from the version before swaps, which opens unchanged. After a swap, that version refuses to
  start on it, and harms nothing.
- 500 routes of 398 stops, with 100-byte locations. A proposal took 1.2 s, 9,900 legs 0.3 s and a
  restart 0.7 s. Forty proposals at once all succeeded within 19 s, and a swap meanwhile took 20 ms.

### For the owner to decide

README.md or NOTES.md names each of these gaps. Each was tried, and could hurt a user.

1. **A broken van can't be replaced by a smaller one while a large job is under way.** The courier was
   heading for a pickup of 9, with nothing on board. A spare of capacity 4 got `overloaded`, withdrawing
   the job got `under_way`, and closing the route got `unfinished_stops`. With no larger spare, the only
   way out is to record something false: a report, or a capacity.
2. **A job that needs no wait can't be taken back.** Its pickup is `heading` as it's confirmed, so a
   withdrawal straight afterwards got `under_way`. A slip, or a customer who cancels, then needs two
   false reports.
3. **A report that's hours early is accepted, and can't be undone.** Both stops of a job were finished
   six hours before their windows opened, and nothing marks them. Setting off that early tied up the van,
   so a job for the next hour got `no_time`.
4. **A courier who has gone silent is still offered jobs.** Their stop was past its window and
   unreported, as after a breakdown, and the route was proposed as if they would finish it right then.
5. **Setting the clock back can free a stop that a courier is driving to.** They were due to leave at
   14:50. At 14:55 a withdrawal was refused, and with the clock set back to 14:45 it was accepted.
6. **A route forgets its earlier vehicles.** After a swap, it showed a load of 9 at a finished stop, and
   a vehicle of capacity 4. Nothing says which van carried that job.
7. **A capacity can't go below a load that's already been delivered.** With 9 delivered and nothing left,
   lowering the van to 4 got `overloaded`, so jobs are still offered by 10. Swapping the van out, lowering
   it and swapping it back in does work.
8. **Some accounts can't be shut out.** An admin who tried to disable another admin got 403, as did a
   manager who tried to disable the manager that they had just added.
9. **Staff can fill the memory, and little can be deleted.** With `STET_MEMORY=200M` and about 800,000
   legs, a new job got 507, though reports and a swap still worked. Under that limit, a repeat of the last
   of 20,000 keyed swaps of a long route got 409 `already_done`, and not the reply that NOTES.md says is
   kept. With no limit set, 3,000 such repeats all got their reply.
