# Notes

## Rules that must always hold
1. A van gets credit for a past job only if it has every part that job used, in full quantity: spare for its `score`, and free for its `free_score`.
2. A held part is never free, and a held or expected part is never spare, so neither is counted in a van's `score` or suggested as a handoff from it. A held part isn't unloaded, fitted on a job that didn't book it, or handed off except along with its own job.
3. A handoff adds to one van exactly what it takes from the other, including when it's part of sending a job.
4. A van's stock is the sum of its recorded movements, and is never below zero. A movement is never changed or erased, and no write of any kind is done twice under one key within a day.
5. A closed job shows just the parts that were left fitted, over all of its visits, and never changes.
6. A suggested depot stop or handoff can be carried out, and raises the van's score to just what it says.
7. A technician sees and acts for only their own van and its jobs.
8. A token stops working once a manager is told that it's been replaced or ended, and nothing more is ever saved with it, even by a request that had begun. Only `ADMIN_TOKEN` signs in as the admin.
9. Once a part is aboard for a visit, nothing that's done for another job takes it away. Only a count, or a change to that visit or its own job, can. Sending a job costs no visit a part, not even its own.
10. For each part, a van's visits together have aboard just its `held` less its `short`.
11. A full van is never given another active job, even when dispatchers act at the same moment.
12. To *send* a job is to move it with `with_parts` true. It and just the parts aboard for its visit move together, or neither moves.

## Other rules
The owner has decided these:
- A closed job counts in its symptom's history however old it is.
- A depot's stock isn't counted. It's taken to have enough of each part that it lists.
- When a job changes vans without its parts, they're released on the old van, and a visit that's waiting for them there gets them first.
- An idempotency key belongs to the account, and outlasts its token.
- Visits that were booked before there were lines stand ahead of newer ones, by their `at` and then by job id.

And these were chosen here:
- A hold doesn't lapse when its visit's time passes. It ends when its parts are fitted, the visit is replaced or canceled, or the job ends.
- A part that's taken out of a job goes on the job's present van, whichever van fitted it. It's held again only up to what the job's return visit booked.
- When a count removes held parts, the visits at the back of the line lose theirs first.
- A van is ranked however old its position is. The ranking shows when it was reported.
- A closed job that used no parts counts for every van.
- A suggestion reserves nothing, and each stands alone. Two vans may be pointed to the same part, and a van's depot stop and handoff are alternatives.
- A tie that's left between vans, depots or givers goes to the one that was added first.
- Of two sets of lacking parts that cost a van as many jobs, the one with fewer kinds of part is suggested first, and then the one that the commoner or later combination needs.
- A suggestion may list more than one request can move. It's then carried out in several.
- Giving a job its first van counts as moving it there.
- A job that's given to a van just as its limit is lowered, or as one of its visits is canceled, may count as having come first.
- A job expects nothing for as long as it has a visit, even one whose time has passed or whose parts have all been fitted.
- `full_vans` counts every full van that's working and within the radius, whatever the ranking's `limit`.
- Ids are counted across all vans, so a technician can tell from the gaps how many jobs and movements the others have had.
- Parts that were fitted on a canceled job stay off the van. Take them out first, or correct the stock by a count.
- Codes are case-sensitive, and the catalog refuses two that differ only in case.
- A technician has at most one van. Vans, depots, parts, symptoms and accounts are never deleted.
