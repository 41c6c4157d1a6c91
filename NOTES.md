# Notes

## Open questions about the spec
- **What makes a past job "similar"?** Here it's any closed job with the same symptom code, however old. To tell makes or models apart, give them codes of their own. Counting only recent jobs would follow changes in the parts, and keep a ranking from slowing as the years pass.
- **Is a depot's stock counted?** The spec only derives vans' stock. So a depot lists the parts that it carries, and is taken to have enough of each.
- **Can a return visit be booked before its parts are on the van?** Here it can, since a missing part is the usual reason for one. The van is then *short*, and parts that arrive go to the hold before any are free.
- **When a van is short, which of its return visits gets the part?** Whichever fits it first, up to what it booked. So a job that's refused the van's only pump, which is held for tomorrow, can book a visit of its own and fit that pump at once. The other way is to keep it for the earlier booking or the earlier date, and refuse to record the fitting.
- **When a job with a return visit changes vans, do its parts stay held on the first?** Here they don't. They're free, so that they can be handed over, but until then they can also be scored or used elsewhere. The new van is short until it has them.
- **Should a suggestion list the best five kinds of part?** Here it's greedy, and can fall well short. If 3 jobs used the same five parts, and five other parts each fixed 2 jobs alone, an empty van is told to fetch the first five. That covers 3 of the 13 jobs, and the others would cover 10. A search would do better, and take longer.
- **Might a phone resend a write after more than a day?** Its key is forgotten by then, so the movement is recorded twice. Ruling that out would take a lasting key on each movement.
- **What is "nearby"?** Within a radius that the dispatcher chooses, in a straight line from the van's last reported position. Roads and the van's other jobs aren't considered.

## Rules that must always hold
1. A van gets credit for a past job only if it has every part that job used, free and in full quantity.
2. Parts held for a booked return visit never count as free. They aren't scored, offered, handed off, unloaded or fitted on a job that didn't book them.
3. A handoff adds to one van exactly what it takes from the other.
4. A van's stock is the sum of its recorded movements, and is never below zero. A movement is never changed or erased, and a retry under the same key within a day isn't recorded twice.
5. A closed job shows just the parts that were left fitted, over all of its visits, and never changes.
6. A suggested depot stop or handoff can be carried out, and raises the van's score to just what it says.
7. A technician sees and acts for only their own van and its jobs.
8. A token stops working once a manager is told that it's been replaced or ended. Only `ADMIN_TOKEN` signs in as the admin.

## Other rules
- A hold doesn't lapse when its visit's time passes. It ends when its parts are fitted, the visit is replaced or canceled, or the job ends.
- A part that's taken out of a job goes on the job's present van, whichever van fitted it. It's held again, up to what the job's return visit booked.
- A return visit's `held` is what it has still to fit, whether or not that's on the van. The van's `short` says what's missing.
- A count is the only movement that can remove a held part, and it leaves the van short.
- A van is ranked however old its position is. The ranking shows when it was reported.
- A closed job that used no parts counts for every van.
- A suggestion reserves nothing, and each stands alone. Two vans may be pointed to the same part, and a van's depot stop and handoff are alternatives.
- A tie that's left between vans, depots or givers goes to the one that was added first.
- Of two sets of lacking parts that cost a van as many jobs, the one with fewer kinds of part is suggested first, and then the one that the commoner or later combination needs.
- A van that's short of a part is told to pick up its shortfall too, since the first to arrive are held.
- A suggestion may list more than one request can move. It's then carried out in several.
- Ids are counted across all vans, so a technician can tell from the gaps how many jobs and movements the others have had.
- Parts that were fitted on a canceled job stay off the van. Take them out first, or correct the stock by a count.
- Codes are case-sensitive, and the catalog refuses two that differ only in case.
- A technician has at most one van. Vans, depots, parts, symptoms and accounts are never deleted.
