# Reviews

## 2027-01-07, at 0191adf
**No bug found.**

### What was tried
- A model written from README.md, over 15,000 random requests, of which 2,000 had `with_parts` true. Stock, visits, workloads, scores and the scores that suggestions promise all agreed after each one, and the paged movements added up.
- Every pair of 13 requests about one job and its vans, raced 20 times each. All 1,820 races ended as one of the two orders would have.
- The server killed 30 times as it sent a job, and the request retried under its key. The job and its parts were always together.
- Forty technicians writing at once, with no error in 7,200 writes. Repeated keys, a retry after a refusal, no token, an ended token and another van's technician.
- Odd text, codes, numbers, dates, positions and page marks. Lists of 6,000 kinds of part, and rankings of 300 vans with 350,000 closed jobs.

### For the owner to decide
Each of these was seen, and none breaks a rule in README.md or NOTES.md. But each could hurt a user, and the worst come first.

1. **A job that's sent can lose its part, with no warning.** Van 1's only pump is aboard for A's visit tonight. Van 2 has none, and B is waiting there for one, for a visit in 2030. Sending A to van 2 gets 204, but the pump goes to B, and A's fitting gets 409 `not_free`. Sending A back doesn't bring the pump back. This is the second open question in NOTES.md.
2. **That can happen even if the new van starts empty,** in the ticket's own case of a sick technician. Van 1's only pump is aboard for A, and B is waiting behind it. Send B and then A to van 2, which is the order that `GET /jobs` lists them in. Now B has the pump, and A has none. Should a sent visit keep what it brings?
3. **A job that's closed too soon can't be put right.** If it's closed before its pump is recorded, both the fitting and a cancel get 409 `job_ended`. It counts for good as a job that needed no parts, so as its symptom's only job it gave an empty van `odds` of 1. Likewise, a part that's fitted on a canceled job can't be taken out.
4. **An off-duty van's parts aren't suggested.** With the only spare pump on an off-duty van at the same spot, `handoff` is null. Yet a job can be sent to a van that's off duty and has no technician, with 204.
5. **Nothing goes stale.** A van whose position was a year old was ranked first, and suggested as a giver. A visit dated 2020 still held its pump.
6. **A suggestion reserves nothing.** Two vans were both pointed to a third's only pump.
7. **A greedy list can be far from the best.** The owner has chosen greedy lists, and this shows the cost. Eleven jobs used the same five parts, and 50 used one of five others, ten jobs each. The depot stop scored 11 of 61, where the other five parts would score 50.
8. **The largest rankings can time out when several are asked for at once.** This was with 300 vans, five open jobs on each, and 100,000 of the 350,000 closed jobs under one symptom, on four cores. One ranking at `limit=50` took 13 s, where README.md has 4 s for a like case. Of eight at once, three got 504. A symptom with 5,000 jobs took about 1.2 s.

### Slow, but answered rightly
- Replacing a visit or closing a job can deadlock with a move or a fitting of the same job, and replacing one can with a removal. It happened in 23 of the 1,820 races, and cost a second each time.
- On a young database, one fitting of 6,000 kinds of part on a short van took 22 s. In two other runs it took under 3 s.

## 2027-01-07, at bd40404
**Three bugs found,** by looking where the review above didn't.

### Bugs, worst first
1. **A manager whose token has been ended can stay signed in for good.**
   - *Input:* Manager M keeps sending `POST /accounts/M/token`, each time with the token from the last reply. Meanwhile the admin sends `DELETE /accounts/M/token`, and gets 204.
   - *Right answer:* Whichever request comes first, M is left with no token that works. Rule 8 in NOTES.md says that a token stops working once a manager is told that it's been ended.
   - *What it did:* In 110 of 150 tries, M still had a token that worked.
   - *Without a race:* M sends the headers of that `POST`, with `Content-Type: application/json` and `Content-Length: 2`. The admin's `DELETE` gets 204, and a new request with M's token gets 401. A second later, M sends the body, `{}`. In 10 of 10 tries that got 201 and a new token, with which M added another manager. If the admin replaces the token and doesn't end it, M gets one just the same, and the one that the admin was given gets 401.
   - *How far it goes:* A technician's unload that was held back in that way got 201 after the 204, too. A body that was 2 s late was taken, and one that was 3 s late got 503.
2. **Adding depots can stop every ranking, however far away they are.**
   - *Input:* The catalog has 20,000 parts, with codes like `W10000001`. There's one van, at 51.5, 0, and one closed job for `leak`. Add 100 depots that each list the whole catalog: one at the van, and the rest at 55.9, 0, which is some 490 km off. Each gets 201. Ask for `GET /ranking?symptom=leak&latitude=51.5&longitude=0`.
   - *Right answer:* 200, with the one van, as it gave in 0.1 s with 50 depots. README.md sets no limit on depots, and a company that lists a supplier's branches could have this many.
   - *What it did:* From the 94th depot on, it gave 507, "this needs more than a request's memory limit of 268435456 bytes: ask for less at a time". A dispatcher can't ask for less, since `limit=1&radius_m=0&max_detour_m=0` got the same. A restart didn't help. With 50,000 parts, 40 depots worked and 60 didn't.
3. **A token is replaced twice under one `Idempotency-Key`.**
   - *Input:* Send `POST /accounts/2/token` twice, under the same key.
   - *Right answer:* The repeat changes nothing, and the first token still works. README.md says that a write that's sent again under the same key isn't done twice, and neither it nor NOTES.md has an exception.
   - *What it did:* Both got 201, with different tokens, and the first token then got 401. After `DELETE /accounts/2/token`, another repeat gave the account a working token again. A comment in the code shows that a new token is meant, so the owner may prefer to change README.md.

### What else was tried, and was right
- An upgrade from the build at 571a796, with its data, while that build went on serving. The visits' lines, a key from before the upgrade and the end of the admin's stored token were as the notes say. Four copies also started together on an empty database.
- A `pg_dump` and a restore, after which the replies were the same.
- The link to the database cut 296 times during 600 handoffs, which were retried under their keys. Just 600 parts moved.
- One key used by several callers, seven lists paged an item at a time, a technician's filters, and a part that's named twice in a body or has the code `NULL`.
- A visit coming within 12 hours by the real clock, and rankings across the date line and the pole.
- Rankings of 300 vans with 3,000 kinds of part on each (2.4 s), and with 500,000 closed jobs under one symptom (2.7 s at `limit=1`).

### For the owner to decide
Each of these was seen, and none breaks a written rule.

1. **Changing a visit's date can cost it all of its parts.** Van 1 has 3 pumps. A books 3, B books 2, and A fits 1. Sending A's booking again with a new date and the same 3 pumps gets 204. A now holds 3 more and has none aboard, and B has the 2 that were A's. README.md's "a new date costs it nothing" is only so if the client sends `held`.
2. **A job can be closed while its visit still has parts to fit.** One that had booked 2 pumps and fitted none got 204, and counts for good as needing no parts. Refusing that would catch some of the last review's third case.
3. **A technician whose token has been ended is still ranked,** until the office takes them off the van or sets it off duty.
4. **A manager can record movements in anyone's name,** by replacing that person's token and using the new one. The movement's `recorded_by` is then the technician's id.
5. **`GET /healthz` gets 200 while the database can't be reached,** and other requests get 503.
6. **A return visit that needs no parts can't be booked.** It gets 400, so a job that's put off for days stays active, and counts toward its van's limit.
7. **Paging through a symptom's combinations can miss one,** if a job that used it is closed between two pages.
