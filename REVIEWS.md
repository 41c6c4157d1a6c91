# Reviews

## 2027-01-07, at 0191adf
**No bug found.**

### What was tried
- A model written from README.md, over 15,000 random requests, of which 2,000 had `with_parts` true. Stock, visits, workloads, scores and the scores that suggestions promise all agreed after each one, and the paged movements added up.
- Every pair of 13 requests about one job and its vans, raced 20 times each. All 1,820 races ended as one of the two orders would have.
- The server killed 30 times as it sent a job, and the request retried under its key. The job and its parts were always together.
- Forty technicians writing at once, with no error in 7,200 writes. Repeated keys, a retry after a refusal, no token, an ended token and another van's technician.
- Odd text, codes, numbers, dates, positions and page marks. Lists of 6,000 kinds of part, and rankings of 300 vans with 350,000 closed jobs.

### For the owner to decide
Each of these was seen, and none breaks a rule in README.md or NOTES.md. But each could hurt a user, and the worst come first.

1. **A job that's sent can lose its part, with no warning.** Van 1's only pump is aboard for A's visit tonight. Van 2 has none, and B is waiting there for one, for a visit in 2030. Sending A to van 2 gets 204, but the pump goes to B, and A's fitting gets 409 `not_free`. Sending A back doesn't bring the pump back. This is the second open question in NOTES.md.
2. **That can happen even if the new van starts empty,** in the ticket's own case of a sick technician. Van 1's only pump is aboard for A, and B is waiting behind it. Send B and then A to van 2, which is the order that `GET /jobs` lists them in. Now B has the pump, and A has none. Should a sent visit keep what it brings?
3. **A job that's closed too soon can't be put right.** If it's closed before its pump is recorded, both the fitting and a cancel get 409 `job_ended`. It counts for good as a job that needed no parts, so as its symptom's only job it gave an empty van `odds` of 1. Likewise, a part that's fitted on a canceled job can't be taken out.
4. **An off-duty van's parts aren't suggested.** With the only spare pump on an off-duty van at the same spot, `handoff` is null. Yet a job can be sent to a van that's off duty and has no technician, with 204.
5. **Nothing goes stale.** A van whose position was a year old was ranked first, and suggested as a giver. A visit dated 2020 still held its pump.
6. **A suggestion reserves nothing.** Two vans were both pointed to a third's only pump.
7. **A greedy list can be far from the best.** The owner has chosen greedy lists, and this shows the cost. Eleven jobs used the same five parts, and 50 used one of five others, ten jobs each. The depot stop scored 11 of 61, where the other five parts would score 50.
8. **The largest rankings can time out when several are asked for at once.** This was with 300 vans, five open jobs on each, and 100,000 of the 350,000 closed jobs under one symptom, on four cores. One ranking at `limit=50` took 13 s, where README.md has 4 s for a like case. Of eight at once, three got 504. A symptom with 5,000 jobs took about 1.2 s.

### Slow, but answered rightly
- Replacing a visit or closing a job can deadlock with a move or a fitting of the same job, and replacing one can with a removal. It happened in 23 of the 1,820 races, and cost a second each time.
- On a young database, one fitting of 6,000 kinds of part on a short van took 22 s. In two other runs it took under 3 s.
