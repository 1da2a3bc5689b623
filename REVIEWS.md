# Reviews

## 2027-01-09, at 203ccb2

Two bugs, both rare, and six things for the owner to decide. Each was seen on the built program.
I saw no breach of SPEC.md's three rules.

### What I tried

- 300 random hunts of four runs each, sharing a journal, with lost replies, 4xx, 5xx, signals and
  kills. No depot was asked for more than it offered or than the report showed, each report was
  carried on from exactly, and the scores matched README.md's formula. One hunt lost a find, as in
  question 2.
- Journals that were cut short, doubled, linked, in use, or had CRLF, a byte order mark, zeros or a
  bad `charged`. Journals that were added to, replaced, emptied or deleted during a hunt, or were
  also its manifest or its standard error.
- Garbled answers, odd names, the largest minutes and times, an address with a path, a closed pipe
  at Ctrl-C, and Ctrl-C with 3,000 open searches or 60,000 parcels. Those reports took under 2 s.

### Bugs

**1. A find is lost for good, with no warning, if the hunt ends just after a DELETE got its 204.**

Input, with `--deadline 1h --poll 100ms --journal j`:

```json
{"depots": [{"name": "Leeds", "offered_minutes": 5}, {"name": "York", "offered_minutes": 5}],
 "places": [{"name": "bag-1", "kind": "bag", "depot": "Leeds"},
            {"name": "bag-2", "kind": "bag", "depot": "York"}],
 "parcels": [{"name": "A", "held_by": ["bag-1", "bag-2"]}, {"name": "B", "held_by": ["bag-1"]}]}
```

Both PUTs get `searching`. bag-1's poll gets `{"status":"done","found":["A"]}`, so bag-2 is called
off. It has just finished, and its DELETE gets 204. Every GET of it after that takes one second, and
gets `{"status":"done","found":["B"]}`. Press Ctrl-C 0.3 s into the first such GET.

The right answer is `Found 2 of 2 parcels`, with bag-2 reading `found B`, which is what the same
hunt gives without Ctrl-C. NOTES.md says that a search that finishes just before it's canceled
counts, and that a cancellation is tried for four seconds after the deadline or a signal. The answer
was 0.7 s away.

The program reported at once, with `Found 1 of 2 parcels`, B still missing and bag-2 as
`no longer needed`. It wrote `"status":"canceled"` for bag-2. The deadline does the same, with
one-minute bags and offers, `--deadline 62s` and bag-1 done at 61.4 s. The next run on that journal
called nobody, and B stayed missing.

**2. A search that found a parcel can read `found nothing`.** This one needs a most unlikely name.

Input: one bag that held and hides a parcel named `"\u200enothing"`, which is `nothing` after an
invisible left-to-right mark. The right answer is `found "nothing"` or the like, by rule 9 in
NOTES.md. The report's row reads exactly `found nothing`, though the parcel is listed as found.

### For the owner to decide

README.md, NOTES.md or a test allows each of these, but each can hurt a user. The worst is first.
The small cases use the ticket's Leeds, with an offer of 5.

1. **Should a run at a wrong address close the searches that it picks up?** The journal has bag-1's
   request line and no end, as after a kill. A run in which every call gets 404 writes `canceled`
   for it, and gives no warning that the depot may still be searching. The next run, at the right
   address, never asks about it and has no minutes left, so A is never found. This is the ticket's
   own slip, made one run later.
2. **Should a rejected search that may be running be picked up?** bag-1's PUT reaches the depot but
   gets 502, and every later call gets 403. The run warns, keeps the charge and writes a `rejected`
   end line. With the service mended, the next run calls nobody and gives no warning. The minutes
   are paid, and the depot's find is never fetched. The same goes, with no warning at all, for a
   DELETE that gets 204 when the GETs after it get 503: its end line says `canceled`.
3. **Should a mistyped last line be dropped in silence?** A typed
   `{"id":"s1","status":"done","found":["A",]}` with no final newline, as many editors save it, is
   taken for a cut-off line. The find is left out, and the next line that's written erases it, with
   no message. Naming some other one-line file as the journal erases its text in the same way.
4. **Should a request that never reached the service be charged?** The demo with a journal and a
   wrong port, so that no call connects, costs 75 of its 195 minutes for good when it's stopped. So
   does an address that answers 301. That's the loss that the ticket describes.
5. **Should a search that was never sent be charged?** With a journal, an address that gives 404 to
   everything can still cost minutes, when a refusal arrives while request lines are being saved.
   With sixty parcels and four depots of ten crews, 17 of 200 runs lost 95 of 480 minutes. Those
   searches read `no answer`, and had no PUT. With three crews it was 1 run of 100, and with the
   demo none of 150.
6. **Should a kill lose a refund?** bag-1's PUT gets 403, its DELETE gets 503, and the program is
   killed in the minute for which that's retried. The next run lists it as `no answer`, and its five
   minutes stay charged.
