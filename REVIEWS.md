# Reviews

## 2027-01-09, at 203ccb2

Two bugs, both rare, and six things for the owner to decide. Each was seen on the built program.
I saw no breach of SPEC.md's three rules.

### What I tried

- 300 random hunts of four runs each, sharing a journal, with lost replies, 4xx, 5xx, signals and
  kills. No depot was asked for more than it offered or than the report showed, each report was
  carried on from exactly, and the scores matched README.md's formula. One hunt lost a find, as in
  question 2.
- Journals that were cut short, doubled, linked, in use, or had CRLF, a byte order mark, zeros or a
  bad `charged`. Journals that were added to, replaced, emptied or deleted during a hunt, or were
  also its manifest or its standard error.
- Garbled answers, odd names, the largest minutes and times, an address with a path, a closed pipe
  at Ctrl-C, and Ctrl-C with 3,000 open searches or 60,000 parcels. Those reports took under 2 s.

### Bugs

**1. A find is lost for good, with no warning, if the hunt ends just after a DELETE got its 204.**

Input, with `--deadline 1h --poll 100ms --journal j`:

```json
{"depots": [{"name": "Leeds", "offered_minutes": 5}, {"name": "York", "offered_minutes": 5}],
 "places": [{"name": "bag-1", "kind": "bag", "depot": "Leeds"},
            {"name": "bag-2", "kind": "bag", "depot": "York"}],
 "parcels": [{"name": "A", "held_by": ["bag-1", "bag-2"]}, {"name": "B", "held_by": ["bag-1"]}]}
```

Both PUTs get `searching`. bag-1's poll gets `{"status":"done","found":["A"]}`, so bag-2 is called
off. It has just finished, and its DELETE gets 204. Every GET of it after that takes one second, and
gets `{"status":"done","found":["B"]}`. Press Ctrl-C 0.3 s into the first such GET.

The right answer is `Found 2 of 2 parcels`, with bag-2 reading `found B`, which is what the same
hunt gives without Ctrl-C. NOTES.md says that a search that finishes just before it's canceled
counts, and that a cancellation is tried for four seconds after the deadline or a signal. The answer
was 0.7 s away.

The program reported at once, with `Found 1 of 2 parcels`, B still missing and bag-2 as
`no longer needed`. It wrote `"status":"canceled"` for bag-2. The deadline does the same, with
one-minute bags and offers, `--deadline 62s` and bag-1 done at 61.4 s. The next run on that journal
called nobody, and B stayed missing.

**2. A search that found a parcel can read `found nothing`.** This one needs a most unlikely name.

Input: one bag that held and hides a parcel named `"\u200enothing"`, which is `nothing` after an
invisible left-to-right mark. The right answer is `found "nothing"` or the like, by rule 9 in
NOTES.md. The report's row reads exactly `found nothing`, though the parcel is listed as found.

### For the owner to decide

README.md, NOTES.md or a test allows each of these, but each can hurt a user. The worst is first.
The small cases use the ticket's Leeds, with an offer of 5.

1. **Should a run at a wrong address close the searches that it picks up?** The journal has bag-1's
   request line and no end, as after a kill. A run in which every call gets 404 writes `canceled`
   for it, and gives no warning that the depot may still be searching. The next run, at the right
   address, never asks about it and has no minutes left, so A is never found. This is the ticket's
   own slip, made one run later.
2. **Should a rejected search that may be running be picked up?** bag-1's PUT reaches the depot but
   gets 502, and every later call gets 403. The run warns, keeps the charge and writes a `rejected`
   end line. With the service mended, the next run calls nobody and gives no warning. The minutes
   are paid, and the depot's find is never fetched. The same goes, with no warning at all, for a
   DELETE that gets 204 when the GETs after it get 503: its end line says `canceled`.
3. **Should a mistyped last line be dropped in silence?** A typed
   `{"id":"s1","status":"done","found":["A",]}` with no final newline, as many editors save it, is
   taken for a cut-off line. The find is left out, and the next line that's written erases it, with
   no message. Naming some other one-line file as the journal erases its text in the same way.
4. **Should a request that never reached the service be charged?** The demo with a journal and a
   wrong port, so that no call connects, costs 75 of its 195 minutes for good when it's stopped. So
   does an address that answers 301. That's the loss that the ticket describes.
5. **Should a search that was never sent be charged?** With a journal, an address that gives 404 to
   everything can still cost minutes, when a refusal arrives while request lines are being saved.
   With sixty parcels and four depots of ten crews, 17 of 200 runs lost 95 of 480 minutes. Those
   searches read `no answer`, and had no PUT. With three crews it was 1 run of 100, and with the
   demo none of 150.
6. **Should a kill lose a refund?** bag-1's PUT gets 403, its DELETE gets 503, and the program is
   killed in the minute for which that's retried. The next run lists it as `no answer`, and its five
   minutes stay charged.

## 2027-01-09, a second review, at 8e38b36

The code is the same as above, so I looked where that review didn't, and don't repeat its findings.
Four more bugs, of which only the first is at all likely, and six more things for the owner to
decide. Each was seen on the built program. I saw no breach of SPEC.md's three rules.

### What I tried

- An https service, with signals, a kill, an untrusted certificate and a handshake that hangs.
  Connections that are kept open, closed when idle or dropped in mid-PUT. Chunked, dripping and
  deeply nested answers, and 600 answers of about 1 MiB at once.
- Real deadlines, with Ctrl-Z, Ctrl-S, and Ctrl-C during the last cancellations. Ctrl-C twice,
  `nohup`, a closed terminal, closed or full output, few file descriptors, and 100,000 polls.
- Odd options and addresses, pipes and devices for files, searches typed in beside an open one, and
  parcels that join or leave between runs.

"The two bags" below are the ticket's Leeds, where bag-1 held and hides A, and bag-2 B.

### Bugs

**1. A hunt that's paused until five seconds past its deadline cancels nothing, and loses its open
searches' finds.**

Input: the two bags at one minute each, with two crews, an offer of 2, `--deadline 70s` and no
journal. The service is healthy, and finishes both searches at 60 s. Press Ctrl-Z at 3 s, and resume
at 80 s.

The right answer is `Found 2 of 2 parcels` and exit 0, which it gives if it's resumed at 74.5 s. By
NOTES.md, each open search's cancellation is tried, and one that had finished by then counts.

Resumed at 75.5 s or later, it made no call at all after its two PUTs. It reported
`Found 0 of 2 parcels`, with both bags as `no answer`, and exited with 1. It did warn that the
cancellations weren't confirmed, after a line that starts `cleanup failed: the cleanup of a call to
as_cleanup`. It never printed the searches' ids, so the finds can't be fetched. With a journal, the
next run gets them. A terminal that was paused by Ctrl-S until 30 s past the deadline also left its
open search with no DELETE.

**2. A place is requested and charged again while its earlier search is still running.**

Input: Leeds has two crews and offers 15. Its five-minute bag-1 held A and B. The service answers
`searching` about s1, and the journal has a search that was typed in after s1 got no answer:

    {"id":"s1","depot":"Leeds","place":"bag-1","minutes":5}
    {"id":"phone-1","depot":"Leeds","place":"bag-1","minutes":5}
    {"id":"phone-1","status":"done","found":["A"]}

The right answer is to ask about s1 and wait, as it does without the last two lines. NOTES.md says
that a later run may request such a place, "but not until that search has an end line".

The program asked about s1 and sent a new PUT for bag-1 at the same moment. So both crews were on
one bag, and the depot's last five minutes were spent. It does the same if phone-1 was declined.

**3. With more crews than file descriptors, a hunt with a journal pays for its searches and then
cancels them all.**

Input: 6,000 parcels, 3,000 places and 200 depots, each with six crews and an offer of 60. The
service takes 0.5 s over each call. Run it with a new journal, under a hard limit of 1,024 open
files, as after `ulimit -n 1024`. A soft limit does no harm.

The right answer is a whole hunt. Without `--journal`, it finishes about 1,450 searches under the
same limit, and nothing is wrong with the journal or its disk.

The program sent 1,013 requests and then exited with 3, saying `the journal couldn't be written` and
`too many files are open`. No search had finished, and 8,365 minutes stayed charged. The next two
runs on that journal failed in the same way. So did 600 crews under a limit of 256.

**4. With 60,000 parcels, the report can be late.** That's a thousand times SPEC.md's size.

Input: 60,000 parcels, each held by four of 30,000 places. Press Ctrl-C with 3,000 searches open,
whose DELETEs each take 3 s and get `{"status":"done","found":[]}`. The report is due in five
seconds, by rule 5 in NOTES.md, and took 6.7 s. With just six searches open, DELETEs that hang and
`--leads 100000`, it took 7.9 s. With 6,000 parcels, every case that I tried was in time.

The first review's bug 2 also has a twin: a search that finds a parcel named `nothing new` reads
`found nothing new`, which README.md keeps for a search with no new find.

### For the owner to decide

The worst is first.

1. **Should a 204 count as a cancellation while the service still says `searching`?** At the
   deadline, bag-1's DELETE gets 204, and all four GETs after it get `searching`. There's no warning
   that the depot may still be searching, and the end line says `canceled`. The depot then finds A,
   and the next run never asks. It's the first review's question 2 again, but here the service has
   said that the search is still going.
2. **Should taking a found parcel off the manifest erase its clue?** bag-1 held A and B, and the
   journal's one search of it found A. With A still listed, bag-1 scores 0.69, is searched again,
   and gives up B. With A removed, as one might once it's delivered, bag-1 scores 0.20 and the run
   calls nobody, though the minutes are there. Nothing warns of this.
3. **Should a parcel that joins the manifest get a search?** bag-1 was searched for A, and came up
   empty. B is then added, held only by bag-1. With 55 minutes left, the run calls nobody and exits
   with 1. No run on that journal will send an order that lists B.
4. **Should one 404 to a poll throw a paid search away?** With the two bags and an offer of 5,
   bag-1's PUT gets `searching`, and only its first GET gets 404, as from a replica that lags. The
   program cancels it, stays charged, and ends with nothing found.
5. **Should a second Ctrl-C drop the report and the warning?** With the two bags and no journal, A
   is found, and bag-2's DELETE gets 503. Nothing is printed after the first Ctrl-C, and a second
   one, a second later, ends the program. There's no report, and no word that bag-2 is still being
   searched. It's the library's way, but README.md doesn't mention it.
6. **Should a depot that's stuck get more work?** Leeds has one crew, an offer of 3 and three
   one-minute bags, and answers `searching` for ever. As each search became overdue, the next was
   requested. So the whole offer was spent for no answer, with three searches open on one crew.
