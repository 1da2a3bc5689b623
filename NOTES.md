# Notes

## Rules that must always hold

1. A depot is never asked for more minutes, in all, than it offered, leaving out those that came
   back. That covers all the runs that share a journal, however they end, even by a kill or a power
   cut.
2. Minutes come back only from a search that reads `rejected` or `not sent`, and that can't have
   reached its depot: it wasn't picked up, every try of its request got a 4xx or wasn't sent, and
   the service never said `searching` about it. It gives back exactly its own minutes, once, and
   that changes no find and no score.
3. A search that gets no answer never makes a place less likely.
4. Finding a parcel never cancels a search that another missing parcel needs, and does cancel those
   that none needs.
5. A parcel is listed as found only if a depot or the journal said so, and then it stays found.
6. A search reads exactly `found nothing` only if its answer named no parcel.
7. A crew gets no other work while its request is open and has never been acknowledged.
8. A depot whose request got 401, 403, 404 or 405 gets no new search afterwards in that run.
9. The report comes within five seconds of the deadline, however slow or broken the depots are, so
   long as standard error is being read and the journal's disk responds. If the hunt is paused then,
   the report comes within five seconds of resuming.
10. When the hunt ends, every open search that may have been sent is canceled, or else the user is
    told that its depot may still be searching.
11. A search that may have reached its depot gets an end line only once the service has said how it
    ended, or answered 404.
12. With the same manifest, carrying on starts from exactly the finds, scores and minutes of the
    last run's report, unless that run couldn't write a line.
13. A journal that's cut off at any byte can still be carried on.

README.md's limits say where the program falls short of rules 6, 9 and 10.

## Other rules

### Choosing searches

- A search isn't requested if its minutes wouldn't fit before the deadline, which counts from when
  the manifest and the journal have been read.
- A place is searched again only if its last search found a missing parcel. One that was declined,
  rejected, not sent or never answered isn't requested again in the run that requested it, and stays
  among the leads. A later run may request it at a new charge, once that search has an end line.
- Between equal places, the earlier in the manifest comes first. Scores are compared to about ten
  digits.
- A search is acknowledged when the service first answers `searching` about it, and is overdue once
  twice its minutes have passed since then. Its crew then gets other work, but the search stays open
  until the deadline, and a late answer counts.

### Requests and their minutes

- A request that gets no reply is repeated while its minutes fit. After that it's only asked about.
  If that gets a 404, it's canceled, and reads `no answer` unless the cancellation shows that it was
  finished or declined.
- A rejected request is canceled, and reads `rejected` unless the cancellation shows that it was
  finished or declined. The depot's other open searches go on, even after a status in rule 8. A
  rejected poll only cancels its own search, which doesn't read `rejected`.
- A new search with no try sent ends as `not sent`, and frees its crew, as soon as it no longer
  fits, is called off or reaches the hunt's end. So does one whose depot refuses us while its
  request line is being saved.
- A try counts as sent if it got any status, even 408 or 429, or if a signal or a call-off cut it
  short.
- Where rule 2 allows it, minutes come back when the search ends, after any cancellation. With a
  journal, that's once its end line is on disk. Any other rejected search stays charged, even if its
  DELETE gets a 404, and a progress line says why.
- Without a journal, an offer covers one run, and nothing is saved between runs.

### Answers

- Searching a truck or a cage says nothing about the bags that were in it.
- A parcel that turns up in a place that never held it is found all the same.
- A parcel that isn't in the manifest is only logged: by name for the first 100 in an answer, and
  after that as a count. It isn't logged again from the journal.
- If a search's only find is a parcel named `nothing`, it reads `found "nothing"`, to keep rule 6.
- A search that its depot cancels unasked is listed as declined, if a poll sees that, and the
  journal says `declined`. So is one that's picked up and turns out to be canceled already, since
  the service doesn't say who canceled it.

### Cancellations, signals and pauses

- A cancellation is tried for a minute, or for four seconds after the deadline or a signal. That
  includes the GETs after a 204. Any 4xx but 404, 408 or 429 ends it sooner, unconfirmed. If the
  program is paused for a second or more, as by Ctrl-Z or Ctrl-S, it gets its whole time again.
- The crew of a search that's being canceled gets other work once the cancellation is confirmed or
  given up.
- A search that finishes just before it's canceled counts, even if it found nothing.
- SIGINT, SIGTERM and SIGHUP end the hunt as the deadline does, and then the program ends by that
  signal.

### The files

- A manifest with an unknown field, a repeated name or a name that refers to nothing is refused.
- A journal's `code` is an HTTP status, from 100 to 599. An unknown, repeated or null field is
  refused.
- A journal's missing last newline is added only when a line is next written.
- Zero bytes at the end of a journal are dropped, and the line before them counts if it's whole. A
  power cut can leave them in place of its newline, and dropping the line would break rule 1.
- A search whose request line couldn't be written isn't sent, charged or listed. After a line
  couldn't be written, no later one is, so the next run picks up the searches that were canceled.
- Adding to a journal or replacing it while a hunt is using it ends that hunt at its next line, with
  exit 3.
