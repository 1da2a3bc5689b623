# Notes

## Open questions about the spec

- Should a signal end a hunt that's blocked on its report or its disk? The program can't tell that
  from Ctrl-S, after which the finds are still wanted. So it waits, and only a second Ctrl-C or a
  kill ends it sooner. A time limit would suit a supervisor that sends nothing but SIGTERM.
- Should a request that's cut short while it's connecting be free? The HTTP client doesn't say how
  far such a call got, so it counts as sent, to keep rule 1. At an address that drops connections
  silently, Ctrl-C can therefore still cost minutes.

## Rules that must always hold

1. A depot is never asked for more minutes, in all, than it offered. That covers all the runs that
   share a journal, however they end, even by a kill or a power cut. A request doesn't count if
   every try of it was unsent or turned away, and the service never said `searching` about it.
2. A search that gets no answer never makes a place less likely.
3. Finding a parcel never cancels a search that another missing parcel needs, and does cancel those
   that none needs.
4. A parcel is listed as found only if a depot or the journal said so, and then it stays found.
5. The report comes within five seconds of the deadline, however slow or broken the depots are, so
   long as standard error is being read and the journal's disk responds. If the hunt is paused then,
   the report comes within five seconds of resuming.
6. When the hunt ends, every open search that may have been sent is canceled, or else the user is
   told that its depot may still be searching.
7. A crew gets no other work while its request is open and has never been acknowledged.
8. A depot whose request got 401, 403, 404 or 405 gets no new search afterwards in that run.
9. A search reads exactly `found nothing` only if its answer named no parcel.
10. With the same manifest, carrying on starts from exactly the finds, scores and minutes of the
    last run's report, unless that run couldn't write a line.
11. Minutes come back only from a search that reads `rejected` or `not sent`, and that can't have
    reached its depot. It gives exactly its own, once.
12. Giving minutes back changes no find and no score.
13. A search that may have reached its depot gets an end line only once the service has said how it
    ended, or answered 404.
14. A journal that's cut off at any byte can still be carried on.

## Other rules

- A search that ends as `rejected` gives its minutes back, if every try of its request got a 4xx or
  couldn't be sent, and the service never said `searching` about it. Otherwise it stays charged,
  even if its DELETE gets a 404, and a progress line says why.
- The minutes come back when the search ends, after any cancellation. With a journal, that's once
  its end line is on disk. If a kill or a failed write loses that line, the search stays charged, so
  an offer can always be lowered to what the report shows as requested.
- A try counts as sent if it got any status, even 408 or 429, or if a signal or a call-off cut it
  short.
- Without a journal, an offer covers one run, and nothing is saved between runs.
- If standard error is a paused terminal, or a full pipe that nobody reads, the hunt stops until
  it's read. No progress line is dropped, unless a signal comes while it's blocked.
- A search isn't requested if its minutes wouldn't fit before the deadline. A request that gets no
  reply is repeated while they fit. After that it's only asked about. If that gets a 404, it's
  canceled, and reads `no answer` unless the cancellation shows that it was finished or declined.
  But if no try was sent, it ends as `not sent` as soon as it no longer fits, and its crew is free.
- A search whose request gets any 4xx but 408 or 429 is canceled, and reads `rejected (403)` with
  its own status, unless the cancellation shows that it was finished or declined. The depot's other
  open searches go on, even after a status in rule 8. A rejected poll only cancels its own search,
  which doesn't read `rejected`.
- A place is searched again only if its last search found a missing parcel. One that was declined,
  rejected, not sent or never answered isn't requested again in the run that requested it, and stays
  among the leads. A later run may request it, but not until that search has an end line.
- A search is acknowledged when the service first answers `searching` about it, and is overdue once
  twice its minutes have passed since then. Its crew then gets other work, but the search stays open
  until the deadline, and a late answer counts.
- The crew of a search that's being canceled gets other work once the cancellation is confirmed or
  given up.
- A search that finishes just before it's canceled counts, even if it found nothing.
- A search that its depot cancels unasked is listed as declined, if a poll sees that, and the
  journal says `declined`. So is one that's picked up and turns out to be canceled already, since
  the service doesn't say who canceled it.
- Searching a truck or a cage says nothing about the bags that were in it.
- A parcel that turns up in a place that never held it is found all the same. If two places report
  it, the first stands. A parcel that isn't in the manifest is only logged: by name for the first
  100 in an answer, and after that as a count.
- If a search's only find is a parcel named `nothing`, it reads `found "nothing"`, to keep rule 9.
- A cancellation is tried for a minute, or for four seconds after the deadline or a signal. That
  includes the GETs after a 204. Any 4xx but 404, 408 or 429 ends it sooner, unconfirmed.
- If the program is paused for a second or more, as by Ctrl-Z or Ctrl-S, each cancellation that's
  under way gets its whole time again.
- SIGINT, SIGTERM and SIGHUP end the hunt as the deadline does, and then the program ends by that
  signal. A second Ctrl-C ends it at once, with no report.
- Between equal places, the earlier in the manifest comes first. Scores are compared to about ten
  digits.
- A manifest with an unknown field, a repeated name or a name that refers to nothing is refused.
- A journal's `code` is an HTTP status, from 100 to 599. An unknown, repeated or null field is
  refused.
- A journal's cut-off line is removed, or its last newline added, only when a line is next written.
- Zero bytes at the end of a journal are dropped, and the line before them counts if it's whole. A
  power cut can leave them in place of its newline, and dropping the line would break rule 1.
- Parcels that aren't in the manifest are logged when the answer comes, and not again from the
  journal.
- A search whose request line couldn't be written isn't sent, charged or listed. After a line
  couldn't be written, no later one is, so the next run picks up the searches that were canceled.
- If a depot refuses us while another of its request lines is being saved, that search ends as
  `not sent`. So does one that's called off or reaches the hunt's end before any try is sent.
- The deadline counts from when the manifest and the journal have been read.
- Adding to a journal or replacing it while a hunt is using it ends that hunt at its next line, with
  exit 3.
