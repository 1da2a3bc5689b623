# Notes

## Open questions about the spec

- **How are the depots reached?** The spec doesn't say. The command calls one HTTP service of the
  carrier's, which passes each search to its depot.
- **Do the minutes of a canceled, declined or unanswered search come back?** Here they don't. The
  spec limits the minutes that are *requested*, and a silent depot may have spent them.
- **Does an offer cover one run, or several?** Here it covers one, and nothing is saved between
  runs. Before a second run, take the first one's minutes and finds out of the manifest.

## Rules that must always hold

1. A depot is never asked for more minutes, in all, than it offered.
2. A search that gets no answer never makes a place less likely.
3. Finding a parcel never cancels a search that another missing parcel needs, and does cancel those
   that none needs.
4. A parcel is listed as found only if a depot said so, and then it stays found.
5. The report comes at the deadline, however slow or broken the depots are.
6. No depot is left searching without being told that the hunt is over.
