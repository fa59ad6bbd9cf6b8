# Notes

## Open questions
- **Should a notice with a `body` replace one that's still waiting to be fetched?** Here it's a
  repeat, and is ignored. If that fetch then fails, the article has to be announced once more.
- **Is there a limit on a notice's `body`?** A fetch takes at most 16 MiB, but a line of a feed has
  never had a limit, so this has none. The rest of its feed waits while it's worked on.

## Rules that must always hold
1. Articles that differ only in removable marks or listed variants are in the same story, even when
   they're processed at the same time.
2. A published headline has exactly the characters that its outlet sent.
3. Once an article is retracted it's never published as a lead, even if it was being fetched, or
   hadn't been announced yet.
4. A lead on the front page that's retracted or corrected is replaced or removed at once, ahead of
   every paced update, and of urgent ones that came later.
5. All other updates leave no faster than the pace, except a story that follows the removal of one
   that it absorbed. No story's update is lost.
6. A story is led by its best-ranked source, and among equals by the most complete article.
7. No outlet has more fetches open than its limit, and a slow outlet doesn't hold up the others.
8. Unrelated flashes never share a story because of a short stock body.
9. No try begins at an outlet during its pause.
10. A merge never leaves a published, live story off the page while paced updates go out.

## Other rules
- A headline that stands in for a short body gives the article's completeness too. It's the
  announced headline, whatever corrections come.
- Where a headline with no words has to be equal to another, spaces and punctuation count, in the
  body too.
- Spaces, punctuation and symbols separate words. Only the table normalizes, so Latin case matters.
  A byte-order mark at the start of a body is dropped, whatever the table says.
- A table is refused if it lists a character twice, or uses a listed one in a standard spelling.
- An article that's similar to several stories merges them into the oldest. Stories never split,
  even if the article that linked them is retracted.
- An article that's already retracted when its body arrives joins, starts and merges nothing. One
  that's retracted later still draws similar articles to its story.
- Completeness is the number of words after normalizing. In a tie, the article fetched first leads.
- A story waits in the queue once, however often it changes, and leaves as it stands at its turn. A
  change in its count of articles is an update too. Urgent updates use no turn.
- The story that follows a merged one's removal goes behind the urgent updates that were already
  due, as rule 4 needs. If it's merged in turn before it leaves, the older story follows instead.
- The pace counts from when an update is made, and not from when it's read.
- An update that's already being written when a retraction is read can't be called back. The urgent
  one follows it.
- An article is known by its outlet and id. Announcing it again is ignored, even with another
  headline, unless its fetch failed. That's what a correction is for.
- A notice's `body` counts as fetched, so a byte-order mark is dropped from it too, and it can't be
  announced again. A repeat or a retracted article is ignored before its url is looked at. If two
  feeds announce one article at once, a notice with a `body` counts from when it takes its place.
- A correction changes only the headline, and the last one read wins. For a new body, retract the
  article and announce it under a new id. Nothing undoes a retraction.
- An article that's retracted before its first try isn't fetched, even if it was only waiting for a
  pause to end. A fetch under way runs on, with its remaining tries.
- A fetch gets three tries after a timeout, a lost connection, a 429, 500, 502, 503 or 504, and keeps
  its slot between them. So does one that gets a 507 with a Retry-After. It follows five redirects
  within its outlet, and takes a body of up to 16 MiB, which is also the library's limit.
- A Retry-After is a number of seconds or a date, and any other is ignored. Its pause counts from
  when the whole answer has been read. A try that has begun goes on, with its redirects. The HTTP
  library hides the Retry-After of an answer whose gzip is damaged, so that one pauses nothing.
- Outlets are paused by name, even if two share a server. A pause only keeps the worker from ending
  if an article was waiting for it.
- A body has to come with a 200, 203 or 204. One that's labeled UTF-16 or UTF-32 is refused, and any
  other is read as UTF-8, whatever its label.
- Blank lines and unknown fields in a feed are ignored. A notice that isn't valid Unicode is skipped,
  and not repaired.
- An outlet's `url` has to be ASCII, so an Arabic path is percent-encoded there, in the same case as
  in its feed. A feed that has the Arabic letters themselves matches upper case.
- A signal ends the worker at once, without the updates that were waiting.
