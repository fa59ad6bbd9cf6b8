# Notes

## Rules that must always hold
1. Articles that differ only in removable marks or listed variants are in the same story, even when
   they're processed at the same time, and whatever texts are listed or have been.
2. A published headline has exactly the characters that its outlet sent.
3. Once an article is retracted it's never published as a lead, even if it was being fetched, or
   hadn't been announced yet. Once the retraction is saved, that goes for every later run on the
   folder.
4. A lead on the front page that's retracted or corrected is replaced or removed at once, ahead of
   every paced update, and of urgent ones that came later.
5. All other updates leave no faster than the pace, except a story that follows the removal of one
   that it absorbed, one that's sent again after a kill, and `--resend`.
6. No update is lost, even to a restart. When the worker finishes, the page shows every story as it
   stands, and nothing else.
7. A merge never leaves a published, live story off the page while paced updates go out.
8. A story is led by its best-ranked source, and among equals by the most complete article, which
   has the most words after normalizing.
9. A short body, or a text that any outlet lists, is never by itself what puts a new article in
   another article's story. Rule 1 comes first where the headlines are equal too, even if they're
   empty.
10. An invisible character never counts as a word. Rule 1 comes first for a copy of an article that
    was saved when it did.
11. No outlet has more fetches open than its limit, no try begins there during its pause, and a slow
    outlet doesn't hold up the others.
12. A failed fetch never loses an article that was also announced with its body or a working url,
    unless it's retracted.
13. However the worker is stopped, a restart forgets nothing that an update has shown, and never
    gives a published number to another story.
14. Twice the articles take about twice the time, and so does the restart, even if they're all in
    one story, or are all first paragraphs above one text.

## Other rules
- A headline that stands in for a short or listed body is the announced one, whatever corrections
  come.
- An exact copy merges no stories, and its count of words still goes by this run's lists. Its spaces
  and punctuation have to be equal too, except in a body that was saved before there were lists, of
  which only the runs and the number of words are known, or nothing if it was short.
- Where a headline with no words has to be equal to another, spaces, punctuation and invisible
  characters count, in the body too. So ⚠ with U+FE0F doesn't join ⚠ without it.
- Only the table normalizes, so Latin case matters. A byte-order mark at the start of a body,
  fetched or carried, or of a listed text is dropped, whatever the table says.
- A saved article keeps the runs and the count of words that it was given, even if an invisible
  character counted as a word then. Its copies take those runs, as rule 1 needs.
- A table is refused if it lists a character twice, or uses a listed one in a standard spelling.
- An article that's retracted after it has joined a story still links the stories that it merged,
  and still draws similar articles there.
- A story waits in the queue once, however often it changes, and leaves as it stands at its turn. A
  change in its count of articles is an update too. Urgent updates use no turn.
- The story that follows a merged one's removal goes behind the urgent updates that were already
  due, as rule 4 needs. If it's merged in turn before it leaves, the older story follows instead.
- The pace counts from when an update has been made and saved, and not from when it's read.
- An update that's already being written when a retraction is read can't be called back. The urgent
  one follows it.
- An article is known by its outlet and id. Announcing it again is ignored, even with another
  headline, unless its fetch has failed or goes on to fail. That's what a correction is for.
- A kept notice's url and size are only checked when it takes effect. A kept url goes to the back of
  its outlet's line. The notices behind it stay kept, except those that only repeat that url. A kept
  body is read at once, before its failed fetch gives up its slot.
- A repeat or a retracted article is ignored before its url is looked at. If two feeds announce one
  article at once, a notice with a `body` counts from when it takes its place.
- A `body`'s 16 MiB are counted in UTF-8, after JSON's escapes are read, with any byte-order mark.
- A correction changes only the headline, and the last one read wins. For a new body, retract the
  article and announce it under a new id. Nothing undoes a retraction.
- An article that's retracted before its first try isn't fetched, even if it was only waiting for a
  pause to end. A fetch under way runs on, with its remaining tries.
- A fetch gets three tries after a timeout, a lost connection, a 429, 500, 502, 503 or 504, and
  keeps its slot between them. So does one that gets a 507 with a Retry-After. README.md's limits
  give the exception, for damaged gzip. A fetch follows five redirects within its outlet.
- A Retry-After is a number of seconds or a date, and any other is ignored. Its pause counts from
  when the whole answer has been read. A try that has begun goes on, with its redirects.
- Outlets are paused by name, even if two share a server. A pause only keeps the worker from ending
  if an article was waiting for it.
- A body has to come with a 200, 203 or 204. One that's labeled UTF-16 or UTF-32 is refused, and any
  other is read as UTF-8, whatever its label.
- Blank lines and unknown fields in a feed are ignored. A notice that isn't valid Unicode is
  skipped, and not repaired.
- An outlet's `url` has to be ASCII, so an Arabic path is percent-encoded there, in the same case as
  in its feed. A feed that has the Arabic letters themselves matches upper case.
- A signal ends the worker at once, without the updates that were waiting.
- An outlet's saved articles are those in a story, and those still to be fetched that aren't
  retracted. An outlet with none may be left out, and its retractions, corrections and pause are
  kept in case it's listed again.
- A story that's already waiting keeps its place when new ranks change its lead.
- A `--resend` that's cut short is finished by the next run, which may repeat several of its lines.
- A pause's end is saved by the date. If the clock is set back, a restart waits at most 120 seconds.
- A folder that can't be made, locked, read or given its journal means exit code 2. Any later
  failure to save means 4, even before the first notice.
