# Notes

## Open questions
- **Does the front page have to survive a restart?** SPEC.md doesn't say, so nothing is saved. Each
  run starts an empty page and numbers its stories from 1, and it knows only the retractions that it
  has read itself. To rebuild a page, give a new run the same feeds again.
- **When is a story over?** SPEC.md gives no age, so a run forgets nothing, and its memory grows
  with the articles that it has read.
- **What do outlets serve?** A body is taken to be plain UTF-8 text. A web page is refused, because
  its menus and markup would make all of one outlet's articles look alike.
- **Does an agency's retraction cover the copies that other outlets ran?** Here a retraction names
  one article of one outlet, so another outlet's copy can take over as the lead.

## Rules that must always hold
1. Articles that differ only in removable marks or listed variants are in the same story, even when
   they're processed at the same time.
2. A published headline has exactly the characters that its outlet sent.
3. Once an article is retracted it's never published as a lead, even if it was being fetched, or
   hadn't been announced yet.
4. A lead on the front page that's retracted or corrected is replaced or removed at once, ahead of
   every update that's waiting.
5. All other updates leave no faster than the pace, and no story's update is lost.
6. A story is led by its best-ranked source, and among equals by the most complete article.
7. No outlet has more fetches open than its limit, and a slow outlet doesn't hold up the others.
