# Reviews

## 2027-01-07, at e995b34

All on the built program, with example/arabic.json and `--pace 0s` unless it's said otherwise. PAY
stands for this text of 15 words:

> هذا المحتوى متاح للمشتركين فقط اشترك الآن لقراءة المقال كاملا أو سجل الدخول إلى حسابك

**Tried, with nothing wrong.** 3,800 generated days against a separate model, with carried bodies,
changing lists and ranks, kills and `--resend`. 300 folders that the build before `stock_bodies`
wrote. Odd notices, options and lists, and 16 MiB bodies. Slow, cut-off, redirected and compressed
answers, 200 outlets at once, and a retraction and a kill during a fetch. 900 named pipes, a
retraction beside a million other notices, a full disk for the output, signals, and the output fed
back in. A folder that's linked, locked, removed or given another journal while in use.

### Bugs

**1. First paragraphs above one paywall text take minutes, and so does every restart after them.**
- Input: with `--state`, an outlet that lists PAY sends 40,000 articles. Each carries 12 words of
  its own and then PAY, so article `i` has the body
  `" ".join(f"ك{i}x{j}" for j in range(12)) + "\n" + PAY`. Then restart with one retraction.
- Right: seconds. README.md says that a notice costs no more on a long day, and that 100,000 longer
  articles restart in 3 s. The ticket names this kind of body. With 20 words in place of 12, the day
  took 7 s and the restart 0.25 s.
- Seen: the right 40,000 stories, after 171 s. The restart took 132 s, and only then removed the
  retracted lead. It needs no list and no `--state`: with 30 words above a shared 40, days of 4,000,
  8,000 and 16,000 articles took 3, 14 and 54 s, against 0.6 s for 16,000 with nothing in common.

**2. Unrelated flashes share a story if their headlines are emoji in the usual colored form.**
- Input: two articles with the body `التفاصيل لاحقاً`, and the headlines `"\u26a0\ufe0f"` (⚠️) and
  `"\u26bd\ufe0f"` (⚽️). Phones add that invisible U+FE0F to many emoji.
- Right: two stories, as there are without U+FE0F. README.md says that an article whose headline has
  no words only joins its equals, and the owner asked for that of 🔴 and ⚽.
- Seen: one story with `"articles":2`, and exit code 0. The second headline never shows. ⚠️, ❤️, ☀️
  and ✈️ made one story, though their bodies were empty, short and listed. So did 🔴 and ⚽, each
  between the direction marks U+202B and U+202C.
- It reaches ordinary text too. With PAY listed, the bodies `"⚠️ " + PAY` under two unrelated
  headlines made one story, where `"⚠ " + PAY` made two. With empty bodies, `⚠️زلزال يضرب جنوب إيران`
  didn't join `زلزال يضرب جنوب إيران`, as it did with a plain ⚠.

**3. A 429 or 503 whose gzip is damaged gets one try, so a busy outlet loses its backlog.**
- Input: 20 articles of one outlet, which answers 503 with `Content-Encoding: gzip` and the plain
  body `busy`. The same goes for a 429 with `Retry-After: 1`.
- Right: three tries each, which NOTES.md promises after those statuses. It only excepts the pause.
  Without that header there are 60 requests, and a 200 with damaged gzip gets three tries too.
- Seen: 20 requests in 0.01 s, and all 20 articles skipped, with exit code 1.

### For the owner to decide

Each of these was seen, and may be what's wanted. The first four hide headlines with no warning.

1. **Listing a text can't rescue the headlines that it has already hidden.** Three articles with PAY
   made one story. PAY was then listed, and all three were retracted and announced under new ids.
   They made that one story again, as copies of the retracted ones. This is the ticket's first "must
   hold" giving way to the rule on copies. Should a retracted article still count as an original?
2. **One outlet with no list undoes another's.** If it sends each of three headlines with PAY just
   before the outlet that lists PAY does, all six articles share a story. This is NOTES.md's open
   question.
3. **A short first paragraph above the paywall text still merges unrelated articles.** An earthquake
   and an airport closure, each with five words above a listed PAY, made one story. The ticket says
   to compare these as before, but it's the harm that the ticket set out to stop.
4. **Headlines are weak evidence.** With PAY listed, `أسعار الذهب اليوم في الأسواق المحلية في الإمارات`
   and the same for `مصر` made one story. So did the flashes `مؤشر دبي +3%` and `مؤشر دبي -3%`, and
   two paid articles with empty headlines, which stayed together once corrected. Yet a paid article
   and another outlet's full report under the very same headline are two stories.
5. **`--resend` drops a waiting removal.** A run exited with 3 before it could remove a retracted
   lead, and the next, with `--resend`, printed nothing. A page that still has its copy keeps it.
6. **A journal that's emptied or overwritten in place during a run isn't noticed.** The worker went
   on publishing and exited with 0, and the next run refused the folder as damaged. Two folders
   whose journals are hard links admit two workers, which both published a story 3.
7. **A body with no stated length counts as whole when its connection closes.** The first 30 of 100
   words became a second story. UTF-16 with no label or byte-order mark is taken for text too.
8. **A url with `"` or `<` in it is skipped as "outside the outlet's"**, though it's below that
   address. Spaces and `«»` are accepted.

A full standard error does hold up a retraction, as README.md says and the owner has accepted.

## 2027-01-07, at 4ca7bf6

A second look at the same code, where the review above didn't go. The setup and PAY are as there.

**Tried, with nothing wrong.** 600 generated days of mostly fetched bodies, with a pace, 503s,
pauses and changing ranks, each stopped four times by a kill or a failed save. Each ended with the
right total of articles, the latest headlines, no retracted lead, and the page that `--resend`
gives. A journal cut or changed at each of its 709 bytes was always refused and left alone. Also
HTTPS, trusted and not; redirects and urls that try to leave the outlet; a Retry-After on a stalled
or broken answer; three tries each for 1,000 articles; closed standard streams; the largest options;
and a restart after a 40 MB headline and a million corrections.

### Bugs

**1. A feed that goes too far back after a kill loses an article.**
- Input: with `--state`, announce an article whose url serves `text/html`, so that it's skipped.
  Kill the worker two seconds later. The feed's next notice announces that article again, with its
  `body`. Restart, and send both notices in order.
- Right: the article is published, as it is with no kill, or if only the second notice is sent.
  README.md says that "going too far back is safe".
- Seen: no update, and `--resend` has no story either. Standard error only repeats the old complaint
  about the web page, with exit code 1, and says nothing of the notice with the body. It's the same
  if the first url gives a 404 and the second notice mends the url.

**2. Two feeds that go back after a kill can undo a correction for good.**
- Input: with `--state` and the named pipes `B A`, feed A carries an article and corrects its
  headline to `50 قتيلا`. Half a second later B corrects it to `5 قتلى`, which is published. Kill
  the worker over a second later. Restart with each feed's own lines, in order, in files `B A`.
- Right: the page ends with `5 قتلى`. README.md says that an old correction only shows "until the
  later one is read again", and doesn't say that the feeds have to keep in step with each other.
- Seen: one urgent update that puts `50 قتيلا` back, and exit code 0 with no warning, five times in
  five. With the feeds named as `A B` the page stayed right. NOTES.md's "the last one read wins"
  allows this, so it and README.md's promise can't both stand.

**3. One large story makes a day, and every restart after it, take minutes.**
- Input: with `--state`, an outlet with no list carries PAY under 50,000 different headlines, which
  rightly make one story. Each is sent after the last one's update, as when they trickle in over
  weeks. Then restart with a retraction of the lead.
- Right: seconds. README.md says that a notice costs no more on a long day, except for merges, and
  there are none here. With PAY listed, the same notices took 11 s and the restart 0.12 s.
- Seen: 134 s, and a restart of 109 s on a 12 MB journal to replace that lead. Restarts after 5,000,
  10,000 and 20,000 articles took 0.5, 2.3 and 9.7 s. This isn't the input of bug 1 in the review
  above, which has many stories and no two bodies alike.

**4. A web page is taken for text if its content type has a byte that isn't UTF-8.**
- Input: three unrelated pages, with 200 words of shared menus and 40 of their own. Each is served
  as `Content-Type: text/html; name="خبر"`, with that name in Windows-1256 (CE C8 D1).
- Right: all three are skipped, as with plain `text/html`. README.md only excepts a page that has no
  content type.
- Seen: one story with `"articles":3`, and exit code 0. Standard error has only a note from the HTTP
  library about the header.

### For the owner to decide

Each of these was seen, and may be what's wanted. The first two can leave a retracted lead showing.

1. **A restart's first line is joined to one that was cut short.** The output was appended to a
   file, which reached a size limit during a removal (exit code 3). The restart exited with 0, and
   left `{"type":"removed","s{"type":"removed","story":1,"urgent":true}`, which isn't JSON. That
   removal isn't sent again.
2. **A reader that dies loses the removals that were still in its pipe.** The restart only repeats
   the line that failed, and sending an earlier retraction again prints nothing. Should README.md
   say to empty the page and use `--resend` after an exit with 3? That would cover the first too.
3. **A brief outage empties a saved backlog for good.** A restart had 20 unfinished fetches, and the
   outlet answered 503 with no Retry-After. All were skipped in 2.4 s, and the next run didn't try
   them. Refused connections use up a backlog as fast.
4. **A Retry-After date goes by the worker's clock.** An outlet whose `Date` was 90 s behind asked
   for 60 s. There was no pause, and its 20 articles were skipped in 2.4 s.
5. **A slow outlet can use up the files that another needs.** With a hard limit of 1,024 open files
   and `max_fetches` of 1,100, all ten articles of a healthy outlet were skipped without a request.
6. **A url with a doubled slash, such as `/a//b` under `/a`, is skipped** as "outside the outlet's".
