// The state that the worker's tasks share. Its methods can't wait, so each is a single step.
import tasks
import ./fetch_queue { FetchQueue }
import ./front_page { FrontPage, Update }
import ./messages { Notice }
import ./stories { Article, ArticleKey, Rank }
import ./wording { Wording }

pub const desk_changed = tasks.Notify.new()

pub shared port Desk = DeskState {
  accept,
  end_input,
  next_fetch,
  finish_fetch,
  next_update,
  waiting_until,
  is_all_fetched,
  is_all_published,
  count_skip,
  skip_count,
}

pub type DeskState {
  page: FrontPage,
  fetches: FetchQueue,
  has_input_ended: Bool = false,
  skipped: Int = 0,
}

pub fn DeskState.new(take page: FrontPage, take fetches: FetchQueue) -> DeskState {
  DeskState { page, fetches }
}

// `rank` is that of the notice's outlet.
pub fn DeskState.accept(edit self, notice: Notice, rank: Rank) {
  key = notice.key()
  match notice {
    :article(announced) =>
      @fetches.add(Article { key, url: announced.url, headline: announced.headline, rank })
    :retraction(_) => @page.retract(key)
    :correction(correction) => @page.correct(key, correction.headline)
  }

  desk_changed.wake_all()
}

pub fn DeskState.end_input(edit self) {
  @has_input_ended = true
  desk_changed.wake_all()
}

pub fn DeskState.next_fetch(edit self) -> Article? {
  while @fetches.start_next() is some(article) {
    if not @page.stories.retracted.has(article.key) { return article }
    @finish_fetch(article.key, none)
  }

  none
}

pub fn DeskState.finish_fetch(edit self, key: ArticleKey, take wording: Wording?) {
  article = @fetches.finish(key, was_fetched: wording is not none)
  if take wording is some(fetched) { @page.add(article, fetched) }
  desk_changed.wake_all()
}

pub fn DeskState.next_update(edit self, now: MonotonicTime) -> Update? { @page.next_update(now) }

pub fn DeskState.waiting_until(self) -> MonotonicTime? { @page.waiting_until() }

pub fn DeskState.is_all_fetched(self) -> Bool { @has_input_ended and @fetches.is_idle() }

pub fn DeskState.is_all_published(self) -> Bool { @is_all_fetched() and @page.is_up_to_date() }

pub fn DeskState.count_skip(edit self) { @skipped += 1 }

pub fn DeskState.skip_count(self) -> Int { @skipped }
