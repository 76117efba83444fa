// The address that the page was opened at, and the one that "Copy link" copies.
import browser
import router
import ./copier { Copier }
import ./destination { Destination }

pub type News = bad_link | copied | not_copied(link: Text)

// What the status line has to say about a link.
pub var news: News? = if is_link_bad() { News.bad_link } else { none }

pub fn asked_for() -> Destination? {
  Destination.from_query(
    router.query("fresh"),
    router.query("foam"),
    router.query("single-digits-from"),
  )
}

fn is_link_bad() -> Bool {
  asked_for() is none
    and ["fresh", "foam", "single-digits-from"].any(key => router.query(key) is not none)
}

pub action copy_link(destination: Destination) {
  restart if running

  link = "{window.origin}{window.location.pathname}{destination.address()}"
  @news = if await Copier.copy_text(link) is :copied { :copied } else { :not_copied(link) }
}

// A browser that's slow to answer mustn't bring news of a foam that has since been left.
pub fn dismiss_news() {
  copy_link.stop()
  @news = none
}
