// Sends a student their news between requests.
import error
import tasks
import server/listener { Connection, EndReason }
import server/saved_state { Database }
import server/slots
import ./core_share
import ./feed { Feed, Search }
import ./offer { Offer }
import ./offer_book { OfferBook }
import ./presence { Presence }
import ./replies
import ./roster { Pass }
import ./state { State, change, database }
import ./stock { RemnantId }

const retry_delay = 5s

// How long news of a hold or a sale may wait for offers. A student has to hear within 2 seconds
// that a hold has ended, even by a sale.
const urgent_news_delay = 500ms

// Sends news as it comes up, until the student sends a line, and returns that line.
pub fn send_news_until_request(
  edit connection: Connection,
  edit feed: Feed,
  max_line_size: Int,
) -> List<u8> {
  loop {
    request = if catch_up(edit connection, edit feed) {
      news = database.watch(state => feed.has_news(state)) catch _ { fail EndReason.aborted }
      connection.mark_idle()
      connection.read_line_or(max_line_size, news.key, () => news.is_due())
    } else {
      read_line_before_retry(edit connection, feed, max_line_size)
    }

    line = request else continue

    // A line can overtake news that was already due, and its reply mustn't.
    _ = catch_up(edit connection, edit feed)
    return line
  }
}

fn read_line_before_retry(
  edit connection: Connection,
  feed: Feed,
  max_line_size: Int,
) -> List<u8>? {
  retry_at = Clock.monotonic() + retry_delay
  news = database.watch(state => feed.has_urgent_news(state)) catch _ { fail EndReason.aborted }
  connection.mark_idle()

  // This is `read_line_or`, with a time limit. The extra byte may be the CR of the longest line.
  while not connection.buffered().has('\n') and connection.buffered_size() <= max_line_size + 1 {
    time_left = retry_at - Clock.monotonic()
    :input =
      connection.wait_for_more_input_or(news.key, time_left, () => news.is_due()) else return none
  }

  connection.read_line(max_line_size)
}

// Sends all the news that's due. Returns false if some offers have to wait, since they can't be
// saved.
fn catch_up(edit connection: Connection, edit feed: Feed) -> Bool {
  // A search counts as done only once its offers have been sent.
  claim before Feed.finish(_, done, _) {
    last send_offers(_, _, sent) returned _ and identical(sent, done.run())
  }

  // It sends just what's found by the searches that the feed gives it, until there are none.
  claim before send_offers(_, _, sent) {
    last Feed.next_search returned some(next) and identical(sent, next.run())
  }

  claim if succeeds and result { last Feed.next_search returned none }
  claim if succeeds and not result { send_offers failed }

  // Between any two searches, it checks that the client is still there.
  claim before run_beside_urgent_news(_, _, _, _) {
    after send_offers(_, _, _) returned _ { Presence.confirm returned _ }
  }

  // It always looks for news that goes ahead of the offers, and sends any that it finds.
  claim Feed.has_news_before_offers called
  claim after Feed.has_news_before_offers(_, _) returned true { send_urgent_news called }

  var client = Presence()

  // This runs on from one search to the next, or many short ones could hold the news up for good.
  var urgent_news_at = Clock.monotonic() + urgent_news_delay
  loop {
    if feed.has_news_before_offers(database.state()) {
      send_urgent_news(edit connection, edit feed)
    }

    search = feed.next_search(database.state()) else break
    offers = run_beside_urgent_news(edit connection, edit feed, search, edit urgent_news_at)
    send_offers(edit connection, edit feed, offers) catch error.Error(failure) {
      Log.line("can't record an offer: {failure}")
      send_urgent_news(edit connection, edit feed)
      return false
    }

    feed.finish(search, database.state())
    client.confirm(edit connection)
  }

  // The news of holds follows the offers, unless a sale or a long search has brought it forward.
  // At a sign-in, any sale that the store has ever made does that.
  send_urgent_news(edit connection, edit feed)
  true
}

// Sends the news of holds, and then the sales.
fn send_urgent_news(edit connection: Connection, edit feed: Feed) {
  claim Feed.take_urgent_news called

  // The feed won't return a sale twice, so each one that it returns has to be sent.
  claim if succeeds {
    any Feed.take_urgent_news(_, _, _) returned news {
      every id in news.sales { has_sent("SOLD {id}\n") }
    }
  }

  // Nothing else is called sold. All that goes with them is the news of holds.
  claim before Connection.send(_, line) {
    any Feed.take_urgent_news(_, _, _) returned news {
      line == replies.hold_lines(news.holds) or any id in news.sales { line == "SOLD {id}\n" }
    }
  }

  news = feed.take_urgent_news(database.state(), Clock.now())
  if not news.holds.is_empty() { connection.send(replies.hold_lines(news.holds)) }
  for at, id in news.sales {
    invariant every done in news.sales[..at] { has_sent("SOLD {done}\n") }

    connection.send(replies.sold_line(id))
  }
}

spec fn has_sent(text: [u8]) -> Bool {
  any Connection.send(_, bytes) returned _ { bytes == text }
}

// A search may wait seconds for its turn, so meanwhile this sends the urgent news, first at
// `urgent_news_at`. If that includes the sale of one of the search's remnants, `record_offers` then
// leaves it out.
fn run_beside_urgent_news(
  edit connection: Connection,
  edit feed: Feed,
  search: Search,
  edit urgent_news_at: MonotonicTime,
) -> List<Offer> {
  claim if succeeds { identical(result, search.run()) }

  connection.flush()
  pass = copy feed.pass
  has_ended = tasks.Notify.new()
  (_, found) = has_ended.watch(
    ending => tasks.all(
      () => while ending.wait(urgent_news_at - Clock.monotonic()) is :timed_out {
        send_urgent_news(edit connection, edit feed)
        connection.flush()
        urgent_news_at = Clock.monotonic() + urgent_news_delay
      },
      () => {
        offers = run_in_turn(search, pass)
        has_ended.wake_all()
        offers
      },
    )
  )

  found else {
    connection.mark_idle()  // Otherwise the connection is reset, which can lose what was sent.
    fail EndReason.draining
  }
}

// A student's connections take turns, so however many there are, they use one core between them.
// Returns none if the server is stopping.
fn run_in_turn(search: Search, pass: Pass) -> List<Offer>? {
  claim before slots.run_when_free(key, _, _, _, _) { key == "search for {pass.name}" }
  claim if result is some(found) { identical(found, search.run()) }

  try slots.run_when_free(
    "search for {pass.name}",
    () => if listener.is_stopping() { none } else { 1 },
    forever,
    () => core_share.filter_map(
      pass.name,
      search.remnants,
      ((id, remnant)) => search.offer_on(id, remnant),
    ),
  )
}

fn send_offers(edit connection: Connection, edit feed: Feed, offers: List<Offer>) {
  // An offer is saved first, or a crash could leave a student with one that the server has
  // forgotten.
  claim before replies.offer_lines(sent) {
    any record_offers(_, _) returned saved { saved.has(sent.remnant_id) }
  }

  // Just these offers are sent, less those whose remnants have been sold.
  claim before send_offer(_, _, offer) { offers.has(offer) }
  claim if succeeds {
    every offer in offers {
      (send_offer(_, _, offer) returned _) or any record_offers(_, ids) returned saved {
        ids.has(offer.remnant_id) and not saved.has(offer.remnant_id)
      }
    }
  }

  if offers.is_empty() { return }

  recorded = record_offers(feed.pass, offers.map(offer => offer.remnant_id))
  for offer in offers {
    if recorded.has(offer.remnant_id) { send_offer(edit connection, edit feed, offer) }
  }
}

fn send_offer(edit connection: Connection, edit feed: Feed, offer: Offer) {
  // It's sent exactly if it's still current. Sending the one before may have taken a while.
  claim before Feed.may_offer(_, _, state) {
    last Database<State>.state returned latest and identical(state, latest.value)
  }

  claim before Connection.send(_, _) { last Feed.may_offer(_, offer, _) returned true }
  claim if succeeds {
    has_sent(replies.offer_lines(offer)) or Feed.may_offer(_, offer, _) returned false
  }

  claim before Connection.send(_, _) { Feed.mark_told_of(_, offer.remnant_id) called }

  if not feed.may_offer(offer, database.state()) { return }
  feed.mark_told_of(offer.remnant_id)
  connection.send(replies.offer_lines(offer))
}

// Returns the remnants that are still for sale, once the offers of those are on disk.
fn record_offers(pass: Pass, ids: List<RemnantId>) -> List<RemnantId> {
  claim before OfferBook.record(_, student, offered, _) {
    student.name == pass.name and offered == ids
  }

  claim if succeeds {
    any OfferBook.record(_, _, _, _) returned saved { saved == result }
  }

  change((state, _) => state.offers.record(state.roster.admit(pass), ids, state.stock))
}
