// Sends a student their news between requests.
import cores
import server/listener { Connection, EndReason }
import ./feed { Feed, Search }
import ./replies
import ./state { database }

// Sends all the news that's due, and any that comes up, until the student sends a line.
pub fn send_news_until_request(
  edit connection: Connection,
  edit feed: Feed,
  max_line_size: Int,
) -> List<u8> {
  loop {
    send_news(edit connection, edit feed)
    news = database.watch(state => feed.has_news(state)) catch _ { fail EndReason.aborted }
    connection.mark_idle()
    return connection.read_line_or(max_line_size, news.key, () => news.is_due()) else continue
  }
}

fn send_news(edit connection: Connection, edit feed: Feed) {
  loop {
    search = feed.next_search(database.state()) else return
    send_offers(edit connection, search)
    feed.finish(search, database.state())
  }
}

fn send_offers(edit connection: Connection, search: Search) {
  connection.flush()
  offers = cores.compute(() => search.run()) else fail EndReason.aborted
  for offer in offers { connection.send(replies.offer_lines(offer)) }
}
