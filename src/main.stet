// STAFF_TOKENS=NAME:TOKEN,… remnants --listen HOST:PORT [--data DIR] [--hold-seconds N]
//
// A broker that offers each fabric remnant to the sewing students whose projects fit on it.
// README.md describes the protocol.
import cli
import cores
import net
import system
import tasks
import server/config
import server/listener
import server/saved_state
import server/slots
import ./commands
import ./core_share { CoreShare, Rota }
import ./delivery
import ./feed { Feed, Search }
import ./holds { Holds }
import ./lapses
import ./offer_book { OfferBook }
import ./privacy
import ./projects { Projects }
import ./replies
import ./roster { Roster }
import ./seats
import ./session { Session }
import ./state { database }
import ./stock { Stock }
import ./talk

// There's no way round the claims on who may do what.
claim never uses Stock.publish except [commands.run_for_staff]
claim never uses Stock.sell except [commands.sell]
claim never uses Roster.enroll except [commands.run_for_staff]
claim never uses Roster.reissue except [commands.run_for_staff]
claim never uses Projects.subscribe except [commands.run_for_student]
claim never uses Projects.unsubscribe except [commands.run_for_student]
claim never uses OfferBook.acknowledge_sale except [commands.run_for_student]
claim never uses Holds.join except [commands.hold]
claim never uses Holds.leave except [commands.leave_line]
claim never uses Holds.release except [commands.release_hold]
claim never uses Holds.end_for_sale except [commands.sell]
claim never uses commands.hold except [commands.run_for_student]
claim never uses commands.leave_line except [commands.run_for_student]
claim never uses commands.release_hold except [commands.run_for_staff]
claim never uses commands.sell except [commands.run_for_staff]
claim never uses commands.sell_part except [commands.run_for_staff]
claim never uses commands.run_for_staff except [Session.respond]
claim never uses commands.run_for_student except [Session.respond]
claim never uses Session.respond except [talk.converse]

// A sale can end a hold, so the news of holds is never sent without a look for sales.
claim never uses Feed.take_hold_news except [Feed.take_urgent_news]
claim never uses Feed.take_urgent_news except [delivery.send_urgent_news]

// An offer is only written by the function that saves it first.
claim never uses replies.offer_lines except [delivery.send_offers]

// Packing is the only long work. It always waits for its turn among the student's connections, and
// is done on the student's share of the cores.
claim before Search.offer_on inside slots.run_when_free { true }
claim before Search.offer_on inside core_share.filter_map { true }

type HoldSeconds = Int where 1 <= it <= 2_592_000

data Options is cli.Cli {
  listen: net.Address,                  // where staff and students connect
  data: cli.File?,                      // the folder that holds what's saved (data by default)
  hold_seconds: HoldSeconds = 172_800,  // how long a hold lasts
}

fn serve(address: net.Address, staff_tokens: config.Tokens, hold_term: Duration) {
  has_listened = listener.serve(
    address.host,
    address.port,
    talk.options,
    port => {
      // A server that can't listen mustn't begin anyone's hold, so this comes no earlier.
      lapses.try_to_save(hold_term)
      Console.line("listening on {address.line_with_port(port)}")
    },
    connection => talk.handle_connection(edit connection, staff_tokens, hold_term),
    talk.send_goodbye,
    background: () => {
      _ = tasks.all(() => lapses.watch(hold_term), seats.cut_off_old_tokens)
    },
  )
  if not has_listened { tasks.quit(1) }
}

fn main() {
  system.private_file_modes()  // so that this machine's other users can't read what it saves
  options = cli.read<Options>("remnants")
  staff_tokens = config.tokens_from_env("STAFF_TOKENS")
  folder: Path = options.data?.path() else "data"
  hold_term = Duration.from_seconds(options.hold_seconds)
  with saved_state.Store = database.open_in(folder), CoreShare = Rota(cores.count()) {
    database.upkeep().run(() => serve(options.listen, staff_tokens, hold_term))
  }
}
