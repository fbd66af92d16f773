// The stored data, and the rules that every change to it has to follow.
import server/rules
import server/saved_state
import server/store
import ./holds { Holds }
import ./name { Name }
import ./offer_book { OfferBook }
import ./projects { Projects }
import ./roster { Roster }
import ./stock { Stock }
import ./turn_rules { has_one_turn_each, is_in_line, keeps_order }

pub data State {
  stock: Stock = Stock(),
  roster: Roster = Roster(),
  projects: Projects = Projects(),
  offers: OfferBook = OfferBook(),
  holds: Holds = Holds(),
}

pub State is store.Tables

pub const database = saved_state.Database<State>.new()

// Saves the edits that `f` makes, or none of them if it fails. The store is told of no caller,
// since session.stet and the roster check who may do what.
pub inline fn change<T: Copy + Owned, E: Copy + Owned>(f: saved_state.Edit<State, T, E>) -> T {
  database.change(rules.no_caller(), f)
}

pub State is saved_state.Stored {
  fn rules(before: State, after: State, edit tx: saved_state.Tx) {
    // These two are proved, and also checked at each change. That's cheap, since they only look at
    // the rows that changed.
    remnants_are_fixed = after.stock.last_id >= before.stock.last_id
      and after.stock.for_sale.all_changes(
        before.stock.for_sale,
        (id, _, remnant) => remnant is none or before.stock.last_id < id <= after.stock.last_id,
      )
    kept_remnants_are_fixed =
      tx.keeps_rule("a remnant never changes, or comes back once it's sold", remnants_are_fixed)
    proved require kept_remnants_are_fixed

    offers_last = after.offers.entries.all_changes(before.offers.entries, ((_, id), _, entry) => {
      if entry is none { before.stock.is_sold(id) } else { after.stock.for_sale.has(id) }
    })

    kept_offers_last =
      tx.keeps_rule("an offer is recorded before the sale, and kept until after it", offers_last)
    proved require kept_offers_last

    // The rest are only proved. They speak of every remnant or every line, so a check would have to
    // read the whole state at each change.

    // Searches go by number, so a remnant must never turn up among those that one has passed.
    proved require after.stock.follows(before.stock)
    proved require if before.stock.is_numbered() { after.stock.is_numbered() }

    // So the rest of a remnant can always take its name and its place.
    proved require if before.stock.is_within_limits() { after.stock.is_within_limits() }

    proved require if before.has_sound_lines() { after.has_sound_lines() }
    proved require if before.has_sound_lines() { keeps_order(before.holds, after.holds) }

    // A turn that's over stays over.
    proved require every key: (Name, Int) {
      if before.holds.releases.has(key) { after.holds.releases.has(key) }
    }
  }
}

pub proof fn a_new_stock_is_numbered() { claim State {}.stock.is_numbered() }

pub proof fn a_new_stock_is_within_limits() { claim State {}.stock.is_within_limits() }

// Each line is for a remnant that's for sale, and everyone in it will hear of that sale.
pub spec fn State.has_sound_lines(self) -> Bool {
  has_one_turn_each(@holds) and every id: Int {
    every name: Name {
      if is_in_line(@holds, id, name) {
        @stock.for_sale.has(id) and @offers.entries.has((name, id))
      }
    }
  }
}

// That covers data from before there were lines, as well as a new server's.
pub proof fn having_no_lines_is_sound(state: State) {
  require every id: Int { not state.holds.lines.has(id) }
  claim state.has_sound_lines()
}
