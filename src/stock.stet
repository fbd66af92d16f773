// The remnants that are for sale.
import server/store
import ./name { Name }
import ./rejection { Rejection }
import ./sewing { Cloth }

const max_for_sale = 2_000

// Remnants are numbered from 1 as they're published, and a number is never used again.
pub type RemnantId = Int

pub data Remnant { name: Name, cloth: Cloth }

pub data RemnantIndexes { name: store.Index<Text> }

pub RemnantIndexes is store.Indexes<RemnantId, Remnant> {
  fn add_keys(edit self, _id: RemnantId, remnant: Remnant) { @name.add_unique(remnant.name) }
}

pub type Stock {
  pub readonly for_sale: store.Table<RemnantId, Remnant, store.InMemory, RemnantIndexes> =
    store.Table(),
  pub readonly last_id: RemnantId = 0,
}

pub Stock is store.Tables

pub fn Stock.new() -> Stock { Stock {} }

pub fn Stock.is_sold(self, id: RemnantId) -> Bool { 1 <= id <= @last_id and not @for_sale.has(id) }

pub fn Stock.sale_count(self) -> Int { @last_id - @for_sale.size() }

pub spec fn Stock.is_numbered(self) -> Bool {
  @last_id >= 0 and every id: Int {
    if @for_sale.has(id) { 1 <= id <= @last_id }
  }
}

// At most 2,000 are for sale, and no two have the same name.
pub spec fn Stock.is_within_limits(self) -> Bool {
  @for_sale.size() <= 2_000 and every id: Int {
    every other: Int {
      if @for_sale.row(id) is some(first) and @for_sale.row(other) is some(second) {
        id == other or first.name != second.name
      }
    }
  }
}

// Whether this is `earlier` after any number of sales and new remnants.
pub spec fn Stock.follows(self, earlier: Stock) -> Bool {
  @last_id >= earlier.last_id and every id: Int {
    if @for_sale.has(id) and id <= earlier.last_id { @for_sale.row(id) == earlier.for_sale.row(id) }
  }
}

pub proof fn following_is_transitive(first: Stock, second: Stock, third: Stock) {
  claim if second.follows(first) and third.follows(second) { third.follows(first) }
}

// Returns the first remnants for sale whose numbers are above `start`.
pub fn Stock.next_after(self, start: RemnantId, count: Int) -> List<(RemnantId, Remnant)> {
  require 1 <= count <= max_for_sale
  claim every (id, remnant) in result { id > start and @for_sale.row(id) == some(remnant) }
  claim every (id, _) in result { id <= result[result.size - 1].0 }

  // Whatever is left out comes after them all.
  claim every id: Int {
    if id > start and @for_sale.has(id) and not result.any(row => row.0 == id) {
      result.size == count and result.all(row => row.0 < id)
    }
  }

  @for_sale.all().after(start).limit(count).to_list()
}

spec fn Stock.has_name(self, name: Name) -> Bool {
  any id: Int { @for_sale.row(id) is some(remnant) and remnant.name == name }
}

// No two remnants for sale have the same name, so a request that's repeated after a lost reply is
// refused while the remnant is for sale. Once it's sold, a repeat puts the cloth on sale again.
pub fn Stock.publish(edit self, remnant: Remnant) -> RemnantId {
  // A remnant is refused only if its name is taken or 2,000 are for sale, and then nothing changes.
  claim succeeds == (not (old self).has_name(remnant.name) and (old @for_sale).size() < 2_000)
  claim if fails { identical(self, old self) }

  // It goes on sale as it was given, under a new number, and no other remnant is affected.
  claim if succeeds {
    result > old @last_id and @for_sale.row(result) == some(remnant)
  }

  claim if succeeds { @for_sale.differs_only_at(old @for_sale, result) }
  claim @sale_count() == (old self).sale_count()

  // What's sold stays sold.
  claim every other: Int {
    if (old self).is_sold(other) { @is_sold(other) }
  }

  if @for_sale.find(it => it.name, remnant.name) is not none { fail Rejection.exists }
  if @for_sale.size() >= max_for_sale { fail Rejection.too_many_remnants }
  id = @last_id + 1
  @for_sale.insert(id, remnant)
  @last_id = id
  id
}

pub fn Stock.sell(edit self, id: RemnantId) {
  // A remnant can be sold exactly when it's for sale, and no other remnant is affected.
  claim succeeds == (old @for_sale).has(id)
  claim every other: Int {
    @for_sale.has(other) == (other != id and (old @for_sale).has(other))
  }

  // Connections only look for sales when this count changes.
  claim @sale_count() == (old self).sale_count() + if succeeds { 1 } else { 0 }

  @check_for_sale(id)
  @for_sale.remove(id)
}

pub fn Stock.check_for_sale(self, id: RemnantId) {
  if @is_sold(id) { fail Rejection.sold }
  if not @for_sale.has(id) { fail Rejection.no_remnant }
}
