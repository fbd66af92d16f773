// Who has been offered which remnant. An entry is saved before its offer is sent, and stays until
// the student acknowledges the sale, so neither a crash nor a lost connection can lose the news.
import server/store
import ./name { Name }
import ./rejection { Rejection }
import ./roster { Student }
import ./stock { RemnantId, Stock }

pub data Entry {}

pub type OfferBook { pub readonly entries: store.Table<(Name, RemnantId), Entry> = store.Table() }

pub OfferBook is store.Tables

pub fn OfferBook.new() -> OfferBook { OfferBook {} }

// Returns the remnants that are still for sale. The others mustn't be offered.
pub fn OfferBook.record(
  edit self,
  student: Student,
  ids: [RemnantId],
  stock: Stock,
) -> List<RemnantId> {
  claim every id: Int { result.has(id) == (ids.has(id) and stock.for_sale.has(id)) }
  claim every key: (Name, RemnantId) {
    @entries.has(key) == ((old @entries).has(key) or (key.0 == student.name and result.has(key.1)))
  }

  available = ids.filter(id => stock.for_sale.has(id))
  for id in available {
    // An offer that's repeated at a sign-in needs no write.
    if not @entries.has((student.name, id)) { @entries.insert((student.name, id), Entry {}) }
  }

  available
}

pub fn OfferBook.acknowledge_sale(edit self, student: Student, id: RemnantId, stock: Stock) {
  claim succeeds == stock.is_sold(id)
  claim if succeeds { not @entries.has((student.name, id)) }

  // One student can't make another miss a sale, or miss a different one themselves.
  claim @entries.differs_only_at(old @entries, (student.name, id))

  if not stock.is_sold(id) { fail Rejection.not_sold }
  @entries.remove((student.name, id))
}

pub fn OfferBook.offered_to(self, student: Student) -> List<RemnantId> {
  claim every id: Int { result.has(id) == @entries.has((student.name, id)) }

  @entries.all().under(student.name).keys().map(((_, id)) => id)
}
