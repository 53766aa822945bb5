// Why sorting the rows after an edit leaves the other services in their order.
part of sheet

spec fn position(rows: [Service], service: Service) -> Int {
  rows.find_where(each => each == service) else rows.size
}

// Both lists of the other rows are in the order of their positions before the sort, so they're
// equal.
proof fn sort_moves_one_row(after: [Service], before: [Service], row: Int) {
  require 0 <= row < before.size, before.without(row).sorted(outranks)
  require before.all_distinct(service => unicode.name_key(service.name))
  require after.sorted(outranks), keeps_ties(after, before, outranks)
  claim is_put_among(after, before[row], before.without(row))

  prove after.has(before[row])

  moved = position(after, before[row])
  prove after.all_distinct(service => unicode.name_key(service.name))
  prove every at in 0..before.size { position(before, before[at]) == at }
  prove every later in 0..after.size {
    every earlier in 0..later {
      if earlier != moved and later != moved {
        position(before, after[earlier]) < position(before, after[later])
      }
    }
  } by {
    pair_keeps_order(after, before, row, earlier, later)
  }

  same_members_sorted(
    after.without(moved),
    before.without(row),
    (one, other) => position(before, one) < position(before, other),
  )
}

proof fn pair_keeps_order(after: [Service], before: [Service], row: Int, earlier: Int, later: Int) {
  require 0 <= row < before.size, before.without(row).sorted(outranks)
  require every at in 0..before.size { position(before, before[at]) == at }
  require after.sorted(outranks), keeps_ties(after, before, outranks)
  require 0 <= earlier < later < after.size
  require after[earlier] != before[row], after[later] != before[row]
  claim position(before, after[earlier]) < position(before, after[later])

  tied_items_kept_order(after, before, earlier, later, outranks)
}
