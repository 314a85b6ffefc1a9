import random
import ./at_risk { find_at_risk, plain_at_risk }

test "a list with many blocks agrees with a plain one, as pools are added and joined" {
  // These put the threshold among the lightest pools, within the blocks, and above them all.
  least = each(0, 300_000_000, 1_000_000_000_000)
  spread = each(2000, 1_000_000)
  var list = PoolList(), plain = List<Pool>(), rng = random.new(1)
  for id in 1..=8000 {
    weight = least + rng.below(spread)
    added = Pool { trips: [Trip { id, fare: weight }], weight }
    list.add(added)
    _ = add_in_order(edit plain, added)
    if id % 200 != 0 { continue }

    at = rng.below(plain.size)
    expect list.size() == plain.size and list.get(at) == plain[at]
    expect list.to_list() == plain
    expect find_at_risk(list) == plain_at_risk(plain)
    if id % 4000 == 0 {
      expect not list.blocks.is_empty()
      list.trim()
      first = find_at_risk(list).first
      list.gather(first)
      loser = plain.size - 1
      expect list.remove_and_join(first, loser, 0) == plain[loser].trips.swap_remove(0)
      join_from(edit plain, first)
      expect list.to_list() == plain
    }
  }
}
