// The steps behind the pool list's claims.

part of pool_list

pub proof fn splits_around(blocks: [Block], at: Int) {
  claim if 0 <= at < blocks.size {
    flat(blocks) == flat(blocks[..at]) + blocks[at].pools + flat(blocks[at + 1..])
  }
}

proof fn ends_with_last_block(blocks: [Block], added: Pool) {
  require blocks.size == 0 or blocks[blocks.size - 1].outweighs(added)
  claim flat(blocks).size == 0 or flat(blocks)[flat(blocks).size - 1].outweighs(added)
}

proof fn adds_to_whole(
  at: Int,
  added: Pool,
  heavier: [Pool],
  before: [Pool],
  after: [Pool],
  lighter: [Pool],
) {
  require is_added_at(at, added, before, after)
  require heavier.size == 0 or heavier[heavier.size - 1].outweighs(added)
  require lighter.size == 0 or at < before.size
  claim is_added_at(heavier.size + at, added, heavier + before + lighter, heavier + after + lighter)
}
