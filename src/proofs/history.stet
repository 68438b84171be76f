part of history

// Adding up the blocks, in whatever order the map has them, counts each page number once.
proof fn blocks_count_pages(history: History, first: Int) {
  require 0 <= first <= history.samples

  spec total =
    history.blocks.values().sum(block => block.count(held => is_changed_since(held, first)))
  claim if first == 0 { total == change.pages_held(history.scans) }
  claim if first > 0 { total == change.pages_changed_since(history.scans, first) }

  blocks_count_pages_below(history.blocks, first, page_limit / block_size)
}

spec fn count_in(block: Block?, first: Int) -> Int {
  if block is some(pages) { pages.count(held => is_changed_since(held, first)) } else { 0 }
}

spec fn count_below(blocks: Blocks, first: Int, limit: Int) -> Int {
  blocks.entry_list().sum(entry => if entry.key < limit { count_in(entry.value, first) } else { 0 })
}

spec fn count_between(blocks: Blocks, first: Int, from: Int, to: Int) -> Int {
  range_list(from * block_size, to * block_size).count(number => {
    0 <= number < page_limit and is_changed_since(page_in(blocks, number), first)
  })
}

proof fn blocks_count_pages_below(blocks: Blocks, first: Int, limit: Int) {
  require 0 <= limit <= page_limit / block_size

  claim count_below(blocks, first, limit) == count_between(blocks, first, 0, limit)

  if limit > 0 {
    blocks_count_pages_below(blocks, first, limit - 1)
    one_more_block(blocks, first, limit - 1)
  }
}

proof fn one_more_block(blocks: Blocks, first: Int, key: BlockNumber) {
  spec count = count_in(blocks.get(key), first)
  claim count_below(blocks, first, key + 1) == count_below(blocks, first, key) + count
  claim count_between(blocks, first, key, key + 1) == count
}
