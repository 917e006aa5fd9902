// Adding and removing stones, and changing their labels.
part of board

pub fn Board.add(edit self, label: Label) -> Int {
  claim not (old @stones).has(result) and @stones.get(result) == Stone { label }
  claim every id, stone in old @stones { @stones.get(id) == stone }

  @stones[@next_id] = Stone { label }
  @next_id += 1
  @next_id - 1
}

// Adds a stone if `id` is none, and otherwise changes its label.
pub fn Board.save_label(edit self, _key: Key, id: Int?, label: Label) {
  claim every other, stone in old @stones { @stones.get(other)?.readings == stone.readings }
  claim every other, stone in old @stones { @stones.get(other)?.closures == stone.closures }

  if label.plot.is_blank() { fail KeeperRefusal.no_plot }
  if @stones.any(
    (other, stone) => other != id and unicode.equals_no_case(stone.label.plot, label.plot)
  ) {
    fail KeeperRefusal.plot_is_taken
  }

  if id is some(existing) {
    if not @stones.has(existing) { fail KeeperRefusal.stone_is_gone }
    @stones[existing].label = label
  } else {
    _ = @add(label)
  }
}

pub fn Board.remove(edit self, _key: Key, ids: [Int]) {
  claim every id, stone in old @stones {
    @stones.get(id) == if ids.has(id) { none } else { some(stone) }
  }

  @stones.retain((id, _) => not ids.has(id))
}
