// The limits of each cell of a draft, by the cell's index. They aren't a field of the cell, since a
// search waits on memory for each one that it reads. Larger cells slowed it by up to a tenth.

import ../model/request { Limits }

// The list stops at the last cell that was ever limited, so a table without limits pays nothing.
pub type CellLimits { items: List<Limits> }

// No cell is limited at first.
pub fn CellLimits.new() -> CellLimits { CellLimits { items: [] } }

pub inline fn CellLimits.at(self, index: Int) -> Limits { @items.get(index) else Limits {} }

pub inline fn CellLimits.set(edit self, index: Int, limits: Limits) {
  if limits == @at(index) { return }

  @items.grow_to(index + 1, Limits {})
  @items[index] = limits
}
