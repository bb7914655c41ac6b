// Cuts a list down to the items that are needed. It proposes leaving out ever smaller groups, until
// no item can be spared. A few that are needed among n take about 2 log n proposals each.
//
// The caller has the loop, since a proof can't follow the trials that a closure makes.
pub type Paring<T: Equal + Copy> {
  pub readonly items: List<T>,
  group: Size,
  at: Size = 0,
  has_shrunk: Bool = false,  // in this pass
}

pub fn start<T: Equal + Copy>(take items: List<T>) -> Paring<T> {
  Paring { group: half(items.size), items }
}

fn half(size: Size) -> Size { max(size.ceil_div(2), 1) }

// Returns the items to try next, or none if none can be spared.
pub fn Paring.proposal(self) -> List<T>? {
  if @at >= @items.size { return none }
  @items[..@at] + @items[min(@at + @group, @items.size)..]
}

// Takes in whether the items of the proposal were enough.
pub fn Paring.answer(edit self, were_enough: Bool) {
  if were_enough {
    @items = @proposal() else panic("there was a proposal")
    @has_shrunk = true
  } else {
    @at += @group
  }

  if @at >= @items.size and (@group > 1 or @has_shrunk) {
    @group = half(min(@group, @items.size))
    @at = 0
    @has_shrunk = false
  }
}
