// Keeps the covers that a walk finds: either all that cost less than a limit, or just the cheapest.
import ./budget { Budget }
import ./covers { Cover }

const steps_to_keep = 100

pub type Collector {
  pub readonly limit: Int,  // The walk should only look for covers that cost less than this.
  pub readonly keeps_all: Bool,
  most: Int,
  covers: List<Cover> = [],
}

pub fn Collector.of_cheapest(limit: Int) -> Collector {
  Collector { limit, keeps_all: false, most: Int.max_value() }
}

pub fn Collector.of_all(limit: Int, most: Int) -> Collector {
  Collector { limit, keeps_all: true, most }
}

pub fn Collector.must_stop(self, budget: Budget) -> Bool {
  budget.is_spent() or @covers.size >= @most
}

// Unless it keeps all, each cover has to be cheaper than the last. The first may be over the limit.
pub fn Collector.keep(edit self, take cover: Cover, edit budget: Budget) {
  if @keeps_all {
    budget.spend(steps_to_keep)
  } else {
    @covers.clear()
    @limit = min(@limit, cover.cost)
  }

  @covers.push(cover)
}

pub fn Collector.take_cheapest(edit self) -> Cover { @covers.remove(0) }

pub fn Collector.take_all(edit self) -> List<Cover> { replace(edit @covers, []) }
