// Members can make listings very costly to search, so a round's work is limited, and shared out.

// Limits a search's work. A step is about one look at a shelf or a listing, and a market of
// 100,000 listings with no minimums, picks or passes takes about 10 million.
pub data Effort {
  // The steps that `search.find_rings` starts with, for each size of ring.
  reserve: Size = 100_000_000,
  // The steps that each listing adds, which are also the fewest that its own search is allowed.
  per_listing: Size = 1_000,
  // The steps after which `search.resume` stops.
  per_resume: Size = 300_000_000,
  // The steps after which the market is tidied. That never removes a listing that has a ring.
  tidy_after: Size = 2_000_000,
} where per_resume >= 1 and tidy_after >= 1

pub fn Effort.tenth(self) -> Effort {
  Effort {
    ..self,
    reserve: @reserve / 10,
    per_listing: @per_listing / 10,
    per_resume: @per_resume.ceil_div(10),
  }
}

// The steps that a search has left. All of a market's groups draw on the same ones. Guiding and
// tidying are finished once they've begun, so they can take this below zero.
pub type Budget { pub readonly effort: Effort, pub readonly steps_left: Int }

pub fn Budget.for_one_size(effort: Effort) -> Budget {
  Budget { effort, steps_left: effort.reserve }
}

pub fn Budget.for_resuming(effort: Effort) -> Budget {
  Budget { effort, steps_left: effort.per_resume }
}

pub fn Budget.add_listing(edit self) { @steps_left += @effort.per_listing }

pub fn Budget.spend(edit self, steps: Int) { @steps_left -= steps }

// The steps that one try at a listing, or one suspect, may take. It leaves most for the others.
pub fn Budget.share(self) -> Int { max(@steps_left / 8, @effort.per_listing) }
