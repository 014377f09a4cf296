import sim
import ./catalog { City }
import ./sample_markets { offer }

// Every swap of a phone for a laptop has been refused, and it takes over 20 million steps to see
// that.
test "a search that runs out of time still picks the easy rings, and saves its place" {
  set_time_limit(120s)
  sim.allow_panics(2)  // The search is stopped, and so is the task that waits for it.
  cpu_time = each(50ms, 5m)
  var listings: List<Listing> = [
    offer(1, "m1", :bicycle, [:generator], City.all),
    offer(2, "m2", :generator, [:bicycle], City.all),
  ]
  var refused = Set<RingKey>()
  for n in 0..700 {
    listings.push(offer(1_000 + n, "p{n}", :phone, [:laptop], City.all))
    listings.push(offer(2_000 + n, "l{n}", :laptop, [:phone], City.all))
    for laptop in 2_000..2_700 { refused.add([1_000 + n, laptop]) }
  }

  effort = Effort { reserve: 0, per_resume: 100_000_000 }
  chosen = choose_in_time(listings, refused, 2, none, effort, cpu_time)
  expect chosen.rings == [[1, 2]]
  expect (chosen.saved is not none) == (cpu_time == 50ms)
}
