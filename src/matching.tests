import sim
import ./catalog { City }

fn offer(id: Int, category: catalog.Category, want: catalog.Category) -> Listing {
  Listing { id, member_id: "m{id}", category, wants: [want], cities: City.all }
}

// Every swap of a phone for a laptop has been refused, and it takes over 20 million steps to see
// that.
test "a search that runs out of time still picks the easy rings, and saves its place" {
  set_time_limit(120s)
  sim.allow_panics(2)  // The search is stopped, and so is the task that waits for it.
  cpu_time = each(50ms, 5m)
  var listings: List<Listing> = [offer(1, :bicycle, :generator), offer(2, :generator, :bicycle)]
  var refused = Set<RingKey>()
  for n in 0..700 {
    listings.extend([offer(1_000 + n, :phone, :laptop), offer(2_000 + n, :laptop, :phone)])
    for laptop in 2_000..2_700 { refused.add([1_000 + n, laptop]) }
  }

  effort = Effort { reserve: 0, per_resume: 100_000_000 }
  chosen = choose_in_time(listings, refused, 2, none, effort, cpu_time)
  expect chosen.rings == [[1, 2]]
  expect (chosen.saved is not none) == (cpu_time == 50ms)
}
