import ./sample_markets { offer }

fn phone() -> Listing { offer(1, "ada", :phone, [:bicycle], [:lagos, :kano]) }
fn bicycle() -> Listing { offer(2, "bayo", :bicycle, [:generator], [:jos, :lagos]) }
fn generator() -> Listing { offer(3, "chidi", :generator, [:phone], [:kano, :jos]) }

test "each pair in a ring meets in a city of their own" {
  expect plan_handovers([phone(), bicycle(), generator()]) == some([
    Handover { listing_id: 1, giver_id: "ada", receiver_id: "chidi", city: :kano },
    Handover { listing_id: 2, giver_id: "bayo", receiver_id: "ada", city: :lagos },
    Handover { listing_id: 3, giver_id: "chidi", receiver_id: "bayo", city: :jos },
  ])
}

test "a pair with several cities in common meets in the giver's first" {
  other = offer(4, "dayo", :bicycle, [:phone], [:jos, :kano, :lagos])
  handovers = plan_handovers([phone(), other]) else panic("they're a ring")
  expect handovers.map(handover => handover.city) == [:lagos, :kano]
}

test "a ring needs its wants met, shared cities and two or more different members" {
  expect plan_handovers([phone(), generator(), bicycle()]) is none
  expect plan_handovers([phone(), bicycle()]) is none
  expect plan_handovers([phone(), bicycle(), Listing { ..generator(), cities: [:jos] }]) is none
  expect plan_handovers([phone(), bicycle(), Listing { ..generator(), member_id: "ada" }]) is none
  expect plan_handovers([phone(), bicycle(), Listing { ..generator(), id: 1 }]) is none
  expect plan_handovers([offer(1, "ada", :phone, [:phone], [:lagos])]) is none
  expect plan_handovers([]) is none
}

test "a pick overrules the category and the minimum, and a pass overrules everything" {
  wants_it = Listing { ..phone(), min_value: 500 }
  picks_it = Listing { ..phone(), wants: [], min_value: 501, picks: [2] }
  rest = [Listing { ..bicycle(), value: 500 }, generator()]
  for first in [wants_it, picks_it] {
    expect plan_handovers([first] + rest) is not none
    expect plan_handovers([Listing { ..copy first, passes: [2] }] + rest) is none
    expect plan_handovers([Listing { ..copy first, cities: [:kano] }] + rest) is none
  }

  expect plan_handovers([Listing { ..phone(), min_value: 501 }] + rest) is none
}
