# Reviews

## 2027-01-08, of 90d9a2f

Two bugs, both seen on the built server with its usual limits, and both in a search that takes several rounds. The crowds were loaded by SQL. Each round was begun by bringing its due time forward, so the times leave out the pauses.

### Bugs, worst first

**1. Correcting a value can give my ring to a younger item.**

Input:
1. Load `woven_circle(random.Random(1))` from slow/hard_markets.py, but leave out `last-2`, the bicycle in its ring of eight.
2. Ada lists a bicycle worth 10,000, and then Chidi one worth 100,000. Both want books, in Zaria alone. The ring would take either, since nobody in it has a minimum.
3. Efe lists a water pump in Lagos alone, and wants a bicycle of at least 80,000. Nobody wants a water pump, and he has no city in common with Ada.
4. After the first round, Ada corrects her value to 100,000, and gets 200.

Right answer: the ring has Ada's bicycle. It's the older, and it fitted that ring before and after. The ticket says "Correcting a value never costs my listing its age" (rule 16). Efe's listing is in no ring, so it mustn't cost her hers (rule 12).

What happened: the fifth round gave the ring to Chidi, and Ada got nothing. In the same run with a correction to 79,999, she got it. NOTES.md describes this exception, but the ticket allows none.

**2. Dealers who ask for as much as they offer hold up other people's rings for dozens of rounds.**

Input:
1. 1,000 members each list 100 items in a row, in Lagos, each of a random category with three random wants. Each member has one price from 5,000 to 500,000, which no other has, and it's the `value` and the `min_value` of all their items. So none of them is in any ring.
2. After the first round, four new members list a phone, a bicycle, a generator and a fan in Lagos. Each wants the next, and the last wants a phone. Each has a `value` and a `min_value` of 1,000.

Right answer: their ring in the next round, in seconds. No dealer would take any of those four items, so nothing competes for them. If the dealers ask for one naira more, the next round does propose it, in 2.3 seconds.

What happened: there was still no proposal after 33 rounds, and over 45 minutes of searching, when I stopped. Rounds took 36 to 149 seconds, some of them beside other runs. The saved search had reached listing 10,001 of 100,000 for rings of seven, with rings of eight still to come. A ring of five that was there before the first round took 7 rounds, or one if there were only 100 dealers. README.md lets a ring wait, but gives 8 rounds for its hardest market, which was made to mislead.

### For the owner to decide

Each of these follows from README.md or NOTES.md, and I saw each happen.

1. **Should an acceptance stand when the item is then lowered?** Bayo, who has no minimum, accepts Ada's phone at 500,000. She lowers it to 5,000 and accepts. The swap is agreed, and his refusal gets 409 `not_pending`. It's agreed too if she lowers it between his reading and his acceptance. When he reports it, she raises it to 500,000 again, and the moderator isn't shown that it was ever lower.
2. **Should a member be able to keep a dispute from being decided?** Ada added one naira after each of the moderator's readings, and 200 decisions in a row got `dispute_changed`. Bayo's item stayed reserved, and he couldn't withdraw it.
3. **May an owner find out a receiver's minimum?** Going down from 100,000 by 1,000 in a pending proposal, Ada placed Bayo's 83,000 within 1,000, in 18 requests. She lost that ring, but listed the phone again at 83,000, and was matched with him in the next round.
4. **Should a slip in a correction cost the ring for good?** A value below the receiver's minimum refuses the proposal with no warning. Ada put hers back at once, and the ring wasn't offered again.
5. **Should new terms cost a listing its place in a saved search?** In bug 1's market, Ada added Kano to her cities instead of correcting her value, and Chidi got the ring.

### Tried, with no bug found

- 320 rounds on 80 random markets, against a separate brute-force model, with corrections, refusals and passes between them. All 1,504 rings matched, in order, as did whether each correction freed its item.
- Odd values, ids, text and page cursors, the longest listing, strangers, the admin demoting themselves, and a reused `Idempotency-Key`.
- 40 races on two servers, between two corrections and the last acceptance. Each side won 20, and the result always fitted the replies.
- 3,904 corrections from 16 callers during a round, a kill in the middle of a round, a deadline that passed while the server was down, and a lower `MAX_RING_SIZE` during a saved search.
- The search alone, on 18 markets of 100,000 members with one item each, and with crowded cities, tight minimums or missing values. Each finished in one round, of 2 to 93 seconds.
