# Reviews

The ticket "Five faults in corrections and in long searches" mended the four bugs below, and settled their questions.

## 2027-01-08, of 90d9a2f

Two bugs, both seen on the built server with its usual limits, and both in a search that takes several rounds. The crowds were loaded by SQL. Each round was begun by bringing its due time forward, so the times leave out the pauses.

### Bugs, worst first

**1. Correcting a value can give my ring to a younger item.**

Input:
1. Load `woven_circle(random.Random(1))` from slow/hard_markets.py, but leave out `last-2`, the bicycle in its ring of eight.
2. Ada lists a bicycle worth 10,000, and then Chidi one worth 100,000. Both want books, in Zaria alone. The ring would take either, since nobody in it has a minimum.
3. Efe lists a water pump in Lagos alone, and wants a bicycle of at least 80,000. Nobody wants a water pump, and he has no city in common with Ada.
4. After the first round, Ada corrects her value to 100,000, and gets 200.

Right answer: the ring has Ada's bicycle. It's the older, and it fitted that ring before and after. The ticket says "Correcting a value never costs my listing its age" (rule 16). Efe's listing is in no ring, so it mustn't cost her hers (rule 12).

What happened: the fifth round gave the ring to Chidi, and Ada got nothing. In the same run with a correction to 79,999, she got it. NOTES.md describes this exception, but the ticket allows none.

**2. Dealers who ask for as much as they offer hold up other people's rings for dozens of rounds.**

Input:
1. 1,000 members each list 100 items in a row, in Lagos, each of a random category with three random wants. Each member has one price from 5,000 to 500,000, which no other has, and it's the `value` and the `min_value` of all their items. So none of them is in any ring.
2. After the first round, four new members list a phone, a bicycle, a generator and a fan in Lagos. Each wants the next, and the last wants a phone. Each has a `value` and a `min_value` of 1,000.

Right answer: their ring in the next round, in seconds. No dealer would take any of those four items, so nothing competes for them. If the dealers ask for one naira more, the next round does propose it, in 2.3 seconds.

What happened: there was still no proposal after 33 rounds, and over 45 minutes of searching, when I stopped. Rounds took 36 to 149 seconds, some of them beside other runs. The saved search had reached listing 10,001 of 100,000 for rings of seven, with rings of eight still to come. A ring of five that was there before the first round took 7 rounds, or one if there were only 100 dealers. README.md lets a ring wait, but gives 8 rounds for its hardest market, which was made to mislead.

### For the owner to decide

Each of these follows from README.md or NOTES.md, and I saw each happen.

1. **Should an acceptance stand when the item is then lowered?** Bayo, who has no minimum, accepts Ada's phone at 500,000. She lowers it to 5,000 and accepts. The swap is agreed, and his refusal gets 409 `not_pending`. It's agreed too if she lowers it between his reading and his acceptance. When he reports it, she raises it to 500,000 again, and the moderator isn't shown that it was ever lower.
2. **Should a member be able to keep a dispute from being decided?** Ada added one naira after each of the moderator's readings, and 200 decisions in a row got `dispute_changed`. Bayo's item stayed reserved, and he couldn't withdraw it.
3. **May an owner find out a receiver's minimum?** Going down from 100,000 by 1,000 in a pending proposal, Ada placed Bayo's 83,000 within 1,000, in 18 requests. She lost that ring, but listed the phone again at 83,000, and was matched with him in the next round.
4. **Should a slip in a correction cost the ring for good?** A value below the receiver's minimum refuses the proposal with no warning. Ada put hers back at once, and the ring wasn't offered again.
5. **Should new terms cost a listing its place in a saved search?** In bug 1's market, Ada added Kano to her cities instead of correcting her value, and Chidi got the ring.

### Tried, with no bug found

- 320 rounds on 80 random markets, against a separate brute-force model, with corrections, refusals and passes between them. All 1,504 rings matched, in order, as did whether each correction freed its item.
- Odd values, ids, text and page cursors, the longest listing, strangers, the admin demoting themselves, and a reused `Idempotency-Key`.
- 40 races on two servers, between two corrections and the last acceptance. Each side won 20, and the result always fitted the replies.
- 3,904 corrections from 16 callers during a round, a kill in the middle of a round, a deadline that passed while the server was down, and a lower `MAX_RING_SIZE` during a saved search.
- The search alone, on 18 markets of 100,000 members with one item each, and with crowded cities, tight minimums or missing values. Each finished in one round, of 2 to 93 seconds.

## 2027-01-08, a second review, of 29b4ffb

The code is the same, so the two bugs above are still open. Here are two more, both seen on the built server with its usual limits, in markets that were made to be hard. As above, the crowds were loaded by SQL, and the times leave out the pauses.

### Bugs, worst first

**1. Listings with many refused rings behind them can stop all matching.**

Input, in order of age:
1. Efe lists a fan that wants a cooker, and a cooker that wants a fan, in Lagos.
2. Ten members list 100 phones each. Each is worth 50,000, wants a laptop, and accepts all 45 cities.
3. 990 members list 100 laptops each. Each is worth 100,000, wants a laptop of at least 200,000, and accepts all 45 cities. Counting both from 0, laptop `n` picks phone `n % 1000`.
4. Each laptop's swap with its phone has been offered and refused, so none of these listings has a ring left. I added those 99,000 proposals by SQL, with the database's checks on. They stand for 99 rounds of refusals by the ten members.
5. Ada lists a bicycle and wants a generator, and Bayo lists a generator and wants a bicycle, in Lagos.

Right answer: Ada and Bayo get their swap in the next round. No other listing has or wants either kind of item, and "Nothing that other members list can stop the rounds of matching" (rule 9).

What happened: the round used up its 10 minutes of CPU and failed, with "it used more CPU time than `limits` in its jobs.Options allows". So did the second try. After 23 minutes, when I stopped, there was no proposal and no saved search, so nothing had been gained. If Efe's cooker wants books instead, the round takes 10 seconds and proposes their swap. With 20,000 laptops it takes 19. README.md says that such a round is tried again, but trying again didn't help.

**2. One member's 36 listings, which are in no ring, can make other people's rings wait for what is in effect for ever.**

Input:
1. Load `woven_circle(random.Random(1))` from slow/hard_markets.py, which has one ring of eight.
2. Efe lists one item of each of the 36 categories, with no value. Each wants every category, accepts every city, and has a `min_value` of 1,000,000,000, which no item meets.
3. After the first round, three new members list a phone, a bicycle and a generator in Lagos, as in SPEC.md. Each has a `value` and a `min_value` of 1,000, so they take only each other's items.

Right answer: both rings within a few rounds, since listings that are in no ring mustn't cost anyone theirs (rule 12). Without Efe, the ring of three comes in round 2, and the ring of eight in round 4.

What happened: neither ring had come after 18 rounds, though a new direct swap got through. In a longer run, the ring of eight hadn't come after 50. From round 7 on, the saved search was still on the oldest listing of 100,000. It took about 25 rounds to rule out one choice of that listing's next two items, and there are about 2.5 million such choices. Once Efe withdrew his listings, the ring of eight came within six rounds.

A crowd of 10,000 in place of 100,000 shows it sooner. Without Efe, its ring comes in the first round, in 5 seconds. With him, the saved search moves on by one listing a round, and had no ring after 14.

### For the owner to decide

I saw each of these happen.

1. **Should confirming an item end the right to report it?** Ada confirms her bicycle, and Bayo then confirms his phone. She finds that the bicycle is broken, but her report gets 409 `not_under_way`. His contact details are gone, and a moderator gets 404 for the swap. Had he confirmed later, she could have reported it.
2. **Should someone who is owed an item keep the other's contact details?** Ada has Bayo's bicycle and never gave her phone. Once a moderator cancels the swap, neither is shown how to reach the other, and no more reports are taken. Only moderators still see the contact details.
3. **Should a moderator be able to undo a mistaken cancellation?** An id in `handed_over` closes that listing for good, and a second decision gets 409 `not_disputed`. Its owner can only list the item again, without its age or picks.
4. **Should passwords be changeable?** No route changes one. After a restart with a new `ADMIN_PASSWORD`, the old one still logs in and the new one gets 401. README.md doesn't say so.

### Tried, with no bug found

- Ten markets of 100,000 listings in Lagos, most of them built on picks: up to 50 each, at random, or only of older or dearer items, with and without wants. Each finished in one round, of 1 to 100 seconds. I didn't compare their rings with a model.
- Up to 50,000 proposals that expire at once, which took under four minutes, and the rounds after their items were resumed. Also 10,000 that are refused at once. Those searches took one or two rounds where I followed them to the end, but with minimums, the first round got less far after each wave of expiries.
- 16 members and two callers deciding disputes on two servers, with keyed retries, while the database's connections were cut 25 times and each server was frozen for longer than its lease. The saved listings, passes, reports and decisions matched the replies in number, and each item was reserved exactly while in one live proposal.
- Upgrading from 2ac55b9 and from 706dc65, with proposals in six statuses, a retry across the upgrade, and the old server still running. Going back to 706dc65 starts, and 2ac55b9 refuses to, as it should.
- A dispute with 360 of the longest reports and six decisions, paging its notes, a repeated decision, a dismissed moderator's retry, logging out, and names that differ only in case or in how an accent is encoded.
