# Notes

## What must always hold
1. In a ring I give exactly one item and receive exactly one, and it's one that my listing takes, by its terms at the moment when the proposal is made. It takes an item that isn't in its `passes`, and that's either in its `picks`, or of a category in its `wants` and worth at least its `min_value`.
2. I'm only asked to meet in a city that both I and the other person accept.
3. My item is never in two live proposals at once.
4. If anyone refuses, my item is free again at once, and that ring is never offered again.
5. A swap only goes ahead if every one of us accepted it before the deadline.
6. A shorter ring comes before a longer one, and among rings of one size, the one with the oldest listing comes first.
7. My listing's age runs from when it was added, through pauses, changes of terms and corrections.
8. Nothing that other members list or refuse can stop the rounds of matching, and listings that are in no ring never cost me mine. My ring may wait for a later round, but never for ever. README.md says how long that can be.
9. Nobody else can answer for me, or change my listings or their values.
10. Only moderators, and the people I've agreed to meet, see my contact details.
11. Nobody else is shown my minimum, my picks or my passes, not even a moderator. No reply to a correction depends on them.
12. Each item in a proposal is shown with its own title, description, category, value and meeting city.
13. No item in my proposal falls in value while it's live, and no value changes while the swap is agreed or disputed.
14. A moderator's decision only takes effect on the dispute as they last read it.
15. An ended proposal stays ended, and a swapped or withdrawn listing stays closed.

## Other rules

### Listings
- The categories and cities are fixed lists, in src/catalog.stet.
- A listing is the item, so its title, description, category and contact details can't be changed, and one that's listed again is a new item.
- A member may have 100 listings that aren't swapped or withdrawn. Another gets 409 `too_many_listings`.
- A title has up to 120 characters, contact details 200, and a description or a message 4,000. Only a description may be blank.
- `wants` and `cities` may have 50 names each. In those, and in `picks` and `passes`, a repeat counts toward the limit, but is only kept once.
- A `value`, `min_value`, `picks` or `passes` that's null counts as left out.
- A `min_value` is from 0 to 1,000,000,000, as a term or as a filter.
- A pick gets no priority, and still needs a city in common. Passing on a picked item leaves it in `picks`.
- A pick or a pass stays, and counts toward its limit, after the listing that it names has closed.
- A reserved item can't be paused or have its terms changed, and can't be withdrawn once the swap is agreed. Each gets 409 `reserved`.
- New terms are refused in this order: 400 for anything out of range, then 404, `reserved` or `closed`, 400 for no want and no pick, and last `unknown_listing`.
- A value can't be removed. Giving one to an item that has none counts as a raise, and sending the value that it already has changes nothing.
- A correction is refused in this order: 400, 404, `closed`, and last `reserved`.

### Rings
- A member is in a ring only once, but their other items may be in other proposals at the same time.
- Two rings are the same if they have the same listings, each going to the same person, whatever the cities and the values.
- Rings are taken one at a time, best first, so a round doesn't always make the most swaps possible. Of two rings with the same size and oldest listing, the one that gives that listing the older item wins, and so on around the ring.
- A newer listing gets ahead of a ring that waits in a saved search only if a round can settle its better ring first.
- A saved search goes by the lowest value that it has seen an item at. A ring that only a raise makes possible waits as a newer listing's does, even if it's shorter.
- Each pair meets in the first of the giver's cities that the receiver accepts.

### Proposals
- The service sends no messages, so a client asks `GET /proposals` for news.
- A member who has accepted may still refuse until the last one accepts. After that they can only report a failure.
- An acceptance at the very moment of the deadline is too late. A refusal that arrives after the deadline, but before the expiry is recorded, counts as a refusal.
- A ring that expired is never offered again.
- Every proposal shows the item's present value, even one that has ended.

### Disputes
- A member's report is seen only by them and the moderators. The others see that the swap is disputed, but can't tell how many reports there are.
- A member may send 20 reports about one proposal. Each decision gives every member 20 afresh, and the earlier reports stay.
- Moderators see the contact details of rings that are or were in dispute. One who is in a ring has only a member's rights there.
- A dispute stays open until a moderator decides, even if every item is confirmed meanwhile.
- A moderator's `handed_over` replaces what the members confirmed. `proceed` gives 14 more days, or completes the swap if every item has moved.
- A dispute's `version` also changes when overdue handovers put the swap in dispute again.
- A decision is refused in this order: 400 for no `version`, then 404, 403 for their own ring, `not_disputed`, `dispute_changed`, and last for its items.
