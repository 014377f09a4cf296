# Notes

## Open questions about the spec
- **How long may a ring be?** The spec sets no limit, but a search needs one. It's 8 people, and MAX_RING_SIZE changes it.
- **Is silence a refusal?** Here a ring that misses its deadline is never offered again either. Otherwise it would be offered again at once, for ever.
- **What makes two rings the same?** Here it's the same listings, each going to the same person, whatever the cities. The same listings in another order are another ring. An item that's listed again counts as a new item, since nothing can tell that it isn't. So its owner can have a refused swap offered again, or put one real item in two live proposals. A member's listings with the same category and title could count as one item, but that would hinder someone who has two alike.
- **What if a ring breaks after some items have changed hands?** The service can't move them back, so someone may have given without receiving. It records which items moved, and a moderator decides.
- **Should a decision erase a receipt that the moderator hasn't seen?** Here it does. If a member confirms an item after the moderator has read the dispute, a cancellation that leaves it out marks it as not handed over, and its giver can offer it again. A decision could instead be refused if the dispute has changed since it was read, which needs a new field in the request.
- **Should a member's 20 reports start afresh after a decision?** Here they don't, so someone who has used them can't report a new failure once the swap goes on. It then reaches the moderators only by someone else's report, or at its deadline.
- **Who decides the admin's own dispute?** Another moderator. If there's none, nobody sees it, and its items stay reserved until the admin appoints one.
- **What should stop a member who abuses the service?** Nothing does, and nobody can be banned. They can hold 100 other people's items for 48 hours at a time by not answering, or accept just to get contact details. Withdrawn listings and refused rings are kept for ever and have no quota, so they can fill the disk too. The spec sets no limits, and a daily one would also bind a busy dealer.

## What must always hold
1. In a ring I give exactly one item and receive exactly one, and it's of a kind that I asked for.
2. I'm only asked to meet in a city that both I and the other person accept.
3. My item is never in two live proposals at once.
4. If anyone refuses, my item is free again at once, and that ring is never offered again.
5. A swap only goes ahead if every one of us accepted it before the deadline.
6. A shorter ring comes before a longer one, and among rings of one size, the one with the oldest listing comes first. The only exception is a listing that's too costly to search (below).
7. Nobody else can answer for me or change my listings. Only moderators, and the people I've agreed to meet, see my contact details.
8. An ended proposal stays ended, and a swapped or withdrawn listing stays closed.
9. Nothing that other members list can stop the rounds of matching.

## Other rules
- A want is a category, and not one particular listing. The categories and cities are fixed lists, in src/catalog.stet.
- A member is in a ring only once, but their other items may be in other proposals at the same time.
- Rings are taken one at a time, best first, so a round doesn't always make the most swaps possible. Of two rings with the same size and oldest listing, the one that gives that listing the older item wins, and so on around the ring.
- The search has a limit on its work, about 20 times what an ordinary market of 100,000 listings needs. A listing that takes more than its share is passed over for that size of ring, in that round, and stays open. That can be an ordinary listing whose wants lead into other members' hard ones. The log counts them.
- A listing's age runs from when it was added, through pauses and changes of terms. Its title, description, category and contact details can't be changed.
- Each pair meets in the first of the giver's cities that the receiver accepts.
- A member who has accepted may still refuse until the last one accepts. After that they can only report a failure.
- An acceptance at the very moment of the deadline is too late.
- Withdrawing an item refuses its pending proposal. A reserved item can't be paused or have its terms changed, and can't be withdrawn once the swap is agreed.
- Contact details are hidden from members again when a proposal ends. Moderators see those of rings that are or were in dispute.
- A dispute stays open until a moderator decides, even if every item is confirmed meanwhile. A completed swap can't be disputed.
- A moderator's `handed_over` replaces what the members confirmed. `proceed` gives 14 more days, or completes the swap if every item has moved, and such a swap can't be canceled.
- A moderator who is in a ring has only a member's rights there.
- A member's report is seen only by them and the moderators. The others see that the swap is disputed, but can't tell how many reports there are.
- The service sends no messages, so a client asks `GET /proposals` for news.
- A member may have 100 listings that aren't swapped or withdrawn, and send 20 reports about one proposal. A title has up to 120 characters, contact details 200, and a description or a message 4,000.
