# Notes

## Open questions about the spec
- **How long may a ring be?** The spec sets no limit, but a search needs one. It's 8 people, and MAX_RING_SIZE changes it.
- **Is silence a refusal?** Here a ring that misses its deadline is never offered again either. Otherwise it would be offered again at once, for ever.
- **What makes two rings the same?** Here it's the same listings, each going to the same person, whatever the cities. The same listings in another order are another ring. An item that's withdrawn and listed again counts as a new item, since nothing can tell that it isn't.
- **What if a ring breaks after some items have changed hands?** The service can't move them back, so someone may have given without receiving. It records which items moved, and a moderator decides.

## What must always hold
1. In a ring I give exactly one item and receive exactly one, and it's of a kind that I asked for.
2. I'm only asked to meet in a city that both I and the other person accept.
3. My item is never in two live proposals at once.
4. If anyone refuses, my item is free again at once, and that ring is never offered again.
5. A swap only goes ahead if every one of us accepted it before the deadline.
6. A shorter ring comes before a longer one, and among rings of one size, the one with the oldest listing comes first.
7. Nobody else can answer for me or change my listings. Only moderators, and the people I've agreed to meet, see my contact details.
