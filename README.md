# Classified Swap Rings

This is a classifieds service for people who want to swap things, but can't find a direct swap. Say that Ada has a phone and wants a bicycle, Bayo has a bicycle and wants a generator, and Chidi has a generator and wants a phone. No two of them can trade, but all three can. The service finds such rings, in which everyone gives one item and receives one that they want.

Members list an item, the kinds of item that they'd take for it, and the cities where they can meet. They can also set the least value that they'd take, pick particular items, and pass on others. Once a minute, a round of matching follows those wants until they close into rings, shortest first and then oldest first. Everyone in a ring gets a proposal, and has 48 hours to accept it. Once they all have, they get the contact details of the people they're to meet, and 14 days to hand over. If a handover fails, a moderator decides what happens, and the service records which items moved.

It's an HTTP API that keeps its data in Postgres 14 or later. Any number of copies can share one database.

## Trying it

You need Stet, Postgres, and curl 7.82 or later. In the project's folder, build the server, which takes a few minutes the first time. Then start it on a new, temporary database:

    stet build
    DATA=$(mktemp -d) MATCH_EVERY_SECONDS=2 kit/bin/with-database tmp/main

Once it prints `ready 8080`, paste this into another shell. Ada, Bayo and Chidi join, list their items, accept their ring, and confirm what they've received.

    api=http://127.0.0.1:8080
    field() { sed "s/.*\"$1\":\"\([^\"]*\)\".*/\1/"; }
    sign_up() {
      curl -s $api/join --json "{\"name\": \"$1\", \"password\": \"$1 has a password\"}" | field token
    }
    offer() {
      curl -s -w '\n' $api/listings -H "Authorization: Bearer $1" --json "{\"title\": \"A used $2\",
        \"category\": \"$2\", \"wants\": [\"$3\"], \"cities\": [\"lagos\"], \"contact\": \"$4\"}" | field title
    }
    all_send() {
      for token in $ada $bayo $chidi; do
        echo "$1: $(curl -s -X POST $api/proposals/1/$1 -H "Authorization: Bearer $token" | field status)"
      done
    }

    ada=$(sign_up ada); bayo=$(sign_up bayo); chidi=$(sign_up chidi)
    offer $ada phone bicycle "Ada, 0803 111 1111"
    offer $bayo bicycle generator "Bayo, 0803 222 2222"
    offer $chidi generator phone "Chidi, 0803 333 3333"
    sleep 5
    all_send accept
    curl -s $api/proposals/1 -H "Authorization: Bearer $ada" | grep -o '"you_receive":{[^}]*}'
    all_send received

It prints the three listings' titles, and waits for a round to propose their ring. The last acceptance makes the swap agreed, so Ada is shown how to reach Bayo for his bicycle. The last confirmation completes it.

    A used phone
    A used bicycle
    A used generator
    accept: pending
    accept: pending
    accept: agreed
    "you_receive":{"listing_id":2,"title":"A used bicycle","description":"","category":"bicycle","city":"lagos","answer":"accepted","is_handed_over":false,"contact":"Bayo, 0803 222 2222"}
    received: agreed
    received: agreed
    received: completed

Stop the server with Ctrl-C. To repeat the example, start it again as above, which gives it another empty database.

## Running your own

To keep its data in a database of yours, set `DATABASE_URL` and run tmp/main directly. It reads these settings from its environment.

| Setting | Default | What it's for |
|-|-|-|
| DATABASE_URL | | The Postgres database to use |
| HOST, PORT, HOSTS | 127.0.0.1, 8080 | Where it listens, and the names that it answers to |
| ADMIN_NAME, ADMIN_PASSWORD | | Adds the admin, who appoints moderators and is one too |
| MATCH_EVERY_SECONDS | 60 | The pause between rounds of matching, up to a day. Give every copy the same one |
| MAX_RING_SIZE | 8 | The most people in a ring, from 2 to 12 |

Appoint a moderator at the start, with `PUT /moderators/:id`. Nobody decides about their own ring, so the admin's own dispute waits, with its items reserved, until there's another moderator.

No password can be changed. Once the admin has been added, a new `ADMIN_PASSWORD` doesn't replace the old one.

There are no bans or daily quotas for now. Nothing stops a member from holding other people's items by never answering, or from adding and withdrawing listings without end.

## The API

Bodies are JSON, and members send their token as in the example. A list comes in pages of up to 100 `items`: pass `limit`, and the last page's `next` as `after`. A change to a listing, a proposal or a dispute that's repeated with the same `Idempotency-Key` header is only made once.

| Who | Route | What it does |
|-|-|-|
| Anyone | `POST /join`, `POST /login` | Takes `name` and `password`, and returns the member's `id` and a bearer `token` |
| | `GET /catalog` | The categories and the cities |
| | `GET /listings`, `GET /listings/:id` | Open listings, newest first. Filter by `category`, `wants`, `city` or `min_value`, the least that the item is worth |
| Members | `POST /logout` | Ends the token's session |
| | `POST /listings` | Takes `title`, `category`, `wants`, `cities`, `contact`, and optionally `description`, `value`, `min_value`, `picks` and `passes` |
| | `GET /my/listings` | Each is `open`, `paused`, `reserved`, `swapped` or `withdrawn` |
| | `PUT /listings/:id/terms` | Replaces its `wants` and `cities`, and any of `min_value`, `picks` and `passes` that are sent |
| | `PUT /listings/:id/value` | Corrects its `value`, or gives it one |
| | `POST /listings/:id/pause`, `…/resume` | Takes it out of matching, or puts it back |
| | `DELETE /listings/:id` | Withdraws it |
| | `GET /proposals` | Your proposals, newest first. Filter by `status` |
| | `GET /proposals/:id` | Has `you_give`, `you_receive`, the whole `ring` and the `deadline` |
| | `POST /proposals/:id/accept`, `…/refuse` | Answers it |
| | `POST /proposals/:id/pass` | Refuses it, and adds the item that you'd have received to your listing's `passes`. The others see an ordinary refusal. If it has 100 already, this gets 409 `too_many_passes` |
| | `POST /proposals/:id/received` | Confirms that you have your item |
| | `POST /proposals/:id/report` | Reports a failed handover, with a `message` |
| | `GET /proposals/:id/notes` | Your reports, and the moderators' decisions. Each `id` is its place in your own list |
| Moderators | `GET /disputes`, `GET /disputes/:id` | Those that are waiting, and one's items, contacts, notes and `version`. That rises with each newly confirmed item, report and decision, and members never see it |
| | `POST /disputes/:id/decision` | Takes the `version` that was read, an `outcome` (`proceed` or `cancel`), a `message`, and `handed_over`, the ids of all the listings whose items are with their receivers. Any version but the current one gets 409 `dispute_changed` |
| The admin | `PUT /moderators/:id`, `DELETE /moderators/:id` | Appoints or dismisses a member |

### Values and terms

A `value` is the owner's estimate in whole naira, from 1 to 1,000,000,000. It's shown wherever the title is. An item without one counts as 0.

Its owner can correct it until the listing is swapped or withdrawn, and the listing keeps its age, its terms, and other members' picks and passes of it. While its proposal is pending, a value can only go up, and the proposal keeps its deadline and its answers. To lower it, refuse first. While the swap is agreed or disputed, it can't change at all. A correction that isn't allowed gets 409 `reserved`, and changes nothing.

A listing takes an item that isn't in its `passes`, and that's either in its `picks`, or of a category in its `wants` and worth at least its `min_value`. It needs a want or a pick, and may have 50 picks and 100 passes. Each of those is the id of another member's listing, or the request gets 400 `unknown_listing`. Only a listing's owner is shown its minimum, picks and passes.

### A proposal's life

| A proposal is | When | Its items are |
|-|-|-|
| `pending` | It's waiting for answers | Reserved |
| `refused` | Anyone refused, or withdrew their item | Open |
| `expired` | The deadline for answers passed | Open, or paused if their owner didn't answer |
| `agreed` | Everyone accepted, or a moderator said to proceed | Reserved |
| `disputed` | Someone reported a failure, or the handovers are overdue | Reserved |
| `completed` | Every item was handed over | Swapped |
| `canceled` | A moderator called it off | Swapped if they were handed over, and otherwise paused |

A completed swap can't be reported, so confirm an item only after checking it. After a cancellation, only moderators see contact details, and the decision is final.

NOTES.md has the finer rules.

## How long a ring can wait

In an ordinary market, a ring is proposed in the next round. These two markets were measured on the built server, and each was searched in full in one round. Both have 100,000 listings, with three wants and three cities each, and values from 5,000 to 500,000.

| Minimums | Rings | The round |
|-|-|-|
| 70% to 130% of the item's value | About 30,500 | 2 to 6 minutes, by how busy the machine is: about 10 seconds to find the rings, and the rest to save them |
| One naira more than the item's value, but for one ring | 1 | About a second |

Members can make listings very costly to search, so a round's work is limited. If a round can't finish its search, it still proposes each ring that it knows no better one could displace. It then saves its place, and logs `the search will go on next round`. Each later round goes on with that saved search, on any server and across restarts, and always gets further.

A saved search keeps to the listings that it began with, and drops any that it finds closed, paused or reserved. New terms also cost a listing its place there, so a younger one may get its ring. A corrected item keeps its place, but a ring that only a raise makes possible may wait for the next search.

So a ring waits at most until the saved search that's under way has ended, and then for one more search. **Some markets will always be slow to search, and there's no limit on how many rounds that takes.** The rings that suffer most are those in the same group as the costly listings, which means that wants and picks lead from each to the other. A few members who set out to mislead the search can make those wait for so long that it's no use to anyone. Each of these markets has about 100,000 listings:

| Market | Its rings come in round | A round takes |
|-|-|-|
| 1,000 dealers who ask for as much as they offer, and a separate ring | 1 | 1 second |
| The same, where three more listings join the dealers in one group | 1, but the search goes on for 6 | 1 to 3 minutes |
| 99,000 refused swaps, and a new one | 1 for the new swap, and 11 for 500 rings of four | 10 to 20 seconds |
| The hardest market: listings of 40 cities each, all made to mislead, around one ring of eight | 4, and a new ring in another group comes in the next | 20 to 60 seconds |
| The same, with 36 listings that want everything at a minimum that no item meets | 4 | The same |
| The hardest market, where one listing has a pass | 9 | The same |
| The hardest market with minimums, and two more members whose 200 listings mislead it further | Not known. After 9, it was still on the oldest listing | The same |

The hardest rounds that were tried took 1 to 3 minutes, or 7 on an overloaded machine. A search that takes 5 minutes of CPU starts again with a tenth of the work allowed, so that the round still ends. A round that takes 10 minutes of CPU in all fails, and is tried again. Every round also reads all the open listings and the rings that they've been offered, and nothing limits how many those are. Markets much larger than these haven't been tried.

## What's proved, and what's tested

`stet prove` checks the proofs, which cover every input. `stet test --scripts` runs the tests, which cover just the cases that they try.

### Proved

These are proved of the rules that the server applies to a ring or a proposal.
- In a ring, everyone gives exactly one item and receives exactly one that their listing takes, in a city that both sides accept. So nobody gets an item that they passed on. Unless they picked it, they don't get one that's below their minimum or of a kind that they don't want.
- Any ring of two or more different members that meets those rules passes the server's check of them.
- A proposal is always one ring, and who gives what to whom, and where, never changes. Once it has ended, nor do its status, its answers or which items moved.
- A stored proposal is only acted on if it's a ring whose status fits its answers, handovers and deadline.
- A pending proposal is agreed exactly when its last member accepts before the deadline, and nobody's answer changes anyone else's.
- Anyone in a pending proposal can refuse it, and that makes every item open.
- While a proposal is pending, its items' values can be raised but not lowered. While it's agreed or disputed, they can't be changed. That rule can't change the proposal, and isn't told anyone's minimum, picks or passes.
- A member can only confirm the item that they receive, and a swap is only completed when every item is marked as handed over.
- A moderator can decide any dispute that they aren't in, if they give its current version and name only its items, but can't cancel it while saying that every item has moved. No other decision takes effect. Letting an unfinished swap go on gives it a new deadline.
- While a swap is agreed or disputed, its version rises with every change to it and every report, and never falls. A repeated confirmation leaves it alone.
- When a proposal ends, an item that's marked as handed over is swapped. Any other is open, or paused if the swap was canceled or it expired without its owner's answer.
- Members and moderators are shown each item in a proposal with its own title, description, category, value and meeting city.
- A proposal shows a member an item's contact details exactly when they're to meet its owner, and the swap is agreed or disputed. Nothing that it shows them depends on any other contact details.

The proofs take it that these rules are given the right facts. Getting those is only tested: who is calling and whether they're a moderator, the time, each item's details, and which proposal a corrected item is in. So are saving the outcome, the 48 hours and the 14 days, and which error a refusal gets. Nothing is proved of the SQL, the search, or other routes' replies.

### Checked by the database

The database checks these on each write, whoever sends it. They aren't proved, but src/database.tests has writes that each one refuses.
- An item is in at most one live proposal, and is reserved exactly while it's in one. No ring is proposed twice, and no proposal is deleted.
- A proposal's handovers go around its ring, with everyone giving once and receiving once, and they never change.
- As a ring is saved, each giver owns their item, its receiver's listing takes it, and both accept the city. A listing's terms then can't change until the proposal ends. Rings that were saved before this check was added weren't checked again.
- An item's value can't fall while it's in a live proposal, or change while that's agreed or disputed.
- A proposal is only agreed with everyone's acceptance, and before its deadline, which can't be put off. One that anyone has refused isn't live.
- Items only move in a swap that was agreed, and an item is swapped exactly when a proposal has ended with it handed over.
- An ended proposal stays ended, and a swapped or withdrawn listing stays closed. A listing's owner, title, description, category, contact details and age never change. Its value is never removed, or changed once it has closed.

The database doesn't know who asked for a write, or whether a freed item should be open or paused.

### Only tested

- The search finds a ring whenever there is one, shortest and oldest first. It's compared with a slow model on 7,500 small random markets, half of them with minimums, picks and passes, and on three large ones. In 1,500 of them it's allowed very little work. There it still only picks the model's rings, and in the 300 that go on for more rounds, it gets them all. Each ring that it finds goes through the proved plan before it's saved.
- No listing's search does more work than it's allowed, whatever has been refused. A search that runs out of time starts again, picks the easy rings and saves its place. A search that an earlier build saved goes on from its place, unless that build saved no values with it.
- Listings that take nothing from the rest of the market change no round's rings, in 100 random markets. When 44 members each list two items that are made to be hard to search, the rings among 100,000 other listings don't change. Nor is a ring held up by listings that would close many others, but for one pass or one minimum. Other hard listings can delay a ring, as the table above shows.
- slow/hard_markets.py, which the gate doesn't run, gives the built server the two ordinary markets above, and those with the 44 members, the dealers and the refused swaps. It also runs the hardest one, with and without the 36 listings, and restarts the server and corrects values during its saved search. The other figures for hard markets are from the search alone.
- A pass adds the right item to the right listing, and a ring is checked against the terms as they are when it's saved.
- Only its owner can correct a value, browsing and matching then go by the new one, and the item keeps its age. In a saved search, a raised item keeps its place for every ring that it fitted before.
- Valid requests are accepted and saved. The server is compared with a model of one ring's life, on generated actions.
- The version that a moderator is shown goes with the items and notes that they're shown. After drawn events, a decision on any reading that's out of date has to change nothing.
- No route's reply depends on contact details that the caller may not see, on another member's minimum, picks or passes, apart from the rings that those lead to, or on another member's report, apart from the status `disputed` that the first report brings. Each of three scenes is played with and without its secret, and a moderator who is in the rings tries every route. Drawn corrections also have to get the same replies, whatever their receiver's terms. How long a reply takes isn't compared.
- Other tests cover who may see and change what, the limits on listings, reports and settings, deadlines as time passes, crashes during a round, and members who act at once.
- test/two_servers.py runs two built servers on one database, with 100,000 open listings. A round there takes about 2 seconds, and 3 or 4 ms more for each ring that it saves, of which the database's checks are about half. A server takes about 100 MB, or 550 MB if each listing has 50 picks and 100 passes.

If you want to change the program, AGENTS.md says where things are.
