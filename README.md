# Classified Swap Rings

A classifieds service that finds rings of people who can each give one item and receive one that they want. It's an HTTP API that keeps its data in Postgres 14 or later, and any number of copies can share a database.

Members list an item, the kinds of item that they'd take for it, and the cities where they can meet. Once a minute the service follows those wants until they close into rings, shortest first and then oldest first. Everyone in a ring has 48 hours to accept. They then get the contact details of the people they're to meet, and 14 days to hand over. Moderators settle the handovers that fail.

## Running it

`stet build` writes tmp/main. This starts it on a development database, at http://127.0.0.1:8080:

    ADMIN_NAME=owner ADMIN_PASSWORD='choose a long password' MATCH_EVERY_SECONDS=2 kit/bin/with-database tmp/main

| Setting | Default | |
|-|-|-|
| DATABASE_URL | | The Postgres to use. With it set, run the program directly |
| HOST, PORT, HOSTS | 127.0.0.1, 8080 | Where it listens, and the names that it answers to |
| ADMIN_NAME, ADMIN_PASSWORD | | Adds the admin, who appoints moderators and is one too |
| MATCH_EVERY_SECONDS | 60 | The pause between rounds of matching, up to a day |
| MAX_RING_SIZE | 8 | The most people in a ring, from 2 to 12 |

In another shell, three people join and list an item each, and one accepts their ring:

    api=http://127.0.0.1:8080
    offer() {
      token=$(curl -s $api/join --json "{\"name\": \"$1\", \"password\": \"$1 has a password\"}" |
        sed 's/.*"token":"\([^"]*\)".*/\1/')
      curl -s $api/listings -H "Authorization: Bearer $token" --json "{\"title\": \"A used $2\",
        \"category\": \"$2\", \"wants\": [\"$3\"], \"cities\": [\"lagos\"], \"contact\": \"$1, 0803 000 0000\"}"
    }
    offer ada phone bicycle; offer bayo bicycle generator; offer chidi generator phone
    sleep 4
    curl -s $api/proposals/1 -H "Authorization: Bearer $token"
    curl -s $api/proposals/1/accept -X POST -H "Authorization: Bearer $token"

## The API

Bodies are JSON. A list comes in pages of up to 100 `items`: pass `limit`, and the last page's `next` as `after`. A change to a listing, a proposal or a dispute that's repeated with the same `Idempotency-Key` header is only made once.

| Who | Route | |
|-|-|-|
| Anyone | `POST /join`, `POST /login` | Takes `name` and `password`, and returns the member's `id` and a bearer `token` |
| | `GET /catalog` | The categories and the cities |
| | `GET /listings`, `GET /listings/:id` | Open listings, newest first. Filter by `category`, `wants` or `city` |
| Members | `POST /logout` | |
| | `POST /listings` | Takes `title`, `category`, `wants`, `cities`, `contact`, and optionally `description` |
| | `GET /my/listings` | Each is `open`, `paused`, `reserved`, `swapped` or `withdrawn` |
| | `PUT /listings/:id/terms` | Replaces its `wants` and `cities` |
| | `POST /listings/:id/pause`, `…/resume` | Takes it out of matching, or puts it back |
| | `DELETE /listings/:id` | Withdraws it |
| | `GET /proposals` | Your proposals, newest first. Filter by `status` |
| | `GET /proposals/:id` | Has `you_give`, `you_receive`, the whole `ring` and the `deadline` |
| | `POST /proposals/:id/accept`, `…/refuse` | |
| | `POST /proposals/:id/received` | Confirms that you have your item |
| | `POST /proposals/:id/report` | Reports a failed handover, with a `message` |
| | `GET /proposals/:id/notes` | Your reports, and the moderators' decisions |
| Moderators | `GET /disputes`, `GET /disputes/:id` | Those that are waiting, and one's items, contacts and notes |
| | `POST /disputes/:id/decision` | Takes an `outcome` (`proceed` or `cancel`), a `message`, and `handed_over`, the ids of all the listings whose items are with their receivers |
| The admin | `PUT /moderators/:id`, `DELETE /moderators/:id` | Appoints or dismisses a member |

| A proposal is | When | Its items are |
|-|-|-|
| `pending` | It's waiting for answers | Reserved |
| `refused` | Anyone refused | Open |
| `expired` | The deadline for answers passed | Open, or paused if their owner didn't answer |
| `agreed` | Everyone accepted, or a moderator said to proceed | Reserved |
| `disputed` | Someone reported a failure, or the handovers are overdue | Reserved |
| `completed` | Every item was handed over | Swapped |
| `canceled` | A moderator called it off | Swapped if they were handed over, and otherwise paused |

NOTES.md has the finer rules, and the open questions about the spec.

## What's proved, and what's tested

**Proved,** of the rules that the server applies to a ring or a proposal:
- In a ring's plan, everyone gives exactly one item and receives exactly one, of a kind that they asked for, in a city that both sides accept. Every set of listings that fits those rules in its order gets a plan.
- A proposal is agreed exactly when its last member accepts before the deadline, and nobody's answer changes anyone else's.
- Anyone in a pending proposal can refuse it, and that makes every item open.
- A member can only confirm the item that they receive, and a swap is only completed when every item is marked as handed over. A moderator can't decide about their own ring.
- When a proposal ends, an item that's marked as handed over is closed, and any other is open or paused.
- A member's view of an item has its owner's contact details only if the two are to meet, and the swap is agreed or disputed.

Loading and saving those values, and passing the rules the right caller and time, are only tested.

**Checked by the database on every write:** an item is in at most one live proposal, and is reserved exactly while it's in one. No ring is proposed twice. Nobody gives or receives twice in a ring, and whoever receives also gives.

**Only tested:**
- The search finds a ring whenever there is one, shortest and oldest first. It's compared with a slow model on 1,500 random markets, and each ring that it finds goes through the proved plan before it's saved.
- Who may see and change what, deadlines as time passes, crashes during a round, and members acting at once.
- Two built servers on one database with 100,000 open listings. A round there takes about 5 seconds, and a server about 65 MB.
