# Reviews

## 2027-01-07, of ef43d2b
A second review of the same code, where the one below didn't look. Two bugs, both about what has to wait for a long sync. I found no lost data, and no wrong answer outside the cases that are listed for the owner. The bug of the review below is still open.

Both start from **this sync**, on `stet run`'s Postgres 15 and empty data. Add the group `staff` and 20 products, `t0` to `t19`. Buy 140,010 seats of each, and grant each to `staff`. Then have a key reconcile and sync the directory below. That's 2.8 million seats, which is within README.md's limits, and takes about 70 s.

    people = [f"p{i}@example.org" for i in range(140_000)]
    directory = {"people": people, "groups": {"staff": people}}

### Bug 1: a long sync holds off a change by hand until it ends
**Input.** 20 s into the sync, an administrator on a second copy sends `POST /products/t0/purchases` with `{"seats": 1}`, and nothing else.

**The right answer** is a 204 while the sync is still running. NOTES.md says "A long sync doesn't hold off changes by hand, while Postgres has room for their locks", and the tickets in e00c614 and 6bff858 both ask for that. This was the only change, so there was room.

**What it did.** The purchase waited 55 s, and got its 204 only as the sync ended. README.md says that a sync may take nine minutes. With 14 such purchases waiting, `POST /login` and `GET /people/:person` on that copy also hung, for 39 s, though `/healthz` answered 200 at once.

It also happens with one copy, 60,000 people and 8 products, where buying `t0` waited 8 s. There, buying `t7` at the same point took 0.02 s. A second change by hand can end the wait early, so send just the one.

### Bug 2: a key can't be revoked during its own long sync
**Input.** 5 s into the sync, an administrator sends `DELETE /keys/:id` for that key.

**The right answer** is a 204, even if it has to wait, as removing an administrator does. It's how to stop a stolen key, and neither README.md nor NOTES.md says that it can fail.

**What it did.** It hung for 30 s and got 503 "it can't be done now". The key was still listed as active, and its next `/reconcile` got 200. A second try got 204, since by then the sync had less than 30 s to go. Likewise, when an administrator ran the sync, their `POST /password` hung for 60 s and got 503.

### For the owner to decide
I saw each of these. The written rules allow them, or don't cover them.
1. **Changes that have nothing to do with a sync can make it fail.** A sync of 700,000 seats takes about 30 s. Every 10 s, I granted a product that it doesn't touch to someone who was added by hand. It got 503 after 100 s, and saved nothing. NOTES.md only says that it starts again for "a product that it has yet to save".
2. **An older copy that's left running through the upgrade does more than leave a gap.** README.md says that its changes would be missing from the history. After one gave ann a seat, `GET /people/ann` panicked with 500. I then revoked and granted it on the new version, and the product had 1 assigned, but its `holders` were still empty.
3. **After a restore from a backup, the history gives out ids again.** A reader who had seen entry 480018 before the restore never got the new entry 480018. README.md says nothing about backups.

### What else I tried
- An upgrade from 3230f4d, which has no history, after 2,000 random requests. The lists, a session, a key, a plan and an `idempotency-key` all carried over, and the old build then wouldn't start. Then 2,000 more on this build and 5a4dc7d at once, and 1,500 on this one with renames. After each part, the seats matched the grants, and the history and its lookups matched a replay of my own.
- All of that had an ICU collation that ignores punctuation on the program's text columns, names full of punctuation, and pages of two to seven items. The database's own collation was still C.
- SIGTERM, a client that hangs up, a cut database connection and a frozen copy, each during a sync. It was saved whole or not at all, and a retry got the right answer.
- Revoking a key while it sends short syncs from up to eight connections, and removing an administrator who sends them from four. Neither was held up.
- A removed administrator's name in other capitals or with spaces, and exports that are chunked, gzipped, in UTF-16 or too large, or have a byte order mark.
- Timing the lookups and the large changes by hand after a pilot of 10 people grew to 140,000, with old and new statistics.
- The three slow/ scripts, which pass.

I tried `pgbouncer=true`, but not a real pooler or a failover.

## 2027-01-07, of 5c766f4
One bug, which is about speed. I found no wrong answer and no lost data.

### Bug: a sync that takes many people out of a large group can take minutes, where seconds would do
**Input.** Start one copy on empty data, with `stet run`'s Postgres 15 and no products. Each sync is an administrator's, straight after its dry reconcile.

    def directory(size):
        people = [f"p{i}@example.org" for i in range(size)]
        teams = {f"team{i // 7}": people[i:i + 7] for i in range(0, size, 7)}
        return {"people": people, "groups": {"all-staff": people} | teams}

1. Sync `directory(140_000)`, and wait until autovacuum has analyzed `membership`.
2. Sync `directory(139_900)`, as on an ordinary night.
3. Sync `directory(70_000)`.

**The right answer** is a 200 in a few seconds. Step 3 takes 3.8 s if step 2 is left out. The directory is within README.md's limits, and the plan moves no seat.

**What it did.** Step 3 took 97 s, nearly all of it in one `delete from membership`, and saved the right result. In a second run, I bought seats in a loop during it. The 968th purchase got 503, and so did the sync, after 109 s. README.md gives that limit on changes, but a slow sync is far likelier to reach it.

**Two other ways to see it:**
- Sync 100,000 people, who are each in `all-staff`, `wifi` and a group of their own (`u0`, `u1` and so on). After the analyze, sync the first 50,000. That took 61 s and 65 s. With `wifi` named `all-wifi`, it took 5 s and 6 s.
- Sync a pilot of 10 people in `staff`, which has a product, and in 5 departments. Analyze, and sync 60 times, with one person replaced each time. Then sync 140,000 people in `staff` and 500 departments, and at once sync again with half of them replaced. That took 150 s. Without the pilot, and after an analyze, it took 12 s.

It depends on the directory's shape. The first of those two was quick with 140,000 people, and so was a step 3 that changed everyone's domain.

### For the owner to decide
I saw each of these. They follow the written rules, but could hurt.
1. **A key can remove everyone in two syncs.** NOTES.md says "a tenth at a time", but a key can raise the count that the tenth is of. With 100 synced people, one sync added 1,000 made-up names and adopted `boss`, who was added by hand. The next removed all 101 real people, and their direct grants for good. Neither needed an administrator.
2. **A key can free every seat that a group gives.** An export that listed all 100 people, with `"staff": []`, freed all 100 seats and needed no administrator. The next good export restores them, but whoever closes accounts by following the history will have closed them.
3. **One bad export loses direct grants for good.** A key's export of 90 of the 100 people revoked the other ten's. After a rename, an export that still had the old name revoked that person's. README.md warns of both.
4. **A removed administrator's key still works, and it's hard to tell which it is.** README.md says to replace their keys. But `GET /keys` gives each `creator` as an id, and `GET /admins` gives only names.
5. **An audit can count one person twice.** For a product with one seat, whose holder was renamed, usage gave `peak` 1 and `people` 2. This is the open question in NOTES.md.
6. **The history can answer a slightly wrong question without warning.** `/history?person=a+b@x.org` is empty though that person has entries, since `+` has to be `%2B` there, which README.md says only of times. A misspelled `?persn=ann` lists everyone's entries.
7. **An applied plan can be applied again.** After a sync put someone in a group and an administrator took them out, a repeat of the key's request put them back.

### What else I tried
- 1,500 random changes and syncs, comparing the people, groups, memberships, grants and seats before and after each rename. Then about 13,000 more from eight callers on two copies, with a reader following the history. After each part, the seats matched the grants, and the history, its filters, holders and usage matched a replay of my own.
- Odd names (`null`, `o'neil`, `a..`, 254 letters), labels, cursors and quantities. Repeated, null and cut-short JSON. Times a nanosecond before a change, in the years 0 and 9999, and on a leap second.
- Strangers, keys on the administrator's routes, a revoked key, a removed administrator, an `idempotency-key` that was reused or sent to another copy, and `kill -9` during a sync, followed by a restart and the same plan.
- 140,000 people, one person in 100,000 groups, and 3,000 products with 20,000 groups.

I didn't try an upgrade from an older build, a pooler, another collation or the slow/ scripts.
