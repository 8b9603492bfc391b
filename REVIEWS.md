# Reviews

## 2027-01-07, of 5c766f4
One bug, which is about speed. I found no wrong answer and no lost data.

### Bug: a sync that takes many people out of a large group can take minutes, where seconds would do
**Input.** Start one copy on empty data, with `stet run`'s Postgres 15 and no products. Each sync is an administrator's, straight after its dry reconcile.

    def directory(size):
        people = [f"p{i}@example.org" for i in range(size)]
        teams = {f"team{i // 7}": people[i:i + 7] for i in range(0, size, 7)}
        return {"people": people, "groups": {"all-staff": people} | teams}

1. Sync `directory(140_000)`, and wait until autovacuum has analyzed `membership`.
2. Sync `directory(139_900)`, as on an ordinary night.
3. Sync `directory(70_000)`.

**The right answer** is a 200 in a few seconds. Step 3 takes 3.8 s if step 2 is left out. The directory is within README.md's limits, and the plan moves no seat.

**What it did.** Step 3 took 97 s, nearly all of it in one `delete from membership`, and saved the right result. In a second run, I bought seats in a loop during it. The 968th purchase got 503, and so did the sync, after 109 s. README.md gives that limit on changes, but a slow sync is far likelier to reach it.

**Two other ways to see it:**
- Sync 100,000 people, who are each in `all-staff`, `wifi` and a group of their own (`u0`, `u1` and so on). After the analyze, sync the first 50,000. That took 61 s and 65 s. With `wifi` named `all-wifi`, it took 5 s and 6 s.
- Sync a pilot of 10 people in `staff`, which has a product, and in 5 departments. Analyze, and sync 60 times, with one person replaced each time. Then sync 140,000 people in `staff` and 500 departments, and at once sync again with half of them replaced. That took 150 s. Without the pilot, and after an analyze, it took 12 s.

It depends on the directory's shape. The first of those two was quick with 140,000 people, and so was a step 3 that changed everyone's domain.

### For the owner to decide
I saw each of these. They follow the written rules, but could hurt.
1. **A key can remove everyone in two syncs.** NOTES.md says "a tenth at a time", but a key can raise the count that the tenth is of. With 100 synced people, one sync added 1,000 made-up names and adopted `boss`, who was added by hand. The next removed all 101 real people, and their direct grants for good. Neither needed an administrator.
2. **A key can free every seat that a group gives.** An export that listed all 100 people, with `"staff": []`, freed all 100 seats and needed no administrator. The next good export restores them, but whoever closes accounts by following the history will have closed them.
3. **One bad export loses direct grants for good.** A key's export of 90 of the 100 people revoked the other ten's. After a rename, an export that still had the old name revoked that person's. README.md warns of both.
4. **A removed administrator's key still works, and it's hard to tell which it is.** README.md says to replace their keys. But `GET /keys` gives each `creator` as an id, and `GET /admins` gives only names.
5. **An audit can count one person twice.** For a product with one seat, whose holder was renamed, usage gave `peak` 1 and `people` 2. This is the open question in NOTES.md.
6. **The history can answer a slightly wrong question without warning.** `/history?person=a+b@x.org` is empty though that person has entries, since `+` has to be `%2B` there, which README.md says only of times. A misspelled `?persn=ann` lists everyone's entries.
7. **An applied plan can be applied again.** After a sync put someone in a group and an administrator took them out, a repeat of the key's request put them back.

### What else I tried
- 1,500 random changes and syncs, comparing the people, groups, memberships, grants and seats before and after each rename. Then about 13,000 more from eight callers on two copies, with a reader following the history. After each part, the seats matched the grants, and the history, its filters, holders and usage matched a replay of my own.
- Odd names (`null`, `o'neil`, `a..`, 254 letters), labels, cursors and quantities. Repeated, null and cut-short JSON. Times a nanosecond before a change, in the years 0 and 9999, and on a leap second.
- Strangers, keys on the administrator's routes, a revoked key, a removed administrator, an `idempotency-key` that was reused or sent to another copy, and `kill -9` during a sync, followed by a restart and the same plan.
- 140,000 people, one person in 100,000 groups, and 3,000 products with 20,000 groups.

I didn't try an upgrade from an older build, a pooler, another collation or the slow/ scripts.
