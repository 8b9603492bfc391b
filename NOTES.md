# Notes

## Rules that must always hold
1. A product never has more seats assigned than were purchased. A change that would pass that limit is refused whole, for every product that it touches.
2. A person holds a seat of a product exactly while a group or a direct grant covers them, and just one however many do. So leaving a group frees their seat only if nothing else covers them.
3. A dry reconcile changes nothing.
4. Applying a sync makes exactly the changes that its dry reconcile listed, or none. Its entries in the history are exactly the seats and revoked grants that were listed.
5. Only an administrator changes seats, grants and groups by hand. A sync key can only reconcile and sync.
6. No sync by a key does any of these:
   - revokes a group's grant
   - removes two or more people who are more than a tenth of those whose source was `sync` before it
   - frees ten or more seats of a product that are over half of those assigned
7. A removed administrator's password and sessions give no access. A key can be revoked during any sync, and saves nothing once that's answered.
8. At least one administrator always remains, even when two remove each other at once.
9. Replaying the history gives exactly today's purchased totals, grants and seats. At no entry are more seats assigned than purchased.
10. Once shown, an entry never changes or goes, and no new one appears before it, whoever or whatever is removed.
11. A rename happens whole, or not at all. Afterward, everyone has the groups, grants and seats that they had before, under the new name where it changed.
12. A change that waited for a sync keeps every rule, and is saved once or not at all.

## Other rules

### Names and changes by hand
- One copy of the data serves one organization, and its staff don't sign in.
- A name of a person, a group or a product is up to 254 of `a-z`, `0-9` and `._-+@'`, and starts with a letter or a digit. Capitals are refused, so that one person can't have two spellings.
- Groups hold people, and not other groups. Products can't be renamed or deleted.
- One purchase or retirement is of 1 to 1,000,000 seats. An `idempotency-key` that's sent again with a different request gets 409 `key_reused`.
- Granting, revoking, joining or leaving a second time succeeds and changes nothing.
- Removing a person or a group revokes its grants. One that's added later under the same name starts with none.
- A rename is checked for the new name's form (400), then for the old name (404), and then that the new one is free (409 `name_taken`). So renaming an unknown name to itself gets 404.

### Syncs
- A change is judged by where it ends, so a sync can give a leaver's seat to a newcomer.
- A sync replaces the members of each group that it lists, including any who were added by hand. Each member has to be among its `people`, or it gets 400. Repeats in a list are ignored.
- A plan doesn't expire. It can be applied whenever the directory would make the same changes, as after buying the seats that it was short of, or again once its changes have been undone.
- A sync is judged when its turn comes, for `stale_plan`, then `not_enough_seats`, and then `needs_administrator`. Shortages are in the order of their products' names, and a refusal gives the first.
- A change by hand that's sent just as a sync is set back may go before the sync.
- While an administrator's logout, new password or removal waits for their sync, their other changes wait too.

### Administrators
- ADMIN_NAME and ADMIN_PASSWORD only add an administrator the first time that the name is used. Administrators are listed in the order that they were added.
- An administrator who asks to remove themselves gets 409 `own_account`.

### The history
- One change's entries are together and share an `at`. They go by product, then by event (`bought`, `retired`, `revoked`, `granted`, `freed`, `taken`), then groups before people, then by name.
- In the history and its lookups, names are in the order of their bytes, whatever the database's collation.
- Entries' ids are whole numbers that rise, and may have gaps.
- A change's `at` is the database's time as it's saved, so a long sync comes after the changes by hand that were saved while it ran. If that clock goes back, each `at` is a microsecond after the last until it catches up.
- What existed when the history began has `"by": {"opening": true}` and an empty `why`.
- A rename adds `revoked` for the old name and `granted` for the new one, for each grant. Renaming someone who has no seat, or a group that has no grant, adds no entry.
- The history and its lookups go by name. So someone who is added under a leaver's name shares their entries, and the two count as one in usage. A renamed person's seats are held `since` the rename, and usage over a span that includes it counts both names.
- An empty `product` or `person` is an unknown name, so it matches no entry.
- A lookup includes a change that was made exactly at its time, and a future time sees what's held now.
- A time is checked for its form (400), then the product (404), and then that the history had begun (409 `before_history`). Usage gets that 409 if its `from` is too early.
