# Notes

## Rules that must always hold
1. A product never has more seats assigned than were purchased. A change that would pass that limit is refused whole, for every product that it touches.
2. A person holds a seat of a product exactly while a group or a direct grant covers them, and just one however many do. So leaving a group frees their seat only if nothing else covers them.
3. A dry reconcile changes nothing.
4. Applying a sync makes exactly the changes that its dry reconcile listed, or none. Its entries in the history are exactly the seats and revoked grants that were listed.
5. Only an administrator changes seats, grants and groups by hand. A sync key can only reconcile and sync.
6. No sync by a key does any of these:
   - revokes a group's grant
   - removes two or more people who are more than a tenth of those whose source was `sync` before it
   - frees ten or more seats of a product that are over half of those assigned
7. A removed administrator's password and sessions give no access. A key can be revoked during any sync, and saves nothing once that's answered.
8. At least one administrator always remains, even when two remove each other at once.
9. Replaying the history gives exactly today's purchased totals, grants and seats. At no entry are more seats assigned than purchased.
10. Once shown, an entry never changes or goes, and no new one appears before it, whoever or whatever is removed.
11. A rename happens whole, or not at all. Afterward, everyone has the groups, grants and seats that they had before, under the new name where it changed.
12. A change that waited for a sync keeps every rule, and is saved once or not at all.

## Other rules
- One copy of the data serves one organization, and its staff don't sign in.
- A name of a person, a group or a product is up to 254 of `a-z`, `0-9` and `._-+@'`, and starts with a letter or a digit. Capitals are refused, so that one person can't have two spellings. A name is also the id, so renaming someone in the directory alone removes them and adds a new person.
- A rename is checked for the new name's form (400), then for the old name (404), and then that the new one is free (409). So renaming an unknown name to itself gets 404.
- Groups hold people, and not other groups.
- One purchase or retirement is of 1 to 1,000,000 seats. Only free seats can be retired. Products aren't deleted.
- A change is judged by where it ends, so a sync can give a leaver's seat to a newcomer.
- Removing a person or a group revokes its grants. One that's added later under the same name starts with none.
- Granting, revoking, joining or leaving a second time succeeds and changes nothing.
- A sync owns each person and group that it has listed, including those that were added by hand. Once it stops listing one, that one is removed, with its grants. Those that were never listed are left alone.
- A sync replaces the members of each group that it lists, including any who were added by hand. Each member has to be among its `people`, or it gets 400. Repeats in a list are ignored.
- A plan doesn't expire. It can be applied whenever the directory would make the same changes, as after buying the seats that it was short of.
- Whether a plan needs an administrator is judged when it's applied, after `stale_plan` and `not_enough_seats`. It's no part of the plan's id.
- Each sync is judged alone, so a key's limits stop a bad export and not a thief. A stolen key can remove everyone in two syncs, or free a product's seats half at a time. The history shows what it revoked.
- A change by hand may wait for a sync if it touches what the sync changes, or if earlier changes have already set that sync back. It then gets the answer that it would get after the sync. One that's sent just as the sync is set back may go before it instead.
- While an administrator's logout, new password or removal waits for their sync, their other changes wait too. Each copy runs eight of one administrator's changes at a time.
- Syncs run one at a time, across all copies, and each is judged when its turn comes.
- Making a sync key takes the administrator's password. The key works until it's revoked, even after a new password or the removal of its maker.
- Nobody can sign up. If the administrator's password is lost, start the server with a new ADMIN_NAME and ADMIN_PASSWORD. That adds another administrator, who can then remove the first.
- Any administrator may remove any other, with their own password. A removed administrator's name can't be used again.
- The history goes by name, so someone who is added under a leaver's name shares their entries, and the two count as one in usage.
- The history's lookups go by name through a rename too. So a renamed person's seats are held `since` the rename, and usage over a span that includes it counts both names in `people`.
- A rename leaves earlier entries under the old name. It adds `revoked` and `granted` for each grant, and for a person, `freed` and `taken` for each seat, with the reason `renamed`. Renaming someone who has no seat, or a group that has no grant, adds none.
- A change's `at` is the database's time as it's saved, so a long sync comes after the changes by hand that were saved while it ran. If that clock goes back, each `at` is a microsecond after the last until it catches up.
- Entries' ids are whole numbers that rise, and may have gaps.
- An empty `product` or `person` is an unknown name, so it matches no entry.
- In the history and its lookups, names are in the order of their bytes, whatever the database's collation.
- A time is checked for its form (400), then the product (404), and then that the history had begun (409). Usage gets that 409 if its `from` is too early.
