# Notes

## Open questions
- **Should a key's limit span several syncs?** Here each sync is judged alone, as the rule says. That stops a bad export, but not someone who has stolen a key. They can remove everyone, with their direct grants, a tenth at a time, or first add enough made-up people to make the real ones a tenth. The alternative is to limit how many people keys may remove in a day.

## Rules that must always hold
1. A product never has more seats assigned than were purchased.
2. A change that would pass that limit is refused whole, for every product that it touches.
3. Nobody holds two seats of one product, however many groups and grants reach them.
4. A person holds a seat exactly while a group or a direct grant covers them. So leaving a group frees their seat only if nothing else covers them.
5. A dry reconcile changes nothing.
6. Applying a sync makes exactly the changes that its dry reconcile listed, or none.
7. Only the administrator changes seats, grants and groups by hand. A sync key can only reconcile and sync.
8. No sync by a key revokes a group's grant.
9. No sync by a key removes two or more people who are more than a tenth of those whose source was `sync` before it.
10. A removed administrator's password and sessions give no access.
11. At least one administrator always remains, even when two remove each other at once.

## Other rules
- One copy of the data serves one organization, and its staff don't sign in.
- A name of a person, a group or a product is up to 254 of `a-z`, `0-9` and `._-+@'`, and starts with a letter or a digit. Capitals are refused, so that one person can't have two spellings. A name is also the id, so renaming someone in the directory removes them and adds a new person.
- Groups hold people, and not other groups.
- One purchase or retirement is of 1 to 1,000,000 seats. Only free seats can be retired. Products aren't deleted.
- A change is judged by where it ends, so a sync can give a leaver's seat to a newcomer.
- Removing a person or a group revokes its grants. One that's added later under the same name starts with none.
- Granting, revoking, joining or leaving a second time succeeds and changes nothing.
- A sync owns each person and group that it has listed, including those that were added by hand. Once it stops listing one, that one is removed, with its grants. Those that were never listed are left alone.
- A sync replaces the members of each group that it lists, including any who were added by hand. Each member has to be among its `people`, or it gets 400. Repeats in a list are ignored.
- A plan doesn't expire. It can be applied whenever the directory would make the same changes, as after buying the seats that it was short of.
- Whether a plan needs an administrator is judged when it's applied, after `stale_plan` and `not_enough_seats`. It's no part of the plan's id.
- A long sync doesn't hold off changes by hand. It starts again whenever one changes a product that it has yet to save, and after about ten tries gets 503 and saves nothing.
- Making a sync key takes the administrator's password. The key works until it's revoked, even after a new password or the removal of its maker.
- Nobody can sign up. If the administrator's password is lost, start the server with a new ADMIN_NAME and ADMIN_PASSWORD. That adds another administrator, who can then remove the first.
- Any administrator may remove any other, with their own password. A removed administrator's name can't be used again.
