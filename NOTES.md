# Notes

## Open questions
- **What does a directory sync own?** The spec doesn't say. Here a sync sends the whole directory, and owns each person and group that it has listed. Once it stops listing one, that one is removed, with its grants. People and groups that were added by hand, and never listed, are left alone. But listing one adopts it, so a sync key can remove anyone and any group, with their grants, in two syncs. The alternative is to refuse a sync that lists a name that was added by hand.
- **May the nightly script apply a sync by itself?** Here it may, after a dry reconcile of its own. So an export that was cut short removes whoever it left out, and a later sync brings back their memberships but not the removed people's and groups' grants. An empty export frees every synced person's seat, and the grants have to be made again by hand. The alternative is to have the administrator apply any sync that revokes a grant.
- **Is there one organization?** Here there is: a school or firm runs its own copy, and its staff don't sign in.
- **How is an administrator removed?** Here none can be. One who has left, or whose password was stolen and changed, keeps full access even after another is added. The alternative is a route, or a setting, that removes the others.
- **Should a long sync hold off changes by hand?** Here it doesn't. It starts again whenever one changes a product that it has yet to save, and after about ten tries gets 503 and saves nothing. The alternative is to make the administrator wait for it, which can take minutes.

## Rules that must always hold
1. A product never has more seats assigned than were purchased.
2. A change that would pass that limit is refused whole, for every product that it touches.
3. Nobody holds two seats of one product, however many groups and grants reach them.
4. A person holds a seat exactly while a group or a direct grant covers them. So leaving a group frees their seat only if nothing else covers them.
5. A dry reconcile changes nothing.
6. Applying a sync makes exactly the changes that its dry reconcile listed, or none.
7. Only the administrator changes seats, grants and groups by hand. A sync key can only reconcile and sync.

## Other rules
- A name of a person, a group or a product is up to 254 of `a-z`, `0-9` and `._-+@'`, and starts with a letter or a digit. Capitals are refused, so that one person can't have two spellings. A name is also the id, so renaming someone in the directory removes them and adds a new person.
- Groups hold people, and not other groups.
- One purchase or retirement is of 1 to 1,000,000 seats. Only free seats can be retired. Products aren't deleted.
- A change is judged by where it ends, so a sync can give a leaver's seat to a newcomer.
- Removing a person or a group revokes its grants. One that's added later under the same name starts with none.
- Granting, revoking, joining or leaving a second time succeeds and changes nothing.
- A sync replaces the members of each group that it lists, including any who were added by hand. Each member has to be among its `people`, or it gets 400. Repeats in a list are ignored.
- A plan doesn't expire. It can be applied whenever the directory would make the same changes, as after buying the seats that it was short of.
- Making a sync key takes the administrator's password. The key works until it's revoked, even after a new password.
- Nobody can sign up. If the administrator's password is lost, start the server with a new ADMIN_NAME and ADMIN_PASSWORD. That adds another administrator, and doesn't remove the first.
