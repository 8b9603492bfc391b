# Notes

## Open questions
- **What does a directory sync own?** The spec doesn't say. Here a sync sends the whole directory, and owns each person and group that it has listed. Once it stops listing one, that one is removed, with its grants. People and groups that were added by hand, and never listed, are left alone.
- **May the nightly script apply a sync by itself?** Here it may, after a dry reconcile of its own. So an export that was cut short removes whoever it left out, and a later sync brings back their memberships but not the removed people's and groups' grants.
- **Is there one organization?** Here there is: a school or firm runs its own copy, and its staff don't sign in.

## Rules that must always hold
1. A product never has more seats assigned than were purchased.
2. A change that would pass that limit is refused whole, for every product that it touches.
3. Nobody holds two seats of one product, however many groups and grants reach them.
4. A person holds a seat exactly while a group or a direct grant covers them. So leaving a group frees their seat only if nothing else covers them.
5. A dry reconcile changes nothing.
6. Applying a sync makes exactly the changes that its dry reconcile listed, or none.
7. Only the administrator changes seats, grants and groups by hand. A sync key can only reconcile and sync.
