// Why a seat is taken or freed, as a plan and the history give it.
import json { Json }

pub data InGroup { group: Text }

// `group` is none for a person's own grant.
pub data OfGrant { group: Text? = none }

// The names are boxed, or each of a plan's millions of reasons would need room for two.
pub data OfRename { from: Box<Text>, to: Box<Text> }

// Only a change by hand gives the last three.
pub type Reason =
  | joined_group(InGroup)
  | left_group(InGroup)
  | group_removed(InGroup)
  | person_removed
  | granted(OfGrant)
  | revoked(OfGrant)
  | renamed(OfRename)

pub Reason is Json { tag = :member("reason") }
