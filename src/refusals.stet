// The refusals whose messages have values in them, and the reply that every failure gets.
import error
import json
import time
import server/http
import ./directory { UnlistedMember }
import ./license { Shortage }
import ./reconcile { Risk }

pub fn not_enough_seats(product: Str, shortage: Shortage) -> error.Error {
  error.with_sentence(
    error.conflict(code: "not_enough_seats"),
    `That would leave {product} with {needed} assigned and {purchased} purchased.`,
    [("product", product), ("needed", "{shortage.needed}"), ("purchased", "{shortage.purchased}")],
  )
}

pub fn unlisted_member(member: UnlistedMember) -> error.Error {
  error.with_sentence(
    error.new(400, code: "unlisted_member"),
    `The group {group} has {person}, who isn't among the directory's people.`,
    [("group", member.group), ("person", member.person)],
  )
}

table harm_of(risk: Risk) -> Str {
  :group_grant_revoked => "a group to which a product is granted"
  :many_people_removed => "more than a tenth of the synced people"
  :many_seats_freed    => "more than half of a product's assigned seats"
}

pub fn needs_administrator(risks: [Risk]) -> error.Error {
  error.with_sentence(
    error.new(403, code: "needs_administrator"),
    `Only an administrator can apply this plan, since it removes {removed}.`,
    [("removed", risks.map(harm_of).join(", and "))],
  )
}

pub fn before_history(began_at: Moment) -> error.Error {
  error.with_sentence(error.conflict(code: "before_history"), `The history begins at {moment}.`, [
    ("moment", time.format(began_at)),
  ])
}

// An error's own message is logged, so names travel beside it as a sentence's values.
pub fn respond(request: http.Request, failure: error.Error) -> http.Response {
  (sentence, values) = failure.sentence() else return http.json_errors(request, failure)
  var message = sentence
  for (name, value) in values { message = message.replace("\{{name}}", value) }
  http.json(
    failure.status,
    json.object().put("error", message).put("code", "{failure.code}").finish(),
  )
}
