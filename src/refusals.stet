// The refusals that name a product or a person, and the reply that every failure gets.
import error
import json
import server/http
import ./directory { UnlistedMember }
import ./license { Shortage }

pub fn not_enough_seats(product: Str, shortage: Shortage) -> error.Error {
  error.with_sentence(
    error.conflict(code: "not_enough_seats"),
    `That would leave {product} with {needed} assigned and {purchased} purchased.`,
    [("product", product), ("needed", "{shortage.needed}"), ("purchased", "{shortage.purchased}")],
  )
}

pub fn unlisted_member(member: UnlistedMember) -> error.Error {
  error.with_sentence(
    error.new(400, code: "unlisted_member"),
    `The group {group} has {person}, who isn't among the directory's people.`,
    [("group", member.group), ("person", member.person)],
  )
}

// An error's own message is logged, so names travel beside it as a sentence's values.
pub fn respond(request: http.Request, failure: error.Error) -> http.Response {
  (sentence, values) = failure.sentence() else return http.json_errors(request, failure)
  var message = sentence
  for (name, value) in values { message = message.replace("\{{name}}", value) }
  http.json(
    failure.status,
    json.object().put("error", message).put("code", "{failure.code}").finish(),
  )
}
