// What a request gets if one of its fields or query names is refused.
import server/scenarios { Reply }

pub fn expect_bad_field(reply: Reply, field: Str) {
  expect reply.status() == 400 and reply.text_at("field") == field
}

pub fn expect_unknown_name(reply: Reply, name: Str) {
  expect reply.status() == 400
  expect reply.text_at("code") == "unknown_name" and reply.text_at("field") == name
}
