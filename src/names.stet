// The names of products, people and groups, which are also their ids.

// A name has one spelling, so that "Ann" and "ann" can't be two people with a seat each. It can go
// in a path as it is, and is long enough for any email address.
pub type Name = Text
  where is_name(it), "must be up to 254 of a-z, 0-9 and ._-+@', and start with a letter or a digit"

const first_bytes = ascii_set_where(byte => byte is 'a'..='z' | '0'..='9')
const punctuation = ascii_set("._-+@'")

fn is_name(text: Str) -> Bool {
  1 <= text.size <= 254
    and first_bytes.has(text[0])
    and text.bytes.all(byte => first_bytes.has(byte) or punctuation.has(byte))
}

expect is_name(each("ann", "7b", "mary.o'neil+it@example.org", "a".repeat(254)))
expect not is_name(each("", "Ann", "ann ", "..", "a/b", "é", "a".repeat(255)))
