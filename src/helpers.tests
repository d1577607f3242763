// What the protocol's tests in main.tests and talk.tests share.

// When their observatory starts. The sidereal time at the default site is then 5.9986 hours.
pub const night = "2027-01-08T06:16:00Z"

pub fn field(reply: Str, name: Str) -> Text {
  word = reply.words().first_where(word => word.starts_with("{name}="))
    else panic("no {name} in {reply}")
  word.trim_prefix("{name}=")
}

pub fn number(reply: Str, name: Str) -> F64 {
  field(reply, name).to_float() else panic("{name} isn't a number in {reply}")
}
