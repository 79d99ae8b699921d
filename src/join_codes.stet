// The codes that students join a course by, such as K7MQ-X2PD.

// There's no I, L, O, 0 or 1, which are easy to misread on a whiteboard.
const alphabet = "ABCDEFGHJKMNPQRSTUVWXYZ23456789"

pub fn random() -> Text {
  var code = ""
  for position in 0..8 {
    if position == 4 { code.push('-') }
    code.push(alphabet[Random.below(alphabet.size)])
  }

  code
}

// Codes are compared by this, so that capitals, spaces and the dash don't matter.
pub fn lookup_key(typed: Str) -> Text {
  typed.trim().upper_ascii().replace("-", "").replace(" ", "")
}

expect lookup_key(" k7mq x2pd\n") == lookup_key("K7MQ-X2PD")
