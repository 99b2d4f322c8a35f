// Reads numbers from a benchmark's command line. It panics on one that isn't a number.

// The argument at that position. It has to be there, unless it has a default.
pub fn number_at(index: Size, default: Int? = none) -> Int {
  if Env.args().get(index) is some(argument) { return parse(argument) }
  default else panic("an argument is missing")
}

// The first argument that's given as NAME=NUMBER.
pub fn number_named(name: Str, default: Int) -> Int {
  for argument in Env.args() {
    if argument.strip_prefix("{name}=") is some(value) { return parse(value) }
  }

  default
}

fn parse(text: Str) -> Int { text.to_int() else panic("{text} isn't a number") }
