import random
import ./samples { dry_feet, forged_code, random_puzzle, sent_code, slowest_code }

test "a code holds its design, in letters that a link leaves alone" (seed: Int, typed: Text) {
  var dice = random.new(seed)
  made = Design.named(typed, random_puzzle(edit dice)) else return
  code = code_of(made)
  expect design_in(code) == made
  expect code.bytes.all(it => it is 'a'..='z' | 'A'..='Z' | '0'..='9' | '-' | '_' | '.')
}

test "a code that's cut short anywhere, or has any one character wrong, holds nothing" {
  code = code_of(dry_feet())
  for at in 0..code.size {
    expect design_in(code[..at]) is none
    slip = if code[at] == '1' { "2" } else { "1" }
    expect design_in("{code[..at]}{slip}{code[at + 1..]}") is none
  }
}

test "a code that breaks a limit holds nothing, though its checksum is right" {
  limit: u8 = each(0, 1, 20, 21)
  expect (design_in(forged_code(limit)) is not none) == (1 <= limit <= 20)
}

test "a code that has been sent still holds its design" {
  expect design_in(sent_code) == dry_feet()
  expect design_in(slowest_code)?.name == "Slow"
}
