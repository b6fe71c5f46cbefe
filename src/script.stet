// Reads the operator's script, which has one command on each line.
import ./trio { Machine }

pub type Listing = groups | machines | racks | trios

pub type Command =
  | join(u32, rack: Text?)
  | write(u32)
  | destroy(List<Machine>)
  | destroy_racks(List<Text>)
  | retire(List<Machine>)
  | retire_racks(List<Text>)
  | move(Machine, rack: Text)
  | rebalance
  | cut(List<Machine>)
  | cut_racks(List<Text>)
  | heal
  | run(ticks: u32)
  | settle
  | show(Listing)

// `text` is the command as it was written, for the report.
pub data Step { line: Int, text: Text, command: Command }

pub table Mistake | message: Str {
  not_utf8        | "the line isn't UTF-8"
  unknown_command | "expected join, write, fail, retire, move, rebalance, cut, heal, run, settle or show"
  bad_count       | "expected one number, from 1 to 4294967295"
  bad_machines    | "expected the numbers of one or more different machines"
  bad_join_rack   | "expected the name of one rack"
  bad_move        | "expected the number of one machine, the word rack, and the name of one rack"
  bad_racks       | "expected the names of one or more different racks"
  bad_rack_name   | "a rack's name is ASCII letters, digits and hyphens, with no hyphen first"
  bad_listing     | "expected groups, machines, racks or trios"
  extra_words     | "expected nothing after this command"
}

pub data BadLine { line: Int, mistake: Mistake }

// Returns none for a line that's blank, or only a comment.
pub fn parse_line(bytes: [u8], line: Int) -> Step? {
  text = bytes.cut('#').0.utf8() else fail BadLine { line, mistake: :not_utf8 }
  words = text.words().list()
  if words.is_empty() { return none }

  command = parse_command(words[0], words[1..]) catch mistake { fail BadLine { line, mistake } }
  Step { line, text: words.join(" "), command }
}

fn parse_command(name: Str, operands: [Str]) -> Command {
  match name {
    "join" => parse_join(operands)
    "write" => :write(parse_count(operands))
    "fail" if operands is ["rack", ..] => :destroy_racks(parse_racks(operands[1..]))
    "fail" => :destroy(parse_machines(operands))
    "retire" if operands is ["rack", ..] => :retire_racks(parse_racks(operands[1..]))
    "retire" => :retire(parse_machines(operands))
    "move" => parse_move(operands)
    "cut" if operands is ["rack", ..] => :cut_racks(parse_racks(operands[1..]))
    "cut" => :cut(parse_machines(operands))
    "run" => :run(parse_count(operands))
    "show" => :show(parse_listing(operands))
    "rebalance" | "heal" | "settle" if not operands.is_empty() => fail Mistake.extra_words
    "rebalance" => :rebalance
    "heal" => :heal
    "settle" => :settle
    else => fail Mistake.unknown_command
  }
}

fn parse_join(operands: [Str]) -> Command {
  match operands {
    [count, "rack", name] => :join(parse_count([count]), parse_rack(name))
    [_, "rack", ..] => fail Mistake.bad_join_rack
    else => :join(parse_count(operands), none)
  }
}

fn parse_move(operands: [Str]) -> Command {
  [machine, "rack", name] = operands else fail Mistake.bad_move
  :move(Int(parse_positive(machine) else fail Mistake.bad_move), parse_rack(name))
}

fn parse_count(operands: [Str]) -> u32 {
  [word] = operands else fail Mistake.bad_count
  parse_positive(word) else fail Mistake.bad_count
}

fn parse_machines(operands: [Str]) -> List<Machine> {
  machines = operands.map(word => Int(parse_positive(word) else fail Mistake.bad_machines))
  if machines.is_empty() or Set.of(machines).size < machines.size { fail Mistake.bad_machines }
  machines
}

fn parse_racks(operands: [Str]) -> List<Text> {
  names = operands.map(word => parse_rack(word))
  if names.is_empty() or Set.of(names).size < names.size { fail Mistake.bad_racks }
  names
}

fn parse_rack(word: Str) -> Text {
  is_name = word.bytes.all(byte => byte is 'a'..='z' | 'A'..='Z' | '0'..='9' | '-')
  if not is_name or word.starts_with("-") { fail Mistake.bad_rack_name }
  word
}

fn parse_listing(operands: [Str]) -> Listing {
  [word] = operands else fail Mistake.bad_listing
  Listing.from_name(word) else fail Mistake.bad_listing
}

fn parse_positive(word: Str) -> u32? {
  number = try u32.of(try word.to_u64())
  if number == 0 { none } else { number }
}
