test "each command is read" {
  (text, command) = each(
    ("join 12", Command.join(12, none)),
    ("join 2 rack US-east-1-", :join(2, "US-east-1-")),
    ("join 2 rack rack", :join(2, "rack")),
    ("write 4294967295", :write(4294967295)),
    ("fail 3 1", :destroy([3, 1])),
    ("retire 2", :retire([2])),
    ("move 2 rack rack", :move(2, "rack")),
    ("rebalance", :rebalance),
    ("cut 4 5", :cut([4, 5])),
    ("fail rack a A", :destroy_racks(["a", "A"])),
    ("retire rack 7", :retire_racks(["7"])),
    ("cut rack rack b", :cut_racks(["rack", "b"])),
    ("heal", :heal),
    ("run 9", :run(9)),
    ("settle", :settle),
    ("show racks", :show(:racks)),
    ("show trios", :show(:trios)),
  )
  expect parse_line(text, 7) == Step { line: 7, text, command }
}

expect parse_line("\t fail  3 # a comment", 1)
  == Step { line: 1, text: "fail 3", command: :destroy([3]) }

expect parse_line(" # only a comment", 1) is none and parse_line("", 1) is none
expect parse_line([0xff], 2) fails BadLine { line: 2, mistake: :not_utf8 }

test "each mistake is named" {
  (text, mistake) = each(
    ("Join 3", Mistake.unknown_command),
    ("join", :bad_count),
    ("join 0", :bad_count),
    ("run -1", :bad_count),
    ("write 1 2", :bad_count),
    ("write 4294967296", :bad_count),
    ("join 1 2", :bad_count),
    ("join rack a", :bad_count),
    ("join 0 rack a", :bad_count),
    ("join 1 Rack a", :bad_count),
    ("join 1 rack", :bad_join_rack),
    ("join 1 rack a b", :bad_join_rack),
    ("join 1 rack -a", :bad_rack_name),
    ("join 1 rack a_b", :bad_rack_name),
    ("join 1 rack é", :bad_rack_name),
    ("fail", :bad_machines),
    ("fail 1 x", :bad_machines),
    ("retire 2 2", :bad_machines),
    ("fail 1 rack a", :bad_machines),
    ("cut rack", :bad_racks),
    ("fail rack a b a", :bad_racks),
    ("retire rack a b.c", :bad_rack_name),
    ("move", :bad_move),
    ("move 1 a", :bad_move),
    ("move 1 rack", :bad_move),
    ("move 0 rack a", :bad_move),
    ("move 1 2 rack a", :bad_move),
    ("move 1 rack a b", :bad_move),
    ("move rack a rack b", :bad_move),
    ("move 1 rack -a", :bad_rack_name),
    ("show blocks", :bad_listing),
    ("settle 5", :extra_words),
  )
  expect parse_line(text, 7) fails BadLine { line: 7, mistake }
}

test "no line makes the reader panic" (bytes: List<u8>) {
  _ = parse_line(
    concat([each("", "join ", "join 1 rack ", "fail ", "cut rack ", "move 1 "), bytes]),
    1,
  ) catch _ {
    none
  }
}
