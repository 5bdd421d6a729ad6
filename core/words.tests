fn group_count(texts: [Text]) -> Int {
  var list = WordList.with_room_for([])
  for text in texts { list.push(text, Reading.new(text, :ignored)) }
  _ = sort(edit list)
  group(list).1.size
}

// The claims hold for words in any order, so only these tests would notice a sort that stopped
// working, and left searches slow.
test "words with one opening make one group" {
  expect group_count(["attention", "mais", "attentif", "attentions", "maïs"]) == 3
}

test "a crowd has a group for each way that its words go on" {
  count = each(max_group_size, max_group_size + 1)
  middles = ["un verre", "une tass", "du pain "]
  texts = List.filled_by(count, at => "je veux {middles[at % 3]}{at}")
  expect group_count(texts) == if count > max_group_size { 1 + middles.size } else { 1 }
}

test "two crowds whose letters share their codes are kept apart" {
  texts = List.filled_by(2 * (max_group_size + 1), at => {
    "{["\u{4ef2}", "\u{4ff1}"][at % 2]}bcdefgh{["ijklmnop", "ponmlkji"][at / 2 % 2]}{at}"
  })

  expect group_count(texts) == 2 * (1 + 2)
}
