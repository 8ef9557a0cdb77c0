import ./rules/game { Hands }
import ./rules/samples { beginning, ending, middle }

const first = Move { card: 0, story: 0 }

// What he says when he plays his first card on a story that hangs eight knots up.
fn his_remark(yours: [Card], his: List<Card>) -> Text {
  game = Game([10, 20, 21], Hands { yours: [beginning(2)] + yours, his }).after(first)
  about_move(game, :anansi, first).text
}

test "he tells the truth about what his card did" {
  expect his_remark([middle(1), ending(5)], [middle(3)])
    == "8 take away 3 is 5. Please don't look at your endings."
  expect his_remark([middle(1), ending(8)], [middle(3)])
    == "8 take away 3 is 5. So sorry. It needed one more detail."
  expect his_remark([middle(1)], [middle(3), ending(5)])
    == "8 take away 3 is 5. A number I happen to be fond of."
  expect his_remark([middle(1), ending(3)], [middle(6)])
    == "8 take away 6 is 2. Now nobody can end it. I do run on."
}

test "he says who has to miss a turn" {
  expect his_remark([ending(3)], [middle(1), middle(1)])
    .ends_with("You can't move, so I'll go again.")
  game = Game([10, 20, 21], Hands { yours: [beginning(2), middle(1)], his: [ending(3)] })
  expect about_move(game, :you, first).text.ends_with("I can't move, so go again.")
}

test "he admits it when you spoil his landing" {
  game =
    Game([10, 20, 21], Hands { yours: [middle(1)], his: [beginning(2), ending(8)] }).after(first)
  expect about_move(game, :you, first).text
    == "8 take away 1 is 7. My lovely landing! Well spoiled."
}
