// There are 10! orders of each hand.
const orders = 3_628_800

fn groups_of(sizes: [Size]) -> List<Group> {
  var groups = List<Group>()
  for group, size in sizes { groups.grow_by(size, group) }
  groups
}

test "the aces in a fresh deck follow the hypergeometric formula, to the last digit" {
  deals = count_deals(:measure(:count, [1, 2]), [], groups_of([4, 48]))

  // These are C(48, 10) and 4 × C(48, 9), out of C(52, 10).
  expect deals[0] == 6_540_715_896 * orders
  expect deals[1] == 6_708_426_560 * orders
  expect deals.sum() == 15_820_024_220 * orders
}

test "the four suits of a fresh deck are equally likely to lead" {
  deals = count_deals(:contest(:most, 4), [], groups_of([13, 13, 13, 13]))
  expect deals[..4] == [deals[0]; 4]
  expect deals.sum() == 57_407_703_889_536_000
}

test "the last card is any one of the unseen cards" {
  row: List<Group> = [0, 0, 0, 1, 1, 1, 2, 2, 3]
  expect count_deals(:contest(:most, 4), row, groups_of([2, 5, 0, 7])) == [2, 5, 0, 0, 7]
}

// Turns over every unseen card in every place, with no shortcuts.
fn deal_every_way(rule: Rule, row: [Group], unseen: [Group], edit deals: List<Int>) {
  if row.size == 10 {
    deals[rule.judge(row)] += 1
    return
  }

  for at, group in unseen {
    deal_every_way(rule, row + [group], unseen[..at] + unseen[at + 1..], edit deals)
  }
}

type FaceUp = Int where 7 <= it <= 10

test "the shortcuts agree with dealing every way" (rule: Rule, deck: [Group; 13], face_up: FaceUp) {
  var expected = List.filled(rule.answer_count(), 0)
  deal_every_way(rule, deck[..face_up], deck[face_up..], edit expected)
  expect count_deals(rule, deck[..face_up], deck[face_up..]) == expected
}
