import ./grid { max_units }
import ./samples { numbers_of, table_of }

fn rescaled(rows: [List<Units>], total: Units) -> List<Int> {
  numbers_of(rescale(table_of(rows), total))
}

test "leaves keep their proportions" {
  expect rescaled([[10, 30], [20, 40]], 150) == [15, 45, 30, 60]
  expect rescaled([[10, 0, 30]], 8) == [2, 0, 6]
  expect rescaled([[10, 30]], 0) == [0, 0]
}

test "spare units go to the largest remainders, and then to the first leaves" {
  expect rescaled([[3, 3, 4]], 1) == [0, 0, 1]
  expect rescaled([[5, 5, 5]], 11) == [4, 4, 3]
}

test "no product or store gets more than its share of the spare units" {
  expect rescaled([[1, 1], [1, 1]], 6) is [2, 1, 1, 2] | [1, 2, 2, 1]
}

test "leaves that are all zero follow their original forecast, or else share evenly" {
  zeroed = rescale(table_of([[10, 0, 30]]), 0)
  expect numbers_of(rescale(zeroed, 8)) == [2, 0, 6]
  expect rescaled([[0, 0, 0]], 7) == [3, 2, 2]
}

test "the largest numbers are exact" {
  expect rescaled([[max_units - 2, 1]], max_units) == [max_units - 1, 1]
}

type Small = Int where 0 <= it <= 9

fn expect_fair(leaves: [Leaf], total: Units) {
  if leaves.all(leaf => leaf.units == 0) { return }
  samples.expect_shares(leaves, rescale(leaves, total), total)
}

test "every cell is within one unit of its exact share" (rows: [[Small?; 5]; 4], total: u8) {
  expect_fair(
    samples.sparse_table_of(rows.map(row => row.map(each => each.map(n => Int(n))))),
    total,
  )
}

test "every cell is within one unit of its share, even with large numbers" (
  rows: [[Units; 3]; 3],
  total: Units,
) {
  expect_fair(table_of(rows.map(row => copy row[..])), total)
}
