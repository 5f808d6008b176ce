test "0 and -0 are one position" {
  var memo = Memo.new()
  expect memo.value_at(0.0, _ => Complex { re: 1.0 }).re == 1.0
  expect memo.value_at(-0.0, _ => Complex { re: 2.0 }).re == 1.0
  expect memo.value_at(5e-324, _ => Complex { re: 3.0 }).re == 3.0
  expect memo.size() == 2
}
