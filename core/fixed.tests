test "the function is called once for each item, in order" {
  var seen = List<Int>()
  doubled = map([5, 6, 7], n => {
    seen.push(n)
    2 * n
  })

  expect doubled == [10, 12, 14] and seen == [5, 6, 7]
}
