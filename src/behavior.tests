test "a behavior is a function and a revision" {
  expect is_behavior(each("SUM@1", "NORM.S.INV@12", "LOG10@999999", "{"A".repeat(64)}@1"))
}

test "a behavior has only one spelling" {
  text = each("", "SUM", "SUM@", "@1", "sum@1", "SUM@0", "SUM@01", "SUM@+1", "SUM@1@1", " SUM@1")
  expect not is_behavior(text)
}

expect not is_behavior("SUM@1000000")
expect not is_behavior("{"A".repeat(65)}@1")

expect newest(["A@1", "A@10", "A@9", "AB@2"]) == ["A@10", "AB@2"]
expect is_newer("A@10", "A@9") and not is_newer("A@9", "A@9") and not is_newer("AB@2", "A@1")
