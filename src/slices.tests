test "a matrix is a single slice" { expect entries([]) == [:shown([])] }

test "each run of omitted slices is one entry, even across axes" {
  expect entries([Pick { size: 5, showing: :ends(1, 1) }, Pick { size: 3, showing: :ends(2, 0) }])
    == [:shown([0, 0]), :shown([0, 1]), :omitted(10), :shown([4, 0]), :shown([4, 1]), :omitted(1)]

  expect entries([Pick { size: 4, showing: :ends(0, 1) }]) == [:omitted(3), :shown([3])]
}

test "a run that's too long to count is still marked" {
  huge = Pick { size: Int.max_value(), showing: :ends(1, 0) }
  expect entries([huge]) == [:shown([0]), :omitted(Int.max_value() - 1)]
  expect entries([huge, huge]) == [:shown([0, 0]), :omitted(none)]
}
