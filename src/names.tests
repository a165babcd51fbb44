test "a difference that can be seen makes another name" {
  (one, other) = each(
    ("Otter Brook", "OtterBrook"),
    ("Otter Brook", "Otter\u{200b}Brook"),
    ("Otter Brook", "Otter-Brook"),
    ("köprü", "kopru"),
  )
  expect name_key(one) != name_key(other)
}
