expect ["href", "accept-charset", "aria-label", "data-hx-on:click"].all(name => is_known(name))

test "a misspelled name, or one that could end a tag, isn't known" {
  expect not is_known(
    each("", "hreff", "HREF", "aria-lable", "data-", "data-a b", "data-a>", "a href")
  )
}
