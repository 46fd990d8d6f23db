test "an account that an earlier release saved is built in if it has the name that ADMIN_EMAIL gives" {
  (name, is_built_in): (UserName, Bool) = each(
    ("Admin", true),
    ("Admin 2", true),
    ("Admin 10", true),
    ("admin 2", false),
    ("Admin 02", false),
    ("Admin 1", false),
    ("Admin Roux", false),
    ("Anne", false),
  )
  is_disabled = each(true, false)
  expect Person.upgrade(PersonV1 { name, is_disabled }) == Person { name, is_disabled, is_built_in }
  expect Person.upgrade(PersonV1 { name, has_joined: false }) == Person { name, has_joined: false }
}

// The item as it's read from an earlier release's data.
pub fn upgraded(item: Item) -> Item {
  Item { kind, title, location, source, qualified, contributors, revision, is_retired, round, .. } =
    item
  Item.upgrade(ItemV1 {
    kind,
    title,
    location,
    source,
    qualified,
    contributors,
    revision,
    is_retired,
    round,
  })
}

test "an item that an earlier release saved is as it was, and its revision was a sweeping one" (
  item: Item,
) {
  expect upgraded(item) == Item { ..item, sweeping_revision: item.revision }
}
