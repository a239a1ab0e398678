import ./parse

test "a link that several screens or bars share is one link" {
  kit = parse.parse("""
    screen Home
      tabs Guest
    screen Account
      tabs member
    screen Orders
      tabs Member
    tabs Guest
      Shop -> Home
    tabs Member
      Shop -> Home
      Me -> Account
    tabs Unused
      Orders -> Orders
    """)
  expect kit.views.map(view => view.buttons.size) == [1, 2, 2]
  expect links_of(kit, history.resolve(kit)).map(link => "{link.label} {Int(link.target)}")
    == ["Shop 0", "Me 1"]
}
