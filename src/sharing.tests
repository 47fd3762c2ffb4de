import ./catalog { Catalog }
import ./refusal { Refusal }

fn refusal_text(file: Str) -> Text {
  definitions = Definitions.read(file)
  _ = Catalog.of(definitions) catch e {
    return match e {
      Refusal(refusal) => refusal.text()
      BadShare(bad) => bad.text()
    }
  }

  "accepted"
}

test "the other product needs a heading, anywhere in the file, and nothing under it" {
  expect refusal_text(each("[a]\n[b]\npacks as [A]", "[b]\npacks as [A]\n[a] from 2024-01-01"))
    == "accepted"
  expect refusal_text("[b]\npacks as [A]")
    == "line 2: [b] can't share the packs of [A]: no heading has that name"
}

test "a product can't share its own packs, even from another day" {
  expect refusal_text("[a] until 2023-12-31\nsack = 25 kg\n[a] from 2024-01-01\npacks as [ A ]")
    == "line 4: [a] can't share the packs of [A]: that's the product itself"
}

test "shares make no chain or circle, even if they have no day in common" {
  last = each("a", "c")
  expect refusal_text(
    "[a] until 2023-12-31\npacks as [b]\n[b] from 2024-01-01\npacks as [{last}]\n[c]"
  ) == `line 2: [a] can't share the packs of [b]: that product has a "packs as" line of its own`
}
