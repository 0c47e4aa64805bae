// Prints a checkout page that uses one address fragment twice, and then shows a refusal.

import wellnested {
  Node, attribute, class, element, flag, fragment, group, id, render_page, slot, text,
}

// Every copy says "input" and "hint", and each is given ids of its own.
fn field(caption: Str, name: Str, value: Str, hint: Str) -> Node {
  fragment("field", [
    element(
      :div,
      [class("field")],
      [
        element(:label, [attribute("for", "input")], [text(caption)]),
        element(:input, [
          id("input"),
          attribute("name", name),
          attribute("value", value),
          attribute("aria-describedby", "hint"),
          flag("required"),
        ]),
        element(:p, [id("hint")], [text(hint)]),
      ],
    ),
  ])
}

// What the caller passes in goes in a slot, so its ids can't clash with "title".
fn panel(title: Str, take contents: List<Node>) -> Node {
  fragment("panel", [
    element(
      :section,
      [class("panel"), attribute("aria-labelledby", "title")],
      [element(:h2, [id("title")], [text(title)]), slot(contents)],
    ),
  ])
}

fn address(title: Str, prefix: Str, recipient: Str) -> Node {
  panel(title, [
    field("Name", "{prefix}_name", recipient, "As on the door").with_class("field wide"),
    field("Town", "{prefix}_town", "", "Or the nearest one"),
  ])
}

fn page(title: Str, take body: List<Node>) -> Node {
  element(
    :html,
    [attribute("lang", "en")],
    [
      element(
        :head,
        [],
        [element(:meta, [attribute("charset", "utf-8")]), element(:title, [], [text(title)])],
      ),
      element(:body, [], [element(:h1, [], [text(title)]), group(body)]),
    ],
  )
}

fn main() {
  visitor = `"><script>alert(1)</script>`
  form = element(
    :form,
    [attribute("action", "/order"), attribute("method", "post")],
    [
      address("Send to", "shipping", visitor),
      address("Bill to", "billing", visitor),
      element(:button, [], [text("Order")]),
    ],
  )

  Console.print(render_page(page("Checkout", [form]), :indented))

  mistake = element(:p, [], [text("Your address: "), address("Send to", "shipping", "")])
  _ = render_page(page("Oops", [mistake])) catch problem {
    Console.print("Refused: {problem}")
    return
  }
}
