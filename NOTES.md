# Notes

## Open questions about the spec
- Should a NUL in an address that needs no id, such as `#top` or a route, be refused? It's written
  as U+FFFD, so `#top` followed by NUL is accepted and no longer leads to the top of the page. Today
  such an address is written like any other value.

## Rules that must always hold
1. What a visitor typed stays text. It never becomes a tag, an attribute or a script, and it reads
   back as it was typed, apart from a NUL.
2. A browser builds the tree that I wrote, as SVG inside an `svg` and as HTML outside it. If it
   wouldn't, I get the path to the misplaced element and no HTML.
3. No two elements of my page have the same id, however often I repeat a fragment.
4. A label points to the field in its own copy of a fragment. A browser can reach the target of
   every reference on my page, whether or not scripts run.
5. Indenting never adds whitespace within running text, preformatted content or an `svg`.
6. Merging class lists loses no class, and repeats none.
7. Each copy of a drawing is painted, clipped and masked by its own definitions, unless I ask for
   the page's, and no drawing depends on itself.
8. Whatever reads a data block from my page and parses it gets the value that I gave.

## Other rules that a user would notice
- Only the first problem is reported. Depth is checked first, then nesting, the order of children,
  attributes, JSON, ids, references and loops.
- In a path, `p[2]` is its parent's second `p`, `card()` is a fragment, and groups don't appear.
- Elements nest at most 512 deep, counting `html` and `body`, since browsers flatten anything
  deeper. Nodes of every kind nest at most 4,096 deep.
- A `summary` or a `legend` may hold a heading or an `hgroup`, directly or inside elements that hold
  what their parent may, such as `a` and `ins`. It holds no other block.
- A `datalist` holds what a `span` may, unless it has an `option` as a child. Then its first child
  that isn't an `option` or a `script` is refused, as a problem with nesting.
- Text is refused where none may go, as in a `ul`, even if it's empty or blank.
- `html` needs its `head` and `body`, `head` its `title`, `details` its `summary`, `picture` its
  `img`, `hgroup` its heading, and a `dt` its `dd`. No attribute is required.
- An attribute has to be one of its element's, or begin with `data-`. Any name that begins with `on`
  is taken for an event handler. A flag is written as `required=""`.
- Giving an attribute twice is refused, except that classes and lists of references are merged. A
  list that comes to nothing is left out.
- An address may be relative, or use http, https, mailto, tel or sms, and an `img` may have a
  `data:image/` one. That of a `script`, a `base`, a `use` or a gradient has to stay on the site.
  `trusted` lifts these.
- An unsafe link has the page refused, with the path to the link. Nothing is quietly replaced.
- Outside text needs no `trusted` as a `style`, a `meta` refresh, a style sheet's address on any
  site, or a script's address on this one. `srcset`, `imagesrcset` and `ping` aren't checked.
- Code can't contain `</script`, `</style`, `</noscript` or `<!--`.
- Two classes that differ only in NUL against U+FFFD are one class.
- A NUL in text or a value is written as U+FFFD, and an ESC as `&#27;`. A line feed at the start of
  a `pre` or a `textarea` is doubled in both layouts, because a browser drops one.
- An id can't be empty, or have a space or any character below it, and nor can the name of a
  fragment that has ids. A generated id that's already taken gets `_` added until it's free.
- Copies are numbered from 1 for each fragment name, in the order of the page. A `name` attribute is
  never rewritten, since a server reads it.
- Ids are unique within one call, and a part can't refer to an id of the page that it's put in.
- A reference is only looked for in its own copy, or with `on_page` among the page's ids. `form`,
  `list`, `headers`, `usemap` and `popovertarget` have to lead to the right kind of element, and
  `usemap` goes by the map's id.
- Any address that begins with `#` is a reference, in an `action` or a `cite` as in an `href`, and
  even if it's `trusted`. For an id of the page that a form leads to, give the path too, as in
  `/search#results`.
- An address's name is looked for as it's spelled, and then percent-decoded once as UTF-8, in the
  same scope. If neither is found, `#`, `#top` and one that begins with `#/`, `#!` or `#:~:` are
  written as given. Any other is refused, such as `#%74op`, `#%2Finbox` or `#intro:~:text=word`.
  The name in a `use`, a gradient or a `url(#name)` is found in the same way, but has to be an id.
- A page is refused if a browser would find another element in place of a target: an earlier `map`
  whose `name` is the id that a `usemap` means, or an id that's the percent-encoded target of an
  address or a `url(#name)`. A NUL in that `name` counts as U+FFFD.
- Only what's inside a `noscript` may refer to an element in it, or be the label of a field in it.
  A reference may lead out of a `noscript`, or to the `noscript` itself.
- A cell and each of its `headers` have to have the same nearest table.
- A label has to name a field or hold one, and may hold no other. Its `for` can't leave its copy,
  even with `on_page`. With no `for`, it may hold a field from a slot or another fragment.
- Indenting is by two spaces, with no line break at the end. It leaves alone all that's below an
  element with text as a child. A `dialog` doesn't count as a block, and nor does an element with
  `hidden`, `popover` or `contenteditable`, or whose `style` mentions `white-space`, `display`,
  `float`, `position` or `user-modify`, sets `all`, or has a comment, a backslash, a `{` or a `}`.
- Indenting doesn't read style sheets, even the page's own.
- Every SVG element but `title` and `desc` takes the attributes for painting and text, as in the SVG
  standard. HTML's other global attributes, such as `hidden` and `title`, are refused in SVG, even
  on an `a`. `xlink:href`, `cursor`, `filter` and the markers' attributes stop the build.
- An SVG element with a `tabindex` can't be in a link or a button, just as an HTML one can't.
- Nothing may come before a `url(#name)`, not even a space. Spaces around the name are dropped, in
  quotes too. Without quotes, the name ends at the first `)`. A `url(` in the name is part of it.
- In a data block's strings, `<`, `>` and `&` are written as `\u003c`, `\u003e` and `\u0026`. Every
  other byte is kept, including the spacing around the value. An id in the JSON isn't rewritten.
- A block's `type` has to be `application/json`, `text/json` or a media type that ends in `+json`,
  in upper or lower case, with any parameters after a `;`. Any other is refused as a problem with an
  attribute, even if it's `trusted`, since a browser might run or obey the block (rule 1).
- JSON nests at most 100 deep, and has to be under 1 GiB. A byte order mark before it is refused.
- Names in an object are compared with their escapes decoded, so `"a"` repeats `"\u0061"`. Half a
  surrogate pair is accepted, and differs from any other half and from U+FFFD. A block's size makes
  no difference to that.
