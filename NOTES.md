# Notes

## Rules that must always hold
1. What a visitor typed stays text. It never becomes a tag, an attribute or a script, and it reads
   back as it was typed, apart from a NUL.
2. A browser builds the tree that I wrote, as SVG inside an `svg` and as HTML outside it. If it
   wouldn't, I get the path to the misplaced element and no HTML.
3. No two elements of my page have the same id, however often I repeat a fragment.
4. A label points to the field in its own copy of a fragment. A browser can reach the target of
   every reference on my page, whether or not scripts run.
5. Indenting never adds whitespace within running text, preformatted content or an `svg`.
6. Merging class lists loses no class, and repeats none.
7. Each copy of a drawing is painted, clipped and masked by its own definitions, unless I ask for
   the page's, and no drawing depends on itself.
8. Whatever reads a data block from my page and parses it gets the value that I gave.

## Other rules that a user would notice

### Problems
- Only the first problem is reported. Depth is checked first, then nesting, the order of children,
  attributes, JSON, ids, references and loops.
- References are checked an element at a time, in the order of the page: its addresses against a
  `base`, then each of its attributes, and then its field if it's a label.
- In a path, `p[2]` is its parent's second `p`, `card()` is a fragment, and groups don't appear.

### Nesting
- Elements nest at most 512 deep, counting `html` and `body`, since browsers flatten anything
  deeper. Nodes of every kind nest at most 4,096 deep.
- A `summary` or a `legend` may hold a heading or an `hgroup`, directly or inside elements that hold
  what their parent may, such as `a` and `ins`. It holds no other block.
- A `datalist` holds what a `span` may, unless it has an `option` as a child. Then its first child
  that isn't an `option` or a `script` is refused, as a problem with nesting.
- `html` needs its `head` and `body`, `details` its `summary`, `picture` its `img`, `hgroup` its
  heading, and a `dt` its `dd`.
- An SVG element with a `tabindex` can't be in a link or a button, just as an HTML one can't.

### Attributes and code
- An attribute has to be one of its element's, or begin with `data-`, and none is required. Any name
  that begins with `on` is taken for an event handler.
- Giving an attribute twice is refused, unless it's a list, which is merged.
- Every SVG element but `title` and `desc` takes the attributes for painting and text, as in the SVG
  standard. HTML's other global attributes, such as `hidden` and `title`, are refused in SVG, even
  on an `a`. `xlink:href`, `cursor`, `filter` and the markers' attributes stop the build.
- Code can't contain `</script`, `</style`, `</noscript` or `<!--`.

### Ids and references
- An id can't be empty, or have a space or any character below it, and nor can the name of a
  fragment that has ids.
- Copies are numbered from 1 for each fragment name, in the order of the page. A generated id that's
  already taken gets `_` added until it's free.
- Any address that begins with `#` is a reference, in an `action` or a `cite` as in an `href`, and
  even if it's `trusted`. For an id of the page that a form leads to, give the path too, as in
  `/search#results`.
- A name is percent-decoded at most once, as UTF-8. Whether an address needs an id goes by how it's
  spelled, so `#%74op`, `#%2Finbox` and `#intro:~:text=word` all need one.
- Spaces around the name in a `url(#name)` are dropped, in quotes too. Without quotes, the name ends
  at the first `)`. A `url(` in the name is part of it.
- A `usemap` goes by the map's id.
- A page is refused if a browser would find another element in place of a target: an earlier `map`
  whose `name` is the id that a `usemap` means, or an id that's the percent-encoded target of an
  address or a `url(#name)`.
- A reference may lead out of a `noscript`, or to the `noscript` itself.
- A label's `for` can't leave its copy, even with `on_page`.

### Data blocks
- A `type` may be in upper or lower case. A wrong one is a problem with an attribute.
- A byte order mark before the JSON is refused.
- Names in an object are compared with their escapes decoded, so `"a"` repeats `"\u0061"`. Half a
  surrogate pair differs from any other half and from U+FFFD, whatever the block's size.

### What's written
- A NUL in a text or a value is written as U+FFFD, even in an address that needs no id. It counts as
  U+FFFD when classes are merged, and when a map's `name` is compared with an id.
- An ESC is written as `&#27;`, and a flag as `required=""`. A list that comes to nothing is left
  out.
- A line feed at the start of a `pre` or a `textarea` is doubled in both layouts, because a browser
  drops one.
- Indenting is by two spaces, with no line break at the end.
- For indenting, a `dialog` doesn't count as a block, and nor does an element with `hidden`,
  `popover` or `contenteditable`, or whose `style` mentions `white-space`, `display`, `float`,
  `position` or `user-modify`, sets `all`, or has a comment, a backslash, a `{` or a `}`.
