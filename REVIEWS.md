# Reviews
The four bugs below have since been fixed, and so has the gap about a `use` in a `clipPath`.

## 2027-01-07, after data blocks (1fd870d)
Two small bugs were found. Each refuses good input, and neither gives wrong HTML.

### What was tried
All of it ran through a built program that imports the package. No browser, and no copy of the HTML
standard, was at hand.
- 300,000 random JSON texts against Python's parser, with names that differ only in escapes or in
  half a surrogate pair, and a stray character in about a quarter. The two agreed on every refusal,
  and every accepted block read back as its value.
- 60,000 random trees of fragments, slots and blocks, whose ids look like generated or encoded ones.
  In the 38,000 that were accepted, each id was unique and each reference found its own target.
- 60,000 trees with no block gave the same HTML or problem as before the ticket (d965f08).
- Sizes: JSON of 1 GiB less a byte (2 s) and of 1 GiB (refused), objects with 500,000 awkward names,
  200,000 blocks, references or classes, and a copied tree 2,000,000 deep. None panicked or was slow.
- README.md's examples, and about 80 cases by hand, such as blocks in a `noscript`, a `select` and a
  `table`, odd types, line breaks in a `pre`, and the gaps below.

### Bugs
1. **Valid HTML is refused.** With `render_part`:

   | Input | What the program said |
   |-|-|
   | `<input list="l"><datalist id="l"><label>or pick <select><option>Cat</option></select></label></datalist>` | `datalist > label: this isn't allowed in datalist` |
   | `<details><summary><hgroup><h2>x</h2></hgroup></summary></details>` | `details > summary > hgroup: this isn't allowed in summary` |
   | `<details><summary><a href="/"><h2>x</h2></a></summary></details>` | `details > summary > a > h2: this isn't allowed in summary` |

   The last two are refused in a `legend` too. Each should be accepted. README.md and NOTES.md say
   that the table follows the HTML standard, and is only stricter where a browser would add
   something. The standard lets a `datalist` hold phrasing, a `summary` or a `legend` hold any
   heading content, and an `a` hold what its parent may. A browser keeps all three as written.
   A comment in tests/standard.tests says that the first two, and a `select`'s rich contents, are
   left out, but nothing that a user reads does. The third isn't mentioned anywhere.
2. **Some very large JSON is refused for a repeated name that it doesn't have.** Real data is
   unlikely to meet this. The input is a block of `{"\ud800":1,"\ud801":"…"}`, where the `…` is
   190,000,000 backslashes. It should be accepted, since it's one value, it's well under 1 GiB, and
   NOTES.md says that two halves differ. The program said `script: this block's text has a duplicate
   key in an object`. It's accepted with 160,000,000 backslashes, or with `x` as the second name.

### Gaps for the owner to decide
Each was tried, and could hurt a user. README.md or NOTES.md already names or allows each.
- **Outside text can send a visitor elsewhere, or load something.** These need no `trusted`:
  - a `meta` refresh of `0;url=//evil.test`, or a style sheet at `//evil.test/a.css`
  - a script at `/uploads/x.js`
  - a `style` of `background:url(//evil.test)`, or a `mask` of `image-set("//evil.test/a.png" 1x)`
  - any `ping` or `srcset`
  - `//evil.test` as a form's `action`, or as the address of an `object` or an `embed`. README.md's
    list of where to keep visitors' text out leaves out these three.
- **Two parts can share an id.** Rendered apart, both have `for="f-1-i"` and `id="f-1-i"`. Joined on
  one page, the second label leads to the first field.
- **Some names silently miss their copy's id.** In a fragment, `style="fill:url(#g)"`,
  `href="/p#x"` and a block's `"@id":"#d"` are written as given, though their targets are renamed.
- **Copies share a `name`.** Two copies of a radio group act as one, and so do two of a `details`.
- **Indenting breaks lines between `li` elements,** even if a style sheet makes them inline.

## 2027-01-07, a second look (8b5916e)
Two more small bugs were found. Each gives wrong HTML without warning, but only on unlikely input.
The code hasn't changed since the review above, so its bugs and gaps still stand.

### What was tried
This looked where that review didn't, through programs that took the package by `stet add`. There
was still no browser, and no copy of the standards, so what a browser would do is from memory.
- Against models written in Python, with no disagreement:
  - every order of up to five children in a `table`, `dl`, `picture`, `hgroup`, `figure`, `details`,
    `fieldset` or `video` (17,885 in all), given directly or through groups, slots and fragments
  - 100,000 addresses with disguised schemes and hosts, each as a link's and as a script's
  - the path to one planted fault, in 30,000 trees
  - 50,000 awkward texts and values, read back from a `pre`, a `textarea` and others, in both layouts
  - 40,000 drawings, each placed twice, of which 22,774 had a loop
- A server that uses `markup.any_html`, with 16 callers at once and trees 4,090 and 300,000 nodes
  deep. Every answer was the same as the others to its request, and the deeper tree was refused.
- 18 shapes of page at sizes of 100,000 and 1,000,000, such as labels, `headers`, colliding ids and
  a chain of gradients. All but one took under 7 s. That one is no real page: 100,000 buttons whose
  `popovertarget` has 100,000 separate `class` attributes took over 20 s.
- A release of a program that imports the package, and about 70 cases by hand.

### Bugs
1. **Indenting splits a word when a `style` sets `all` straight after a `}`.** The input is this
   tree, given to `render_part` with `:indented`:
   ```html
   <div><b>un</b><div style="@media print { color: black } all: unset"><b>break</b></div><b>able</b></div>
   ```
   It should come back unchanged. CSS skips the at-rule up to its `}` and then reads `all: unset`,
   so the inner `div` is inline, and the text is "unbreakable". NOTES.md says that an element whose
   `style` sets `all` isn't a block, and SPEC.md rules out whitespace within running text. The
   program put the inner `div` and each `b` beside it on a line of its own, which reads as
   "un break able". With a `;` after the `}`, it's left alone.
2. **A NUL in a map's `name` lets that map take another's place.** The input is a `map` with the
   `name` `"m\0"`, then a `map` with the id `"m\u{fffd}"`, and then an `img` with the `usemap`
   `"#m\u{fffd}"`. It should be refused. The NUL is written as U+FFFD, so a browser finds the first
   map, and NOTES.md says that such a page is refused. The program returned
   `<map name="m�"></map><map id="m�"></map><img usemap="#m�">`. Those same bytes are refused if
   the `name` is given as `"m\u{fffd}"`.

### More gaps for the owner to decide
Each was tried, and README.md or NOTES.md allows each.
- **More places where outside text needs no `trusted`,** and that README.md's list of where to keep
  visitors' text out doesn't name: `//evil.test` as an `iframe`'s `src` or a button's `formaction`,
  and `/uploads/` as a `base`'s `href`, which moves every script that has a relative address.
- **A link to an id is respelled, even outside every fragment.** `href="#fn:1"` is written as
  `#fn%3A1`, and the route `#/inbox` as `#%2Finbox` if the page has the id `/inbox`. A browser still
  finds the element, but a script that reads the hash without decoding it doesn't.
- **A `use` in a `clipPath` may lead to a `g`.** SVG only lets it lead to a shape or a `text` there,
  so a browser ignores it, and what was to be clipped can vanish.
