# Reviews

## 2027-01-07, after data blocks (1fd870d)
Two small bugs were found. Each refuses good input, and neither gives wrong HTML.

### What was tried
All of it ran through a built program that imports the package. No browser, and no copy of the HTML
standard, was at hand.
- 300,000 random JSON texts against Python's parser, with names that differ only in escapes or in
  half a surrogate pair, and a stray character in about a quarter. The two agreed on every refusal,
  and every accepted block read back as its value.
- 60,000 random trees of fragments, slots and blocks, whose ids look like generated or encoded ones.
  In the 38,000 that were accepted, each id was unique and each reference found its own target.
- 60,000 trees with no block gave the same HTML or problem as before the ticket (d965f08).
- Sizes: JSON of 1 GiB less a byte (2 s) and of 1 GiB (refused), objects with 500,000 awkward names,
  200,000 blocks, references or classes, and a copied tree 2,000,000 deep. None panicked or was slow.
- README.md's examples, and about 80 cases by hand, such as blocks in a `noscript`, a `select` and a
  `table`, odd types, line breaks in a `pre`, and the gaps below.

### Bugs
1. **Valid HTML is refused.** With `render_part`:

   | Input | What the program said |
   |-|-|
   | `<input list="l"><datalist id="l"><label>or pick <select><option>Cat</option></select></label></datalist>` | `datalist > label: this isn't allowed in datalist` |
   | `<details><summary><hgroup><h2>x</h2></hgroup></summary></details>` | `details > summary > hgroup: this isn't allowed in summary` |
   | `<details><summary><a href="/"><h2>x</h2></a></summary></details>` | `details > summary > a > h2: this isn't allowed in summary` |

   The last two are refused in a `legend` too. Each should be accepted. README.md and NOTES.md say
   that the table follows the HTML standard, and is only stricter where a browser would add
   something. The standard lets a `datalist` hold phrasing, a `summary` or a `legend` hold any
   heading content, and an `a` hold what its parent may. A browser keeps all three as written.
   A comment in tests/standard.tests says that the first two, and a `select`'s rich contents, are
   left out, but nothing that a user reads does. The third isn't mentioned anywhere.
2. **Some very large JSON is refused for a repeated name that it doesn't have.** Real data is
   unlikely to meet this. The input is a block of `{"\ud800":1,"\ud801":"…"}`, where the `…` is
   190,000,000 backslashes. It should be accepted, since it's one value, it's well under 1 GiB, and
   NOTES.md says that two halves differ. The program said `script: this block's text has a duplicate
   key in an object`. It's accepted with 160,000,000 backslashes, or with `x` as the second name.

### Gaps for the owner to decide
Each was tried, and could hurt a user. README.md or NOTES.md already names or allows each.
- **Outside text can send a visitor elsewhere, or load something.** These need no `trusted`:
  - a `meta` refresh of `0;url=//evil.test`, or a style sheet at `//evil.test/a.css`
  - a script at `/uploads/x.js`
  - a `style` of `background:url(//evil.test)`, or a `mask` of `image-set("//evil.test/a.png" 1x)`
  - any `ping` or `srcset`
  - `//evil.test` as a form's `action`, or as the address of an `object` or an `embed`. README.md's
    list of where to keep visitors' text out leaves out these three.
- **Two parts can share an id.** Rendered apart, both have `for="f-1-i"` and `id="f-1-i"`. Joined on
  one page, the second label leads to the first field.
- **Some names silently miss their copy's id.** In a fragment, `style="fill:url(#g)"`,
  `href="/p#x"` and a block's `"@id":"#d"` are written as given, though their targets are renamed.
- **Copies share a `name`.** Two copies of a radio group act as one, and so do two of a `details`.
- **Indenting breaks lines between `li` elements,** even if a style sheet makes them inline.
