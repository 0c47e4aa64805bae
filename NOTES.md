# Notes

## Open questions about the spec
- **What does the table allow?** The spec doesn't give one. It follows the HTML standard's content
  models, and is stricter where a browser would add something: a `tr` needs its `tbody`.
- **May a fragment refer to an id outside itself?** Only one of the page's own, and only by saying
  so. A label in a fragment never may, since the spec says "its own copy".
- **What should an unsafe link do?** The page is refused, with the path to the link. Nothing is
  quietly replaced, so check a visitor's address before you use it.

## Rules that must always hold
1. What a visitor typed stays text. It never becomes a tag, an attribute or a script.
2. A browser builds the tree that I wrote. If it wouldn't, I get the path to the misplaced element
   and no HTML.
3. No two elements of my page have the same id, however often I repeat a fragment.
4. A label points to the field in its own copy of a fragment, and no reference points at nothing.
5. Indenting never adds whitespace within running text or preformatted content.
6. Merging class lists loses no class, and repeats none.
