// Gives each element that has an id one that's unique on the page.
//
// The id that a caller gives is a *name*. It belongs to a scope, which is the page or one copy of a
// fragment. The page's names are written as they are, and a copy's get a prefix. A `map` may also
// have an *alias*, which is its `name` attribute, and which a browser takes for an id.

import ./escape { replace_nuls }
import ./names { Role }
import ./outline { Outline, page_scope }
import ./problems { Problem }

// Elements are identified by their positions in the outline. `by_alias` has the first `map` with
// each alias, as a browser reads it.
internal type Ids {
  by_element: Map<Size, Text> = Map(),
  by_id: Map<Text, Size> = Map(),
  by_name: Map<(Size, Text), Size> = Map(),
  by_alias: Map<Text, Size> = Map(),
}
  claim every at, id in @by_element { @by_id.get(id) == at }
  claim every _, at in @by_name { @by_element.has(at) }
  claim every key, _ in @by_name { key.0 != page_scope or @by_id.has(key.1) }
  claim every _, id in @by_element { is_well_formed_id(id.bytes) }

// An id isn't empty, and has no whitespace or NUL.
internal spec fn is_well_formed_id(id: [u8]) -> Bool {
  id.size > 0 and every c in id { c > ' ' }
}

// Each name leads to an element that was given that name, in the scope that it's listed under.
internal spec fn Ids.is_sound(self, outline: Outline) -> Bool {
  every key, at in @by_name { has_name(outline, at, key.0, key.1.bytes) }
}

// No name that was given is left out, so one that isn't found isn't there, and one that's found
// is no other element's.
internal spec fn Ids.is_complete(self, outline: Outline) -> Bool {
  every at in 0..outline.items.size {
    @has_recorded(outline, at, :fixed) and @has_recorded(outline, at, :prefixed)
  }
}

// Whether the item at `at` is recorded under its name, if it has an id of this kind.
spec fn Ids.has_recorded(self, outline: Outline, at: Size, kind: Kind) -> Bool {
  item = outline.items.get(at) else return true
  :element(element) = item.content else return true
  given = element.attributes.first_where(attribute => attribute.name.text == "id") else return true
  if (given.is_on_page or item.scope == page_scope) != (kind is :fixed) { return true }
  @by_name.get((item.scope, given.value)) == at
    and (kind is :prefixed or @by_name.get((page_scope, given.value)) == at)
}

// Whether any element was given this id in this scope.
internal spec fn is_given(outline: Outline, scope: Size, name: [u8]) -> Bool {
  any at in 0..outline.items.size { has_name(outline, at, scope, name) }
}

// Whether the item at `at` was given this id in this scope. One that's `on_page` is the page's too.
internal spec fn has_name(outline: Outline, at: Size, scope: Size, name: [u8]) -> Bool {
  at < outline.items.size
    and outline.items[at].content is :element(element)
    and element.attributes.first_where(attribute => attribute.name.text == "id") is some(given)
    and given.value.bytes == name
    and (outline.items[at].scope == scope or (scope == page_scope and given.is_on_page))
}

// The id that was assigned to an element, if any was.
internal spec fn Ids.assigned(self, at: Size) -> Text? { @by_element.get(at) }

internal fn Ids.assign(outline: Outline) -> Ids fails Problem {
  claim if succeeds { result.is_sound(outline) and result.is_complete(outline) }

  var ids = Ids {}

  // The ids that have to be written as they are go first, so that the others can avoid them.
  for at in 0..outline.items.size {
    invariant every done in 0..at { ids.has_recorded(outline, done, :fixed) }

    ids.define(outline, at, :fixed)
  }

  for at in 0..outline.items.size {
    invariant every done in 0..outline.items.size { ids.has_recorded(outline, done, :fixed) }
    invariant every done in 0..at { ids.has_recorded(outline, done, :prefixed) }

    ids.define(outline, at, :prefixed)
  }

  for at, item in outline.items {
    if item.content is :element(element)
        and element.tag is :map
        and element.get("name") is some(alias) {
      _ = ids.by_alias.get_or_insert(replace_nuls(alias), at)
    }
  }

  ids
}

// Returns the position of the element that has this name in this scope.
internal fn Ids.find(self, scope: Size, name: Str) -> Size? { @by_name.get((scope, name)) }

internal fn Ids.has(self, scope: Size, name: Str) -> Bool { @by_name.has((scope, name)) }

// Returns the id to write for an element that was given one.
internal fn Ids.of(self, at: Size) -> Str {
  claim @assigned(at) == result and is_well_formed_id(result.bytes)

  @by_element.get(at) else panic("every element that was given an id has been assigned one")
}

// Returns the element that a browser would find in place of `target`, by this kind of reference.
internal fn Ids.found_instead(self, target: Size, role: Role) -> Size? {
  match role {
    // An address is tried as it's written, before it's decoded.
    :address | :paint => if @by_id.get(@of(target).percent_encode()) is some(found)
        and found != target {
      return found
    }

    // A `usemap` finds the first map that has that id or that alias.
    :map_reference => if @by_alias.get(@of(target)) is some(found) and found < target {
      return found
    }
    else => {}
  }

  none
}

type Kind = fixed | prefixed

// Records the id of the item at `at`, if it has one of this kind.
fn Ids.define(edit self, outline: Outline, at: Size, kind: Kind) fails Problem {
  claim if (old self).is_sound(outline) { @is_sound(outline) }
  claim if succeeds { @has_recorded(outline, at, kind) }
  claim every key, found in old @by_name { @by_name.get(key) == found }

  item = outline.items[at]
  :element(element) = item.content else return
  given = element.attributes.first_where(attribute => attribute.name.text == "id") else return
  name = given.value
  is_fixed = given.is_on_page or item.scope == page_scope
  if is_fixed != (kind is :fixed) { return }

  id = if is_fixed { name } else { @unused(outline.prefix(item.scope) + name) }
  if name.is_empty() or not is_valid(id) { fail outline.problem(at, :invalid_id(id)) }
  if @by_id.has(id) or @by_name.has((item.scope, name)) {
    fail outline.problem(at, :repeated_id(name))
  }

  @by_element[at] = id
  @by_id[id] = at
  @by_name[(item.scope, name)] = at
  if is_fixed { @by_name[(page_scope, name)] = at }
}

// A prefixed id can be spelled like one of the page's, or like another fragment's.
fn Ids.unused(self, take id: Text) -> Text {
  while @by_id.has(id) { id.push('_') }
  id
}

// Whitespace would split an id in a list of references, and a NUL can't be written.
fn is_valid(id: Str) -> Bool { id.bytes.all(c => c > ' ') }
