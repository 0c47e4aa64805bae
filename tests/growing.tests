// Grows random pages. Most random trees would be refused, so a page grows by one change at a time,
// and keeps each change with which it's still accepted.

import random
import wellnested {
  Attribute, Node, Tag, attribute, class, element, flag, fragment, group, id, render_page, slot,
  text,
}
import ./helpers { page }

// A Node can't be looked into, so tests read the draft that it's made from.
pub data Draft { kind: Kind, children: List<Draft> = [] }

pub type Kind = element(Tag, List<Extra>) | text(Text) | group | fragment(Text) | slot

// An attribute. `unindented` calls that method, and leaves a mark for tests to find in the HTML.
pub type Extra =
  | id(Name)
  | labels(Name)
  | described_by(Name)
  | links_to(Name)
  | filled_with(Name)
  | view_box(Text)
  | classes(Text)
  | title(Text)
  | style(Text)
  | hidden
  | popover
  | editable
  | unindented

pub data Name { text: Text, is_on_page: Bool }

fn node_of(draft: Draft) -> Node {
  children = draft.children.map(child => node_of(child))
  match draft.kind {
    :element(tag, extras) => {
      node = element(tag, extras.map(extra => attribute_of(extra)), children)
      if extras.has(:unindented) { node.unindented() } else { node }
    }
    :text(content) => text(content)
    :group => group(children)
    :fragment(name) => fragment(name, children)
    :slot => slot(children)
  }
}

fn attribute_of(extra: Extra) -> Attribute {
  match extra {
    :id(name) => scoped(id(name.text), name)
    :labels(name) => scoped(attribute("for", name.text), name)
    :described_by(name) => scoped(attribute("aria-describedby", name.text), name)
    :links_to(name) => scoped(attribute("href", "#{name.text}"), name)
    :filled_with(name) => scoped(attribute("fill", "URL('#{name.text}') red"), name)
    :view_box(value) => attribute("viewBox", value)
    :classes(names) => class(names)
    :title(value) => attribute("title", value)
    :style(value) => attribute("style", value)
    :hidden => flag("hidden")
    :popover => flag("popover")
    :editable => flag("contenteditable")
    :unindented => flag("data-unindented")
  }
}

fn scoped(take given: Attribute, name: Name) -> Attribute {
  if name.is_on_page { given.on_page() } else { given }
}

// Some elements are never accepted without their children, and others would seldom get any.
fn seedling(tag: Tag, take extras: List<Extra> = []) -> Draft {
  children: List<Tag> = match tag {
    :details => [:summary]
    :picture => [:img]
    :hgroup => [:h1]
    :dl => [:dt, :dd]
    :table => [:tbody]
    :tbody => [:tr]
    :tr => [:td]
    :ul => [:li]
    else => []
  }

  Draft { kind: :element(tag, extras), children: children.map(child => seedling(child)) }
}

const common_tags: List<Tag> = [:div, :div, :section, :p, :a, :b, :pre, :ul, :table]
const texts: List<Text> = ["word", " ", "", "\n  line\n", "<p>", `" onclick='&lt;`, "</textarea>\r"]
const class_lists: List<Text> = ["a", "b a", " c\n\"> ", ""]

const styles: List<Text> = [
  "color: red",
  "display: inline",
  "white-space: pre",
  "float: left",
  "position: fixed",
]

// These are spelled so that generated ids often collide with each other and the page's.
const id_names: List<Text> = ["x", "x", "y", "1-x", "f-1-x", "f-1-x_", "\"é&"]
const fragment_names: List<Text> = ["f", "f", "f-1"]

fn one_of<T: Copy>(choices: [T], edit rng: random.Rng) -> T { choices[rng.below(choices.size)] }

fn any_name(edit rng: random.Rng) -> Name {
  Name { text: one_of(id_names, edit rng), is_on_page: rng.below(5) == 0 }
}

fn any_extra(edit rng: random.Rng) -> Extra {
  match rng.below(12) {
    0..=2 => :id(any_name(edit rng))
    3..=5 => :described_by(any_name(edit rng))
    6..=7 => :classes(one_of(class_lists, edit rng))
    8 => :title(one_of(texts, edit rng))
    9 => :style(one_of(styles, edit rng))
    else => one_of<Extra>([:hidden, :popover, :editable, :unindented, :unindented], edit rng)
  }
}

fn any_drawing(edit rng: random.Rng) -> Draft {
  gradient = any_name(edit rng)
  shape = Name { text: "shape{rng.below(9)}", is_on_page: rng.below(5) == 0 }
  words = Draft { kind: :text(one_of(texts, edit rng)) }
  Draft {
    kind: :element(:svg, [:view_box(one_of(texts, edit rng))]),
    children: [
      Draft {
        kind: :element(one_of<Tag>([:title, :desc, :text], edit rng), []),
        children: [words],
      },
      seedling(:use, [:links_to(shape)]),
      seedling(:g, [:id(shape), :filled_with(gradient)]),
      seedling(:linearGradient, [:id(gradient)]),
    ],
  }
}

fn any_draft(edit rng: random.Rng) -> Draft {
  name = any_name(edit rng)
  match rng.below(13) {
    0 => {
      // Indenting leaves alone all that's beside text, so most text brings its own element.
      words = Draft { kind: :text(one_of(texts, edit rng)) }
      if rng.below(4) == 0 { return words }
      Draft {
        kind: :element(one_of<Tag>([:p, :b, :pre, :textarea], edit rng), []),
        children: [words],
      }
    }
    1 => Draft {
      kind: :group,
      children: [seedling(:label, [:labels(name)]), seedling(:input, [:id(name)])],
    }
    2 => seedling(:label, [:labels(name)])
    3 => seedling(:a, [:links_to(name)])
    4..=7 => seedling(one_of(common_tags, edit rng))
    8 => any_drawing(edit rng)
    else => seedling(one_of(Tag.all, edit rng))
  }
}

// Makes one change somewhere among or below these drafts.
fn change(edit drafts: List<Draft>, edit rng: random.Rng) {
  if drafts.is_empty() { return drafts.push(any_draft(edit rng)) }

  at = rng.below(drafts.size)
  if drafts[at].kind is not :text(_) and rng.below(size_of(drafts[at]) + 2) > 1 {
    return change(edit drafts[at].children, edit rng)
  }

  match rng.below(12) {
    0..=2 => if edit drafts[at].kind is :element(_, extras) { extras.push(any_extra(edit rng)) }
    3..=4 => wrap(edit drafts, at, :fragment(one_of(fragment_names, edit rng)))
    5 => wrap(edit drafts, at, :slot)
    6 => if size_of(drafts[at]) < 20 { drafts.push(copy drafts[at]) }
    else => drafts.insert(rng.below(drafts.size + 1), any_draft(edit rng))
  }
}

// Puts the drafts from `at` on inside a new one.
fn wrap(edit drafts: List<Draft>, at: Size, take kind: Kind) {
  children = drafts.split_off(at)
  drafts.push(Draft { kind, children })
}

fn size_of(draft: Draft) -> Int { 1 + draft.children.sum(child => size_of(child)) }

// Returns a page with these drafts as its body.
pub fn page_of(drafts: [Draft]) -> Node { page([], drafts.map(draft => node_of(draft))) }

pub fn grown_drafts(seed: u64) -> List<Draft> {
  var rng = random.new(seed), drafts: List<Draft> = [seedling(:div)]
  for _ in 0..180 {
    var changed = copy drafts
    change(edit changed, edit rng)
    _ = render_page(page_of(changed)) catch _ { continue }
    drafts = changed
  }

  drafts
}

pub fn grown_page(seed: u64) -> Node { page_of(grown_drafts(seed)) }

// A change that's refused is dropped, so without this the pages could get plain unnoticed.
test "the pages have a bit of everything" {
  sources = List.filled_by(20, seed => render_page(grown_page(u64(seed)), :indented))
  for part in [`for="f-`, `href="#f-`, `describedby="f-`, `_"`, "data-unindented", "\n        <"] {
    expect sources.count(source => source.contains(part)) >= 5
  }

  for part in [`<a href="#f-`, `<use href="#f-`, `fill="url(#f-`] {
    expect sources.count(source => source.contains(part)) >= 5
  }
}
