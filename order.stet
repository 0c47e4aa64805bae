// Checks the order and the number of an element's children, once each is known to be allowed there.

import ./holders { Holder }
import ./outline { Outline }
import ./problems { Problem }
import ./tags { Tag }

// The children of one parent come in stages, which never go down. `child` is none for text.
table stage(parent: Tag, child: Tag?) -> Int {
  :html                        | some(:head)     => 0
  :table                       | some(:caption)  => 0
  :table                       | some(:colgroup) => 1
  :table                       | some(:thead)    => 2
  :table                       | some(:tbody)    => 3
  :details                     | some(:summary)  => 0
  :fieldset                    | some(:legend)   => 0
  :audio or :video or :picture | some(:source)   => 0
  :audio or :video             | some(:track)    => 1
  _                            | _               => 4
}

table is_single(parent: Tag, child: Tag) -> Bool {
  _        | :html or :head or :body or :title or :base => true
  _        | :caption or :thead or :tfoot or :summary or :legend or :figcaption => true
  :picture | :img => true
  _        | _    => false
}

table required_children(parent: Tag) -> List<Tag> {
  :html    => [:head, :body]
  :head    => [:title]
  :details => [:summary]
  :picture => [:img]
  else     => []
}

// `at` is the child's position in the outline, and `tag` is none for text.
data Child { at: Size, tag: Tag? }

internal fn check_order(outline: Outline) fails Problem {
  if outline.whole is :page { check_top(outline) }
  for at, item in outline.items {
    :element(element) = item.content else continue
    holder = Holder.of(element.tag, outline.tag(item.parent))
    match holder {
      :term_group => check_term_group(outline, at, children_of(outline, at, holder))
      :ordinary(tag) if has_ordered_children(tag) =>
        check_children(outline, at, tag, children_of(outline, at, holder))
      else => {}
    }
  }
}

fn has_ordered_children(tag: Tag) -> Bool {
  tag is :html | :head | :table | :dl | :hgroup | :picture | :details | :fieldset | :figure | :audio
    | :video
}

// Where an element holds only parts, a script may stand anywhere among them, so it's left out.
fn children_of(outline: Outline, at: Size, holder: Holder) -> List<Child> {
  var children = outline.children(at).map(child => Child { at: child, tag: outline.tag(child) })
  if holder.holds() is :parts { children.retain(child => child.tag is not some(:script)) }
  children
}

fn check_top(outline: Outline) fails Problem {
  roots = outline.children(0)
  if roots.size != 1 { fail outline.problem(roots.get(1) else 0, :not_a_page) }
}

fn check_children(outline: Outline, at: Size, parent: Tag, children: [Child]) fails Problem {
  check_stages(outline, at, parent, children)
  match parent {
    :dl => check_term_list(outline, at, children)
    :figure => check_figure(outline, children)
    :hgroup => check_heading_group(outline, at, children)
    else => {}
  }
}

fn check_stages(outline: Outline, at: Size, parent: Tag, children: [Child]) fails Problem {
  var reached = 0, singles = List<Tag>()
  for child in children {
    if child.tag is some(tag) and is_single(parent, tag) {
      if singles.has(tag) { fail outline.problem(child.at, :only_one_allowed) }
      singles.push(tag)
    }

    if stage(parent, child.tag) < reached { fail outline.problem(child.at, :out_of_order) }
    reached = stage(parent, child.tag)
  }

  for tag in required_children(parent) {
    if not singles.has(tag) { fail outline.problem(at, :missing_child(tag)) }
  }
}

// A `dl` has either groups in `div`s, or terms that are each followed by a description.
fn check_term_list(outline: Outline, at: Size, children: [Child]) fails Problem {
  first = children.first() else return
  has_groups = first.tag is some(:div)
  if children.first_where(child => (child.tag is some(:div)) != has_groups) is some(stray) {
    fail outline.problem(stray.at, :not_allowed_in(:dl))
  }

  if not has_groups { check_term_ends(outline, at, children) }
}

// A group has all its terms before its descriptions.
fn check_term_group(outline: Outline, at: Size, children: [Child]) fails Problem {
  for index in 1..children.size {
    if children[index - 1].tag is some(:dd) and children[index].tag is some(:dt) {
      fail outline.problem(children[index].at, :out_of_order)
    }
  }

  check_term_ends(outline, at, children)
}

fn check_term_ends(outline: Outline, at: Size, children: [Child]) fails Problem {
  if children.first()?.tag is not some(:dt) { fail outline.problem(at, :missing_child(:dt)) }
  if children.last()?.tag is not some(:dd) { fail outline.problem(at, :missing_child(:dd)) }
}

// A figure's caption comes first or last.
fn check_figure(outline: Outline, children: [Child]) fails Problem {
  index = children.find_where(child => child.tag is some(:figcaption)) else return
  if 0 < index < children.size - 1 { fail outline.problem(children[index].at, :out_of_order) }
}

fn check_heading_group(outline: Outline, at: Size, children: [Child]) fails Problem {
  headings = children.filter(child => child.tag is some(tag) and tag.is_heading())
  if headings.is_empty() { fail outline.problem(at, :missing_heading) }
  if headings.get(1) is some(second) { fail outline.problem(second.at, :only_one_allowed) }
}
