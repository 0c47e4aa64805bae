// Grows random pages. Most random trees would be refused, so a page grows by one node at a time,
// and keeps each node with which it's still accepted.

import random
import wellnested { Node, Tag, group, render_page, text }
import ./helpers { el, page }

type Draft = element(Tag, List<Draft>) | text(Text)

fn node_of(draft: Draft) -> Node {
  match draft {
    :element(tag, children) => el(tag, children.map(child => node_of(child)))
    :text(content) => text(content)
  }
}

// Some elements are never accepted without their children, and others would seldom get any.
fn seedling(tag: Tag) -> Draft {
  children: List<Tag> = match tag {
    :details => [:summary]
    :picture => [:img]
    :hgroup => [:h1]
    :dl => [:dt, :dd]
    :table => [:tbody]
    :tbody => [:tr]
    :tr => [:td]
    :ul => [:li]
    else => []
  }

  :element(tag, children.map(child => seedling(child)))
}

fn insert(edit drafts: List<Draft>, take new: Draft, edit rng: random.Rng) {
  if not drafts.is_empty() and rng.below(5) > 0 {
    at = rng.below(drafts.size)
    if edit drafts[at] is :element(_, children) { return insert(edit children, new, edit rng) }
  }

  drafts.insert(rng.below(drafts.size + 1), new)
}

fn page_of(drafts: [Draft]) -> Node { page([], drafts.map(draft => node_of(draft))) }

const common_tags: List<Tag> = [:div, :div, :section, :p, :a, :b, :pre, :ul, :table]
const texts: List<Text> = ["word", " ", "\n  line\n", "<p>"]

pub fn grown_page(seed: u64) -> Node {
  var rng = random.new(seed), drafts: List<Draft> = [seedling(:div)]
  for _ in 0..60 {
    new: Draft = match rng.below(8) {
      0 => :text(texts[rng.below(texts.size)])
      1..=3 => seedling(common_tags[rng.below(common_tags.size)])
      else => seedling(Tag.all[rng.below(Tag.all.size)])
    }

    var longer = copy drafts
    insert(edit longer, new, edit rng)
    _ = render_page(page_of(longer)) catch _ { continue }
    drafts = longer
  }

  page_of(drafts)
}
