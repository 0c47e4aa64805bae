// A drawing that depends on itself is refused, and no other is. test/chain.sh tries a large one.

import random
import wellnested { Node, Problem, attribute, element, fragment, group, id, render_part }
import ./helpers { el, is_accepted, link, outcome }

const looped = "this has a reference that leads back to it"

fn use_of(name: Str) -> Node { element(:use, [attribute("href", "#{name}")]) }

fn named(name: Str, take child: Node) -> Node { element(:g, [id(name)], [child]) }

test "a loop is refused at its first reference, and not at one that only leads to it" {
  start = group([use_of("a"), named("a", use_of("b"))])
  expect outcome(el(:svg, [start, named("b", use_of("a"))])) == "svg > g > use: {looped}"
  expect is_accepted(el(:svg, [start, named("b", link("#a"))]))
  expect is_accepted(el(:svg, [start, named("b", element(:use, [attribute("aria-owns", "a")]))]))
}

test "a mask can't mask what it holds, and a gradient can't be made from itself" {
  mask = element(:mask, [id("m")], [element(:rect, [attribute("mask", "url(#m)")])])
  expect outcome(el(:svg, [mask])) == "svg > mask > rect: {looped}"
  expect outcome(el(:svg, [element(:linearGradient, [id("g"), attribute("href", "#%67")])]))
    == "svg > linearGradient: {looped}"
}

test "an element may hold its own definition" {
  expect is_accepted(
    element(:svg, [attribute("fill", "url(#g)")], [element(:linearGradient, [id("g")])])
  )
}

test "a loop can cross drawings and copies, but like names in two copies don't make one" {
  outer = element(:svg, [id("a")], [use_of("b")])
  back = element(:use, [id("b").on_page(), attribute("href", "#a").on_page()])
  expect outcome(group([outer, fragment("f", [el(:svg, [back])])])) == "svg > use: {looped}"

  own = element(:use, [id("b").on_page(), attribute("href", "#a")])
  expect is_accepted(group([outer, fragment("f", [el(:svg, [own, named("a", el(:rect))])])]))
}

// A `mask` in a random drawing, which may be masked itself. Its id is its position.
data Piece { parent: Size?, mask: Size? }

// These are in the order of the page.
fn any_pieces(seed: u64) -> List<Piece> {
  var rng = random.new(seed), pieces = List<Piece>(), open = List<Size>()
  count = 1 + rng.below(10)
  for at in 0..count {
    open.truncate(rng.below(open.size + 1))
    mask: Size? = if rng.below(2) == 0 { rng.below(count) } else { none }
    pieces.push(Piece { parent: open.last(), mask })
    open.push(at)
  }

  pieces
}

fn nodes_in(pieces: [Piece], parent: Size?) -> List<Node> {
  var nodes = List<Node>()
  for at, piece in pieces {
    if piece.parent != parent { continue }
    mask = if piece.mask is some(target) { "url(#{target})" } else { "none" }
    nodes.push(element(:mask, [id("{at}"), attribute("mask", mask)], nodes_in(pieces, at)))
  }

  nodes
}

fn is_within(pieces: [Piece], at: Size, outer: Size) -> Bool {
  at == outer or (pieces[at].parent is some(parent) and is_within(pieces, parent, outer))
}

// Follows references from each target and all that it holds, until nothing new is reached.
fn comes_back(pieces: [Piece], start: Size) -> Bool {
  var reached: List<Size> = [start], done = 0
  while done < reached.size {
    done += 1
    target = pieces[reached[done - 1]].mask else continue
    if is_within(pieces, start, target) { return true }
    for at in 0..pieces.size {
      if is_within(pieces, at, target) { reached.push_unique(at) }
    }
  }

  false
}

fn path_to(pieces: [Piece], last: Size?) -> Text {
  at = last else return "svg"
  number = pieces[..at + 1].count(piece => piece.parent == pieces[at].parent)
  path_to(pieces, pieces[at].parent) + if number == 1 { " > mask" } else { " > mask[{number}]" }
}

test "a drawing is refused just where a plain search first comes back" (seed: u64) {
  pieces = any_pieces(seed)
  drawing = el(:svg, nodes_in(pieces, none))
  match List.filled_by(pieces.size, at => comes_back(pieces, at)).find(true) {
    some(first) => expect outcome(drawing) == "{path_to(pieces, first)}: {looped}"
    none => expect is_accepted(drawing)
  }
}
