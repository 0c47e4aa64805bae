// The elements of HTML and SVG, and what each may contain.

// Where an element may stand.
// - `phrasing`: in running text, and wherever a block may.
// - `block`: only in an element that holds flow content. A heading or an `hgroup` may also be in a
//   `summary` or a `legend`.
// - `part`: only in the parents that name it, as a list names `li`.
pub type Category = phrasing | block | part

// What an element may contain, besides the parts that it names.
// - `void`: nothing, and it has no end tag.
// - `parts`: nothing else.
// - `text`: text, and no other elements.
// - `phrasing`: text and phrasing elements.
// - `flow`: those, and blocks.
// - `transparent`: whatever its parent may.
//
// A few elements differ from their row. A `summary` or a `legend` also holds headings, a `div` in a
// `dl` only terms and descriptions, and a `datalist` that has an option no phrasing. holders.stet
// has all the exceptions.
pub type Contents = void | parts | text | phrasing | flow | transparent

pub table Tag    | category: Category | holds: Contents {
  a              | :phrasing          | :transparent
  abbr           | :phrasing          | :phrasing
  address        | :block             | :flow
  area           | :phrasing          | :void
  article        | :block             | :flow
  aside          | :block             | :flow
  audio          | :phrasing          | :transparent
  b              | :phrasing          | :phrasing
  base           | :part              | :void
  bdi            | :phrasing          | :phrasing
  bdo            | :phrasing          | :phrasing
  blockquote     | :block             | :flow
  body           | :part              | :flow
  br             | :phrasing          | :void
  button         | :phrasing          | :phrasing
  canvas         | :phrasing          | :transparent
  caption        | :part              | :flow
  cite           | :phrasing          | :phrasing
  code           | :phrasing          | :phrasing
  col            | :part              | :void
  colgroup       | :part              | :parts
  data           | :phrasing          | :phrasing
  datalist       | :phrasing          | :phrasing
  dd             | :part              | :flow
  del            | :phrasing          | :transparent
  details        | :block             | :flow
  dfn            | :phrasing          | :phrasing
  dialog         | :block             | :flow
  div            | :block             | :flow
  dl             | :block             | :parts
  dt             | :part              | :flow
  em             | :phrasing          | :phrasing
  embed          | :phrasing          | :void
  fieldset       | :block             | :flow
  figcaption     | :part              | :flow
  figure         | :block             | :flow
  footer         | :block             | :flow
  form           | :block             | :flow
  h1             | :block             | :phrasing
  h2             | :block             | :phrasing
  h3             | :block             | :phrasing
  h4             | :block             | :phrasing
  h5             | :block             | :phrasing
  h6             | :block             | :phrasing
  head           | :part              | :parts
  header         | :block             | :flow
  hgroup         | :block             | :parts
  hr             | :block             | :void
  html           | :part              | :parts
  i              | :phrasing          | :phrasing
  iframe         | :phrasing          | :parts
  img            | :phrasing          | :void
  input          | :phrasing          | :void
  ins            | :phrasing          | :transparent
  kbd            | :phrasing          | :phrasing
  label          | :phrasing          | :phrasing
  legend         | :part              | :phrasing
  li             | :part              | :flow
  link           | :phrasing          | :void
  main           | :block             | :flow
  map            | :phrasing          | :transparent
  mark           | :phrasing          | :phrasing
  menu           | :block             | :parts
  meta           | :part              | :void
  meter          | :phrasing          | :phrasing
  nav            | :block             | :flow
  noscript       | :phrasing          | :transparent
  object         | :phrasing          | :transparent
  ol             | :block             | :parts
  optgroup       | :part              | :parts
  option         | :part              | :text
  output         | :phrasing          | :phrasing
  p              | :block             | :phrasing
  picture        | :phrasing          | :parts
  pre            | :block             | :phrasing
  progress       | :phrasing          | :phrasing
  q              | :phrasing          | :phrasing
  rp             | :part              | :text
  rt             | :part              | :phrasing
  ruby           | :phrasing          | :phrasing
  s              | :phrasing          | :phrasing
  samp           | :phrasing          | :phrasing
  script         | :phrasing          | :parts
  search         | :block             | :flow
  section        | :block             | :flow
  select         | :phrasing          | :parts
  small          | :phrasing          | :phrasing
  source         | :part              | :void
  span           | :phrasing          | :phrasing
  strong         | :phrasing          | :phrasing
  style          | :part              | :parts
  sub            | :phrasing          | :phrasing
  summary        | :part              | :phrasing
  sup            | :phrasing          | :phrasing
  table          | :block             | :parts
  tbody          | :part              | :parts
  td             | :part              | :flow
  textarea       | :phrasing          | :text
  tfoot          | :part              | :parts
  th             | :part              | :flow
  thead          | :part              | :parts
  time           | :phrasing          | :phrasing
  title          | :part              | :text
  tr             | :part              | :parts
  track          | :part              | :void
  u              | :phrasing          | :phrasing
  ul             | :block             | :parts
  var            | :phrasing          | :phrasing
  video          | :phrasing          | :transparent
  wbr            | :phrasing          | :void

  // SVG has these, and shares `a` and `title` with HTML.
  svg            | :phrasing          | :parts
  circle         | :part              | :parts
  clipPath       | :part              | :parts
  defs           | :part              | :parts
  desc           | :part              | :text
  ellipse        | :part              | :parts
  g              | :part              | :parts
  line           | :part              | :parts
  linearGradient | :part              | :parts
  mask           | :part              | :parts
  path           | :part              | :parts
  polygon        | :part              | :parts
  polyline       | :part              | :parts
  radialGradient | :part              | :parts
  rect           | :part              | :parts
  stop           | :part              | :parts
  symbol         | :part              | :parts
  text           | :part              | :text
  tspan          | :part              | :text
  use            | :part              | :parts
}

internal fn Tag.is_heading(self) -> Bool { self is :h1 | :h2 | :h3 | :h4 | :h5 | :h6 }

internal fn Tag.is_heading_content(self) -> Bool { @is_heading() or self is :hgroup }

internal fn Tag.is_section(self) -> Bool { self is :article | :aside | :nav | :section }

internal fn Tag.is_shape(self) -> Bool {
  self is :path | :rect | :circle | :ellipse | :line | :polyline | :polygon
}

internal fn Tag.is_gradient(self) -> Bool { self is :linearGradient | :radialGradient }

// Whether an element's `href` says what it's made from, where a link's says where to go.
internal fn Tag.draws_from_href(self) -> Bool { self is :use or @is_gradient() }

fn Tag.is_svg_container(self) -> Bool { self is :svg | :g | :defs | :symbol | :mask }

// This leaves out `a` and `title`, which are SVG or HTML according to where they stand.
internal fn Tag.is_always_svg(self) -> Bool {
  @is_svg_container()
    or @is_shape()
    or @is_gradient()
    or self is :clipPath | :desc | :stop | :text | :tspan | :use
}

// The children that an element takes by name, whatever its contents are. These rows and the next
// table's follow the HTML standard, apart from the differences that README.md lists under "Limits".
// For one, a `tr` isn't a part of a `table`, since a browser would put a `tbody` between the two.
internal table names_part(parent: Tag, child: Tag) -> Bool {
  :html                      | :head or :body                         => true
  :head                      | :title or :base or :meta or :link or :style or :script or :noscript => true
  :ul or :ol or :menu        | :li or :script                         => true
  :dl                        | :dt or :dd or :div or :script          => true
  :table                     | :caption or :colgroup or :thead or :tbody or :tfoot or :script => true
  :colgroup                  | :col                                   => true
  :thead or :tbody or :tfoot | :tr or :script                         => true
  :tr                        | :td or :th or :script                  => true
  :select                    | :option or :optgroup or :hr or :script => true
  :optgroup or :datalist     | :option or :script                     => true
  :picture                   | :source or :img or :script             => true
  :audio or :video           | :source or :track                      => true
  :ruby                      | :rt or :rp                             => true
  :details                   | :summary                               => true
  :fieldset                  | :legend                                => true
  :figure                    | :figcaption                            => true
  :hgroup                    | :p or :script                          => true
  :hgroup                    | _                                      => child.is_heading()
  _                          | _                                      => parent.is_always_svg() and names_svg_part(parent, child)
}

// The elements that may not be inside another at any depth.
internal table excludes(ancestor: Tag, tag: Tag) -> Bool {
  _                      | :main                                    => ancestor is not :html | :body | :div | :form
  :a or :dfn or :form or :label or :meter or :noscript or :progress | _ => tag == ancestor
  :audio or :video       | :audio or :video                         => true
  :caption               | :table                                   => true
  :header or :footer or :address or :dt or :th | :header or :footer => true
  :address               | :address                                 => true
  :address or :dt or :th | _                                        => tag.is_heading_content() or tag.is_section()
  _                      | _                                        => false
}

table names_svg_part(parent: Tag, child: Tag) -> Bool {
  :desc           | _               => false
  _               | :title or :desc => true
  _               | :stop           => parent.is_gradient()
  :text or :tspan | _               => child is :tspan | :a
  :clipPath       | _               => child.is_shape() or child is :use | :text
  _               | :tspan          => false
  _               | _               => parent.is_svg_container() and (child.is_always_svg() or child is :a)
}
