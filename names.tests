expect ["href", "accept-charset", "aria-label", "data-hx-on:click"].all(name => is_known(name))

test "a misspelled name, or one that could end a tag, isn't known" {
  expect not is_known(
    each("", "hreff", "HREF", "aria-lable", "data-", "data-a b", "data-a>", "a href")
  )
}

test "a name is only known with the capitals that SVG gives it" {
  expect not is_known(
    each("viewbox", "ViewBox", "D", "onClick", "data-A", "data-viewBox", "xlink:href")
  )
}

// From the index of attributes in the HTML standard, with `property` from RDFa and `capture` from
// HTML Media Capture. It goes by attribute, where `own_attributes` goes by element.
const elements_by_attribute = """
  abbr: th
  accept: input
  accept-charset: form
  action: form
  allow allowfullscreen sandbox srcdoc: iframe
  alpha capture checked colorspace list pattern step: input
  alt: area img input
  as color imagesizes imagesrcset: link
  async defer nomodule: script
  autocomplete: form input select textarea
  autoplay controls loop muted preload: audio video
  blocking: link script style
  charset content http-equiv property: meta
  cite: blockquote del ins q
  closedby: dialog
  cols rows wrap: textarea
  colspan headers rowspan: td th
  command commandfor: button
  coords shape: area
  crossorigin: audio img link script video
  data: object
  datetime: del ins time
  decoding ismap usemap: img
  default kind srclang: track
  dirname maxlength minlength placeholder readonly: input textarea
  disabled: button fieldset input link optgroup option select textarea
  download ping: a area
  enctype method novalidate: form
  fetchpriority: img link script
  for: label output
  form: button fieldset input object output select textarea
  formaction formenctype formmethod formnovalidate formtarget: button input
  height width: canvas embed iframe img input object source video
  high low optimum: meter
  href: a area base link
  hreflang: a link
  integrity: link script
  label: optgroup option track
  loading: iframe img
  max: input meter progress
  media: link meta source style
  min: input meter
  multiple size: input select
  name: button details fieldset form iframe input map meta object output select textarea
  open: details dialog
  playsinline poster: video
  popovertarget popovertargetaction: button input
  referrerpolicy: a area iframe img link script
  rel: a area form link
  required: input select textarea
  reversed start: ol
  scope: th
  selected: option
  sizes: img link source
  span: col colgroup
  src: audio embed iframe img input script source track video
  srcset: img source
  target: a area base form
  type: a button embed input link object ol script source
  value: button data input li meter option progress
  """

// The same for SVG, without the attributes that all its elements have.
const svg_elements_by_attribute = """
  clipPathUnits: clipPath
  cx cy: circle ellipse radialGradient
  d: path
  download hreflang ping referrerpolicy rel target type: a
  dx dy lengthAdjust rotate textLength: text tspan
  fr fx fy: radialGradient
  gradientTransform gradientUnits spreadMethod: linearGradient radialGradient
  height width: mask rect svg symbol use
  href: a linearGradient radialGradient use
  maskContentUnits maskUnits: mask
  offset: stop
  pathLength: circle ellipse line path polygon polyline rect
  points: polygon polyline
  preserveAspectRatio viewBox: svg symbol
  r: circle radialGradient
  refX refY: symbol
  rx ry: ellipse rect
  transform: a circle clipPath defs ellipse g line path polygon polyline rect svg symbol text use
  x y: mask rect svg symbol text tspan use
  x1 x2 y1 y2: line linearGradient
  xmlns: svg
  """

fn attributes_in(index: Str, tag: Tag) -> List<Str> {
  var expected = List<Str>()
  for line in index.lines() {
    (names, elements) = line.cut(':')
    if (elements else "").words().has(tag.name) { expected.append(names.words().list()) }
  }

  expected.sorted()
}

test "each element has just the attributes that the standard gives it" {
  tag = each(Tag.all)
  expect own_attributes(tag).words().list().sorted() == attributes_in(elements_by_attribute, tag)

  in_svg = attributes_in(svg_elements_by_attribute, tag)
  expect own_svg_attributes(tag).words().list().sorted() == in_svg
  expect in_svg.all(name => is_known(name))
}

test "every element has the global attributes of HTML, and the states and properties of ARIA" {
  common = """
    accesskey autocapitalize autocorrect autofocus class contenteditable dir draggable enterkeyhint
    hidden id inert inputmode is itemid itemprop itemref itemscope itemtype lang nonce popover role
    slot spellcheck style tabindex title translate writingsuggestions
    """

  // These are ARIA's groups: widgets, live regions, relationships and the rest.
  aria = """
    autocomplete checked disabled errormessage expanded haspopup hidden invalid label level modal
    multiline multiselectable orientation placeholder pressed readonly required selected sort
    valuemax valuemin valuenow valuetext
    atomic busy live relevant
    activedescendant colcount colindex colindextext colspan controls describedby details flowto
    labelledby owns posinset rowcount rowindex rowindextext rowspan setsize
    braillelabel brailleroledescription current description keyshortcuts roledescription
    """

  expect common.words().all(name => is_global(name))
  expect aria.words().all(name => is_global("aria-{name}"))
  expect not elements_by_attribute.lines()
    .any(line => line.cut(':').0.words().any(name => is_global(name)))
}

test "no other attribute is taken for a list, a reference, an address or code" {
  var names = global_attributes.words().map(name => "{name}")
  names.append(aria_attributes.words().map(name => "aria-{name}"))
  names.append(presentation_attributes.words().map(name => "{name}"))
  for tag in Tag.all {
    names.append(own_svg_attributes(tag).words().map(name => "{name}"))
    names.append(own_attributes(tag).words().map(name => "{name}"))
  }

  // The tests of references, addresses, scripts and drawings, in tests/, try each of these.
  expect Set.of(names.filter(name => role_of(name) is not :plain)) == Set.of(
    """
      class id usemap srcdoc action cite data formaction href poster src clip-path fill mask stroke
      commandfor for form headers itemref list popovertarget aria-activedescendant aria-controls
      aria-describedby aria-details aria-errormessage aria-flowto aria-labelledby aria-owns
      """.words()
      .map(name => "{name}")
  )
}
