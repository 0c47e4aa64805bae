// The attributes of HTML and SVG: which elements have each, and what its value means.

import ./tags { Tag }

// An attribute's name. It can only be written as a string literal with no interpolation, so it
// never comes from outside data, and a name that neither language has stops the build.
pub type AttributeName {
  internal readonly text: Text,
  internal readonly role: Role,
  is_global: Bool,
  is_svg_global: Bool,
  is_presentation: Bool,
}
  // A name has nothing that could end it or its tag, and it's never given another name's role.
  claim (is_plain_name(@text.bytes) or keeps_capitals(@text)) and @role == role_of(@text)

internal spec fn is_plain_name(name: [u8]) -> Bool {
  name.size > 0 and every c in name { c is 'a'..='z' | '0'..='9' | '-' | '_' | '.' | ':' }
}

// What a browser does with an attribute's value.
internal type Role =
  | plain
  | classes
  | id
  | reference
  | references
  | map_reference
  | address
  | paint
  | code

pub AttributeName is FromLiteral<()> {
  fn plan(pieces: [Str], _known: [()?]) -> AttributeName fails Refused {
    [name] = pieces else fail Refused { message: "A name can't have an interpolation." }
    if not is_known(name) {
      fail Refused {
        message: "HTML has no attribute {name}, and nor has our SVG. One of your own begins with data-.",
      }
    }

    AttributeName {
      text: name,
      role: role_of(name),
      is_global: is_global(name),
      is_svg_global: is_svg_global(name),
      is_presentation: has_word(presentation_attributes, name),
    }
  }

  fn fill(plan: AttributeName, .._holes: ()) -> AttributeName { plan }
}

internal fn AttributeName.suits(self, tag: Tag, is_svg: Bool) -> Bool {
  if not is_svg { return @is_global or has_word(own_attributes(tag), @text) }
  @is_svg_global
    or (@is_presentation and tag is not :title | :desc)
    or has_word(own_svg_attributes(tag), @text)
}

table role_of(name: Str) -> Role {
  "class"                                     => :classes
  "id"                                        => :id
  "form" or "list" or "popovertarget" or "commandfor" or "aria-activedescendant" => :reference
  "for" or "headers" or "itemref" or "aria-controls" or "aria-describedby" => :references
  "aria-details" or "aria-errormessage" or "aria-flowto" or "aria-labelledby" => :references
  "aria-owns"                                 => :references
  "usemap"                                    => :map_reference
  "href" or "src" or "action" or "formaction" or "cite" or "poster" or "data" => :address
  "fill" or "stroke" or "clip-path" or "mask" => :paint
  "srcdoc"                                    => :code
  else                                        => if is_event_handler(name) { :code } else { :plain }
}

fn is_event_handler(name: Str) -> Bool {
  name.strip_prefix("on") is some(event) and is_lower_case_word(event)
}

fn is_known(name: Str) -> Bool {
  if not is_lower_case_word(name) and not keeps_capitals(name) { return false }
  is_global(name)
    or has_word(presentation_attributes, name)
    or Tag.all.any(
      tag => has_word(own_attributes(tag), name) or has_word(own_svg_attributes(tag), name)
    )
}

fn is_global(name: Str) -> Bool {
  if name.strip_prefix("data-") is some(rest) { return is_lower_case_word(rest) }
  if name.strip_prefix("aria-") is some(rest) { return has_word(aria_attributes, rest) }
  is_event_handler(name) or has_word(global_attributes, name)
}

fn is_svg_global(name: Str) -> Bool {
  if has_word(global_attributes, name) {
    return has_word("class id lang role style tabindex", name)
  }

  is_global(name)
}

// In SVG, a browser gives these names their capitals back.
fn keeps_capitals(name: Str) -> Bool {
  // Each is a word of letters, and lowering it wouldn't give it a role.
  claim if result {
    name.size > 0 and every c in name.bytes { c is 'a'..='z' | 'A'..='Z' }
  }

  claim if result { role_of(name.lower_ascii()) is :plain }

  name is "clipPathUnits" | "gradientTransform" | "gradientUnits" | "lengthAdjust"
    | "maskContentUnits" | "maskUnits" | "pathLength" | "preserveAspectRatio" | "refX" | "refY"
    | "spreadMethod" | "textLength" | "viewBox"
}

// Capitals are left out because a browser would lower them, and two names could become one.
fn is_lower_case_word(text: Str) -> Bool {
  not text.is_empty() and text.bytes.all(c => c is 'a'..='z' | '0'..='9' | '-' | '_' | '.' | ':')
}

fn has_word(names: Str, name: Str) -> Bool { names.words().has(name) }

const global_attributes = """
  accesskey autocapitalize autocorrect autofocus class contenteditable dir draggable enterkeyhint
  hidden id inert inputmode is itemid itemprop itemref itemscope itemtype lang nonce popover role
  slot spellcheck style tabindex title translate writingsuggestions
  """

const aria_attributes = """
  activedescendant atomic autocomplete braillelabel brailleroledescription busy checked colcount
  colindex colindextext colspan controls current describedby description details disabled
  errormessage expanded flowto haspopup hidden invalid keyshortcuts label labelledby level live
  modal multiline multiselectable orientation owns placeholder posinset pressed readonly relevant
  required roledescription rowcount rowindex rowindextext rowspan selected setsize sort valuemax
  valuemin valuenow valuetext
  """

table own_attributes(tag: Tag) -> Str {
  :a                => "href target download ping rel hreflang type referrerpolicy"
  :area             => "alt coords shape href target download ping rel referrerpolicy"
  :audio            => "src crossorigin preload autoplay loop muted controls"
  :base             => "href target"
  :blockquote or :q => "cite"
  :button           => button_attributes
  :canvas           => "width height"
  :col or :colgroup => "span"
  :data or :li      => "value"
  :del or :ins      => "cite datetime"
  :details          => "name open"
  :dialog           => "open closedby"
  :embed            => "src type width height"
  :fieldset         => "disabled form name"
  :form             => "accept-charset action autocomplete enctype method name novalidate rel target"
  :iframe           => "src srcdoc name sandbox allow allowfullscreen width height referrerpolicy loading"
  :img              => image_attributes
  :input            => input_attributes
  :label            => "for"
  :link             => link_attributes
  :map              => "name"
  :meta             => "name http-equiv content charset media property"
  :meter            => "value min max low high optimum"
  :object           => "data type name form width height"
  :ol               => "reversed start type"
  :optgroup         => "disabled label"
  :option           => "disabled label selected value"
  :output           => "for form name"
  :progress         => "value max"
  :script           => script_attributes
  :select           => "autocomplete disabled form multiple name required size"
  :source           => "type media src srcset sizes width height"
  :style            => "media blocking"
  :td               => "colspan rowspan headers"
  :textarea         => textarea_attributes
  :th               => "colspan rowspan headers scope abbr"
  :time             => "datetime"
  :track            => "default kind label src srclang"
  :video            => "src crossorigin poster preload autoplay playsinline loop muted controls width height"
  else              => ""
}

const button_attributes = """
  command commandfor disabled form formaction formenctype formmethod formnovalidate formtarget name
  popovertarget popovertargetaction type value
  """

const image_attributes = """
  alt crossorigin decoding fetchpriority height ismap loading referrerpolicy sizes src srcset usemap
  width
  """

const input_attributes = """
  accept alpha alt autocomplete capture checked colorspace dirname disabled form formaction
  formenctype formmethod formnovalidate formtarget height list max maxlength min minlength multiple
  name pattern placeholder popovertarget popovertargetaction readonly required size src step type
  value width
  """

const link_attributes = """
  href crossorigin rel as media hreflang type sizes imagesrcset imagesizes referrerpolicy integrity
  blocking color disabled fetchpriority
  """

const script_attributes = """
  src type nomodule async defer crossorigin integrity referrerpolicy blocking fetchpriority
  """

const textarea_attributes = """
  autocomplete cols dirname disabled form maxlength minlength name placeholder readonly required
  rows wrap
  """

// SVG's attributes for painting and text. Most are inherited, so any element may have them.
const presentation_attributes = """
  alignment-baseline baseline-shift clip-path clip-rule color color-interpolation color-rendering
  direction display dominant-baseline fill fill-opacity fill-rule font-family font-size
  font-size-adjust font-stretch font-style font-variant font-weight letter-spacing mask mask-type
  opacity overflow paint-order pointer-events shape-rendering stop-color stop-opacity stroke
  stroke-dasharray stroke-dashoffset stroke-linecap stroke-linejoin stroke-miterlimit stroke-opacity
  stroke-width text-anchor text-decoration text-overflow text-rendering transform-origin
  unicode-bidi vector-effect visibility white-space word-spacing writing-mode
  """

table own_svg_attributes(tag: Tag) -> Str {
  :a                    => "href target download ping rel hreflang type referrerpolicy transform"
  :circle               => "cx cy r pathLength transform"
  :clipPath             => "clipPathUnits transform"
  :defs or :g           => "transform"
  :ellipse              => "cx cy rx ry pathLength transform"
  :line                 => "x1 y1 x2 y2 pathLength transform"
  :linearGradient       => "href x1 y1 x2 y2 gradientUnits gradientTransform spreadMethod"
  :mask                 => "x y width height maskUnits maskContentUnits"
  :path                 => "d pathLength transform"
  :polygon or :polyline => "points pathLength transform"
  :radialGradient       => "href cx cy r fx fy fr gradientUnits gradientTransform spreadMethod"
  :rect                 => "x y width height rx ry pathLength transform"
  :stop                 => "offset"
  :svg                  => "viewBox width height x y preserveAspectRatio transform xmlns"
  :symbol               => "viewBox width height x y preserveAspectRatio refX refY transform"
  :text                 => "x y dx dy rotate textLength lengthAdjust transform"
  :tspan                => "x y dx dy rotate textLength lengthAdjust"
  :use                  => "href x y width height transform"
  else                  => ""
}
