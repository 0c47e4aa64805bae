// Why a page was refused, and where.

import ./tags { Tag }

// `path` leads from the outermost node to the one that's at fault.
pub data Problem { path: List<Step>, reason: Reason }

// `number` counts from 1, among the siblings that have the same landmark.
pub data Step { landmark: Landmark, number: Int }

pub type Landmark = element(Tag) | text | fragment(name: Text) | slot

pub type Reason =
  | not_a_page
  | not_allowed_in(Tag)
  | only_allowed_in(Tag)
  | out_of_order
  | only_one_allowed
  | missing_child(Tag)
  | missing_heading
  | attribute_not_allowed(name: Text)
  | repeated_attribute(name: Text)
  | needs_code(name: Text)
  | unsafe_address(name: Text)
  | stray_url(name: Text)
  | not_a_json_type(Text)
  | invalid_json(fault: Text)
  | invalid_id(Text)
  | repeated_id(Text)
  | unknown_id(Text)
  | wrong_target(attribute: Text, id: Text)
  | hides_target(id: Text)
  | leaves_page(attribute: Text)
  | target_in_noscript(id: Text)
  | field_in_noscript
  | header_in_other_table(id: Text)
  | label_leaves_fragment
  | label_without_field
  | not_the_labels_field
  | reference_loop
  | too_deep(limit: Int)

// Returns the path as in "html > body > card()[2] > p > table", where a number 1 is left out.
pub fn Problem.path_text(self) -> Text { @path.map(step => step_text(step)).join(" > ") }

pub Problem is Shown {
  fn text(self) -> Text {
    if @path.is_empty() { explain(@reason) } else { "{@path_text()}: {explain(@reason)}" }
  }
}

fn step_text(step: Step) -> Text {
  name: Text = match step.landmark {
    :element(tag) => tag.name
    :text => "#text"
    :fragment(called) => "{called}()"
    :slot => "#slot"
  }

  if step.number == 1 { name } else { "{name}[{step.number}]" }
}

fn explain(reason: Reason) -> Text {
  match reason {
    :not_a_page => "a page has to be one html element"
    :not_allowed_in(ancestor) => "this isn't allowed in {ancestor.name}"
    :only_allowed_in(ancestor) => "this is only allowed in {ancestor.name}"
    :out_of_order => "this is out of order among its siblings"
    :only_one_allowed => "its parent may have only one of these"
    :missing_child(tag) => "this needs a child {tag.name}"
    :missing_heading => "this needs a heading"
    :attribute_not_allowed(name) => "this can't have the attribute {name}"
    :repeated_attribute(name) => "the attribute {name} is given twice"
    :needs_code(name) => "the attribute {name} takes only code, given by `trusted`"
    :unsafe_address(name) => "the address in {name} isn't safe"
    :stray_url(name) =>
      "the attribute {name} can't have a backslash, or any url but a leading url(#name)"
    :not_a_json_type(given) => "\"{given}\" isn't a JSON type"
    :invalid_json(fault) => "this block's text {fault}"
    :invalid_id(id) => "\"{id}\" isn't a valid id"
    :repeated_id(id) => "the id \"{id}\" is already in use"
    :unknown_id(id) => "no id \"{id}\" is in scope here"
    :wrong_target(name, id) => {
      "the attribute {name} can't refer to \"{id}\", which is the wrong kind of element"
    }
    :hides_target(id) => "a browser would find this in place of the element with the id \"{id}\""
    :leaves_page(name) => {
      "the page's base can send the address in {name} to another page, "
        + "so put this page's path before the #"
    }
    :target_in_noscript(id) => {
      "\"{id}\" is in a noscript that this isn't in, so it isn't there when scripts run"
    }
    :field_in_noscript => "this label's field is in a noscript, so it isn't there when scripts run"
    :header_in_other_table(id) => {
      "the header \"{id}\" is in another table, where a browser doesn't look"
    }
    :label_leaves_fragment => "a label's field has to be in its own fragment"
    :label_without_field => "this label neither names a field nor holds one"
    :not_the_labels_field => "the label around this is for another field"
    :reference_loop => "this has a reference that leads back to it"
    :too_deep(limit) => "this is nested more than {limit} levels deep"
  }
}
