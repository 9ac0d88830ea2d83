// Writes a result's expression for a person to read.

part of provenance

import json

// Returns the expression, as in "orders * (east + west)". A sum or a product that's used more than
// once gets a name such as #1 and a line of its own, so the text is as compact as the graph. A
// label that could be mistaken for that notation is quoted. The text is for people, and not for
// parsing.
pub fn Graph.formula<Label: Key + Copy + Owned + Shown>(self, tag: Tag) -> Text {
  require @has(tag)

  uses = @count_uses([tag.part])
  var names = Map<Part, Text>()
  for part in operands_first(uses.keys()) {
    if uses[part] > 1 and @nodes.key_at(part.index) is :sum(_, _) | :product(_, _) {
      names[part] = "#{names.size + 1}"
    }
  }

  var text = ""
  @write_part(tag.part, names, edit text)
  for part, name in names {
    text.add("\n{name} = ")
    @write_part(part, names, edit text)
  }

  text
}

// What's left to write. It's kept on a stack, since an expression may be too deep for a recursion.
type Piece = term(Part) | factor(Part) | symbol(Str)

// Writes one part in full, and the named parts inside it by their names.
fn Graph.write_part<Label: Key + Copy + Owned + Shown>(
  self,
  whole: Part,
  names: Map<Part, Text>,
  edit text: Text,
) {
  var pending: List<Piece> = [:term(whole)]
  while pending.pop() is some(piece) {
    match piece {
      :symbol(symbol) => text.add(symbol)
      :term(part) | :factor(part) if part != whole and names.has(part) => text.add(names[part])
      :term(part) | :factor(part) => match @nodes.key_at(part.index) {
        // Plain 0 and 1 could be mistaken for labels that are numbers.
        :zero => text.add("#zero")
        :one => text.add("#one")
        :source(label) => text.add(quoted_if_needed("{label}"))
        :sum(_, _) if piece is :factor(_) =>
          pending.extend([:symbol(")"), :term(part), :symbol("(")])
        :sum(a, b) => pending.extend([:term(b), :symbol(" + "), :term(a)])
        :product(a, b) => pending.extend([:factor(b), :symbol(" * "), :factor(a)])
      }
    }
  }
}

fn quoted_if_needed(take label: Text) -> Text {
  is_plain = not label.is_empty()
    and label.trim() == label
    and not label.has_controls()
    and label[0] is not '#' | '"'
    and label.find_in(operators) is none
    and has_balanced_parentheses(label)
  if is_plain { label } else { json.quote(label) }
}

const operators = ascii_set("+*")

// A label such as the tuple (7, 1) doesn't need quotes, since its parentheses group nothing else.
fn has_balanced_parentheses(label: Str) -> Bool {
  var depth = 0
  for byte in label.bytes {
    if byte == '(' { depth += 1 }
    if byte == ')' { depth -= 1 }
    if depth < 0 { return false }
  }

  depth == 0
}
