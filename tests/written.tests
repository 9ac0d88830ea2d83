// A model that writes each expression out in full, so two parts are the same exactly when their
// texts are.

import ./pipelines { Step, pick }

// An expression's text, and that of each different source, sum and product in it.
pub data Written { text: Text, parts: Set<Text> = Set() }

fn combined(a: Written, symbol: Str, b: Written) -> Written {
  text = "({a.text} {symbol} {b.text})"
  var parts = a.parts.union(b.parts)
  parts.add(text)
  Written { text, parts }
}

pub fn written_step(earlier: [Written], step: Step) -> Written {
  match step {
    :zero => Written { text: "0" }
    :one => Written { text: "1" }
    :source(source) => Written { text: source.name, parts: Set<Text>.of([source.name]) }
    :plus(x, y) => {
      (a, b) = (pick(earlier, x), pick(earlier, y))
      if a.text == "0" { b } else if b.text == "0" { a } else { combined(a, "+", b) }
    }
    :times(x, y) => {
      (a, b) = (pick(earlier, x), pick(earlier, y))
      if a.text == "0" or b.text == "0" { return Written { text: "0" } }
      if a.text == "1" { b } else if b.text == "1" { a } else { combined(a, "*", b) }
    }
  }
}
