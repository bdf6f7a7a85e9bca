// Replaces pieces of a text with others of the same size, so that the rest of it doesn't shift.
import ./question { Span }

pub data Replacement { span: Span, text: Text } where text.size == span.end - span.start

pub spec fn is_replaced(replacements: [Replacement], at: Int) -> Bool {
  any each in replacements { each.span.start <= at < each.span.end }
}

// Returns the part of the paper that's `within` this span. It panics if the replacements overlap or
// lie outside that.
pub fn spliced(paper: Str, within: Span, replacements: [Replacement]) -> Text {
  claim within.end <= paper.size and result.size == within.end - within.start
  claim every each in replacements {
    within.start <= each.span.start
      and each.span.end <= within.end
      and appears_at(result, each.text, each.span.start - within.start)
  }

  claim every at in within.start..within.end {
    is_replaced(replacements, at) or result[at - within.start] == paper[at]
  }

  in_order = replacements.sorted_by(each => each.span.start)
  var text = "", at = within.start
  for count, replacement in in_order {
    invariant within.start <= at and text.size == at - within.start
    invariant every each in in_order[..count] {
      within.start <= each.span.start
        and each.span.end <= at
        and appears_at(text, each.text, each.span.start - within.start)
    }

    // The text so far differs from the paper only where it was replaced.
    invariant every done in within.start..at {
      is_replaced(replacements, done)
        or done < paper.size and text[done - within.start] == paper[done]
    }

    text.add(paper[at..replacement.span.start])
    text.add(replacement.text)
    at = replacement.span.end
  }

  text + paper[at..within.end]
}
