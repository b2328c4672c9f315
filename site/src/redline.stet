// Shows how wording has changed, word by word.
import extra/diff_view
import extra/prose_diff { Paragraph, Span }
import ../../share/document { Document, Id }
import ./legal_text { cite_beside }

pub view DocumentRedline(before: Document, after: Document) {
  <diff_view.Prose
    class="redline"
    before={all_paragraphs(before, after)}
    after={all_paragraphs(after, before)}
  />
}

// Shows just the text, unless the title has changed too.
pub view ProvisionRedline(before: Document, after: Document, id: Id) {
  live is_retitled = before.provisions.get(id) is some(was)
    and after.provisions.get(id) is some(now)
    and was.title != now.title

  <diff_view.Prose
    class="redline"
    whole_text
    before={paragraphs(before, after, id, with_title: @is_retitled)}
    after={paragraphs(after, before, id, with_title: @is_retitled)}
  />
}

fn all_paragraphs(document: Document, other: Document) -> List<Paragraph> {
  (document.order + document.definitions()).flat_map(
    id => paragraphs(document, other, id, with_title: true)
  )
}

// A number is only a label, so a new one isn't drawn as a change of wording.
fn paragraphs(
  document: Document,
  other: Document,
  id: Id,
  with_title: Bool = false,
) -> List<Paragraph> {
  provision = document.provisions.get(id) else return []
  text = prose_diff.from_text(provision.text(cited => cite_beside(document, other, id, cited)))
  if not with_title { return text }
  label = document.number_of(id).map(number => "{number}.")
  [Paragraph { kind: :heading(3), spans: [Span { text: provision.title }], label }] + text
}
