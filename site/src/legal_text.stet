// How the terms themselves are drawn.
import locale
import ../../share/document { Document, Id, Piece }
import ../../src/changes { ChangeKind }

pub view LegalText(document: Document, body: List<Piece>) {
  <p class="legal">
    for index, piece in body key index {
      match piece {
        :words(words) => "{words}"
        :term(id, written) => <Term document={document} id={id} written={written}/>
        :reference(id) => <span class="reference" tabindex="0" data-tip={document.heading_of(id)}>
          {document.cite(id)}
        </span>
      }
    }
  </p>
}

// A defined term shows its definition when it's pointed at or focused.
pub view Term(document: Document, id: Id, written: Str) {
  <span class="term" tabindex="0" data-tip="{document.heading_of(id)} {document.text_of(id)}">
    {written}
  </span>
}

pub view ChangeBadge(change: ChangeKind) {
  match change {
    :added => <span class="badge success">"New"</span>
    :reworded => <span class="badge primary">"Reworded"</span>
    :removed => <span class="badge danger">"Removed"</span>
  }
}

// Gives words such as "clauses 2, 5, and 6".
pub fn clause_list(numbers: [Int]) -> Text {
  match numbers {
    [] => "no clause"
    [only] => "clause {only}"
    else => "clauses {locale.list(numbers.map(number => "{number}"))}"
  }
}
