// How the terms themselves are drawn.
import locale
import ../../share/document { Document, Id, Piece }
import ../../src/changes { ChangeKind }

pub view LegalText(document: Document, body: List<Piece>) {
  <p class="legal">
    for index, piece in body key index {
      match piece {
        :words(words) => "{words}"
        :term(_, written) | :overlap(_, written) => <Term
          document={document}
          ids={piece.mentions().map(it => it.id)}
          written={written}
        />
        :reference(id) => <span class="reference" tabindex="0" data-tip={document.heading_of(id)}>
          {document.cite(id)}
        </span>
      }
    }
  </p>
}

// A defined term shows its definition when it's pointed at or focused. Names that overlap show
// all of theirs.
pub view Term(document: Document, ids: List<Id>, written: Str) {
  live definitions =
    Set.of(ids).keys().map(id => "{document.heading_of(id)} {document.text_of(id)}")

  <span class="term" tabindex="0" data-tip={@definitions.join("\n\n")}>{written}</span>
}

// How a reference reads in a comparison with `other`'s text for `id`. If that number leads to
// another clause there, only their headings can show the difference.
pub fn cite_beside(document: Document, other: Document, id: Id, cited: Id) -> Text {
  is_ambiguous = other.provisions.get(id) is some(counterpart)
    and counterpart.references().any(it => it != cited and other.cite(it) == document.cite(cited))
  heading = if is_ambiguous { " [{document.provision(cited).title}]" } else { "" }
  "{document.cite(cited)}{heading}"
}

pub view ChangeBadge(change: ChangeKind) {
  match change {
    :added => <span class="badge success">"New"</span>
    :reworded => <span class="badge primary">"Reworded"</span>
    :removed => <span class="badge danger">"Removed"</span>
  }
}

// Gives words such as "clauses 2, 5, and 6".
pub fn clause_list(numbers: [Int]) -> Text {
  match numbers {
    [] => "no clause"
    [only] => "clause {only}"
    else => "clauses {locale.list(numbers.map(number => "{number}"))}"
  }
}
