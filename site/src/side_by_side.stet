// A provision as a customer accepted it, beside how it reads now.
import extra/prose_diff { Mark, Paragraph, Span }
import ../../share/document { Document, Id }
import ../../src/review { Review }
import ./legal_text { Term, cite_beside }
import ./namesakes { original_of }

type Side = accepted | current

// One side of the comparison. Its document may not have that provision.
data Version { document: read Document, id: Id }

fn Version.is_there(self) -> Bool { @document.provisions.has(@id) }

// A stretch of one side's text. It's changed if the other side doesn't have it.
data Run { text: Text, is_changed: Bool, terms: List<Id> }

pub view SideBySide(review: Review, id: Id) {
  <div class="pair">
    <Column review={review} id={id} side={:accepted}/>
    <Column review={review} id={id} side={:current}/>
  </div>
}

view Column(review: Review, id: Id, side: Side) {
  live accepted = Version { document: review.before, id: original_of(review, id) }
  live current = Version { document: review.after, id }
  live own = if side == :accepted { @accepted } else { @current }
  live is_in_both = @accepted.is_there() and @current.is_there()

  <div class={side.name}>
    <p class="eyebrow">
      match side {
        :accepted => "You accepted · edition {review.accepted}"
        :current => "Now · edition {review.edition}"
      }
    </p>
    if @own.is_there() {
      <p class="legal">
        <b class={@own.document.provision(@own.id).kind.name}>
          "{@own.document.heading_of(@own.id)} "
        </b>
        for index, run in runs(@accepted, @current, side) key index {
          if not run.is_changed or not @is_in_both {
            <Words document={@own.document} run={run}/>
          } else if side == :accepted {
            <del><Words document={@own.document} run={run}/></del>
          } else {
            <ins><Words document={@own.document} run={run}/></ins>
          }
        }
      </p>
    } else {
      <p class="legal muted">
        <i>
          if side == :accepted { "This wasn't there." } else { "This has been removed." }
        </i>
      </p>
    }
  </div>
}

view Words(document: Document, run: Run) {
  if run.terms.is_empty() {
    "{run.text}"
  } else {
    <Term document={document} ids={run.terms} written={run.text}/>
  }
}

fn runs(accepted: Version, current: Version, side: Side) -> List<Run> {
  pieces = prose_diff.compare(
    accepted.paragraph_beside(current),
    current.paragraph_beside(accepted),
  ).flat_map(row => row.pieces)
  pieces.filter_map(piece => match (piece.change, side) {
    (:added, :current) | (:removed, :accepted) =>
      some(Run { text: piece.text, is_changed: true, terms: terms_of(piece.marks) })
    (:reformatted(old_marks), :accepted) =>
      some(Run { text: piece.text, is_changed: false, terms: terms_of(old_marks) })
    (:same | :reformatted(_), _) =>
      some(Run { text: piece.text, is_changed: false, terms: terms_of(piece.marks) })
    else => none
  })
}

// The text is compared as one paragraph, so that each side keeps its own line breaks. A term's id
// goes through the comparison as a mark.
fn Version.paragraph_beside(self, other: Version) -> List<Paragraph> {
  provision = @document.provisions.get(@id) else return []
  spans = provision.body.map(piece => match piece {
    :words(text) => Span { text }
    :term(_, text) | :overlap(_, text) => Span {
      text,
      marks: piece.mentions().map(it => Mark.other("{it.id}")),
    }
    :reference(clause) => Span { text: cite_beside(@document, other.document, other.id, clause) }
  })

  [Paragraph { spans }]
}

fn terms_of(marks: [Mark]) -> List<Id> {
  marks.filter_map(mark => if mark is :other(id) { id.to_int() } else { none })
}
