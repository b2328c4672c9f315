// All that the page knows of namesakes, which src/namesakes.stet defines and finds.
import ../../share/document { Id }
import ../../src/namesakes { Namesake }
import ../../src/review { Review }

// What has become of a provision's title since the customer agreed.
pub type Title =
  | no_namesake
  | brought_back(namesake: Id, original: Id, edition: Int)  // The original has been removed.
  | freed_by_renaming  // The original is still there, under another title.

// `id` may be the namesake, or an original that has been removed.
pub fn title_of(review: Review, id: Id) -> Title {
  namesake = namesake_of(review, id)
  Namesake { accepted, edition } = review.namesakes.get(namesake) else return :no_namesake
  if review.after.provisions.has(accepted) { return :freed_by_renaming }
  :brought_back(namesake, accepted, edition)
}

// A namesake's original. Anything else is its own.
pub fn original_of(review: Review, id: Id) -> Id { review.namesakes.get(id)?.accepted else id }

// The current namesake of an original that has been removed. Anything else is its own.
pub fn namesake_of(review: Review, id: Id) -> Id {
  if review.after.provisions.has(id) { return id }
  review.namesakes.keys()
      .last_where(it => original_of(review, it) == id and review.after.provisions.has(it))
    else id
}
