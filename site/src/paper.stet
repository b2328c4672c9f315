// A whole set of terms, laid out to be read from top to bottom.
import ../../share/document { Document, Id }
import ./legal_text { LegalText }

pub view Paper(document: Document) {
  live definitions = document.definitions()

  <div class="paper">
    <div class="card sheet">
      for id in document.order { <Passage document={document} id={id}/> }
      if not @definitions.is_empty() { <h2 id="definitions">"Definitions"</h2> }
      for id in @definitions { <Passage document={document} id={id}/> }
    </div>
    <nav aria-label="Contents">
      <p class="eyebrow">"Contents"</p>
      for id in document.order { <a href="#part-{id}">{document.heading_of(id)}</a> }
      if not @definitions.is_empty() { <a href="#definitions">"Definitions"</a> }
    </nav>
  </div>
}

view Passage(document: Document, id: Id) {
  <div id="part-{id}">
    <h3>{document.heading_of(id)}</h3>
    <LegalText document={document} body={document.provision(id).body}/>
  </div>
}
