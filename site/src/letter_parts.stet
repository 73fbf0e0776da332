// How the planners' screens refer to a letter, its author, and a paragraph's copies.
import icons { Icon }
import ../../src/excerpts { Author, Heading }
import ../../src/places { ParagraphId }
import ./reading { ResidentLine }

// Anyone can put an address in their name, so the real one is set apart.
pub view AuthorLabel(author: Author) {
  <span class="author">
    <span><ResidentLine text={author.name}/></span>" "
    <span class="author-email">{author.email}</span>
    if author.is_disabled { " "<span class="badge danger">"Disabled"</span> }
  </span>
}

pub view UncoveredBadge(count: Int) {
  if count == 0 {
    <span class="badge success">"All covered"</span>
  } else {
    <span class="badge warning">"{count} uncovered"</span>
  }
}

// Leads to a paragraph in its letter, and says who wrote it.
pub view ParagraphSource(at: ParagraphId, heading: Heading) {
  <a href="/desk/{at.plan_id}/letters/{at.letter_id}#paragraph-{at.position + 1}">
    "“" <ResidentLine text={heading.subject}/> "”, paragraph {at.position + 1}"
  </a>
  <small>"From " <AuthorLabel author={heading.author}/></small>
}

pub fn copies_text(count: Int) -> Text { count.with_noun("copy", "copies") }

// Leads to a paragraph's copies, if it has any but itself. `count` is none if they weren't counted.
pub view CopiesLink(at: ParagraphId, count: Size?) {
  if count != 1 {
    <a
      class="with-icon copies-link"
      href="/desk/{at.plan_id}/copies/{at.letter_id}/{at.position + 1}"
    >
      <Icon name={icons.files}/>
      if count is some(known) { {copies_text(known)} } else { "Look for copies" }
    </a>
  }
}
