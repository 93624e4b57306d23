// The post that a reply answers.
import ../../share/terms { Standing }
import ../../src/topics { PlacedQuote }
import ./parts { link_to }

pub view QuoteBlock(placed: PlacedQuote) {
  <figure class="quote">
    <figcaption class="byline">
      <a href={link_to(placed.place)}>"{placed.quote.author} wrote"</a>
      if placed.quote.is_edited_since { <span class="badge">"Edited since"</span> }
    </figcaption>
    if placed.quote.words is some(words) {
      <blockquote>{words}</blockquote>
    } else {
      <p class="muted">{why_withheld(placed.quote.standing)}</p>
    }
  </figure>
}

table why_withheld(standing: Standing) -> Str {
  :deleted => "The quoted post was deleted by its author."
  :removed => "The quoted post was removed by a moderator."
  :hidden  => "The quoted post is hidden until a moderator reviews it."
  :visible => "The quoted words are withheld, since that post has changed, and it or this reply was flagged."
}
