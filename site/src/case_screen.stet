// One case: what was flagged, why, and what has been ruled.
import ../../share/weights { rough_label }
import ../../src/moderation
import ./evidence { FlagList, FlaggedTexts }
import ./parts { StandingBadge, link_to }
import ./queue_screen { QueueLayout }
import ./ruling_panel { RulingPanel }

view CaseScreen(post_id: Int, number: Int) at "/cases/{post_id}/{number}" in QueueLayout {
  live page = await Server.moderation.case_page(post_id, number)
  live file = @page.file

  <title>"{@file.author}'s post"</title>
  <div class="case">
    <header>
      <h2>"{@file.author}'s post"</h2>
      <p class="byline">
        <StandingBadge standing={@file.standing} is_repaired={@file.is_repaired}/>
        <span>"in " <a href={link_to(@page.place)}>{@page.place.topic_title}</a></span>
      </p>
    </header>
    <FlaggedTexts file={@file}/>
    <section>
      <h3 class="flag-total">
        "{@file.flags.size.with_noun("flag", "flags")}, weighing {rough_label(@file.weight)}"
      </h3>
      <FlagList file={@file}/>
    </section>
    <RulingPanel file={@file}/>
  </div>
}
