// One case: what was flagged, why, and what has been ruled.
import ../../share/weights { rough_label }
import ../../src/moderation
import ./evidence { FlagList, FlaggedTexts }
import ./parts { StandingBadge, link_to, member_link }
import ./queue_screen { QueueLayout }
import ./ruling_panel { RulingPanel }

view CaseScreen(post_id: Int, number: Int) at "/cases/{post_id}/{number}" in QueueLayout {
  live page = await Server.moderation.case_page(post_id, number)
  live file = @page.file

  <title>"{@file.author}'s post"</title>
  <div class="case">
    <header>
      <h2>"{@file.author}'s post"</h2>
      <p class="byline">
        <StandingBadge standing={@file.standing} is_repaired={@file.is_repaired}/>
        <span>"in " <a href={link_to(@page.place)}>{@page.place.topic_title}</a></span>
      </p>
      <p class="offenses">
        "{offenses(@page.author.offense_count)} "
        <a href={member_link(@page.author.id)}>"See {@file.author}'s page"</a>
      </p>
    </header>
    <FlaggedTexts file={@file} quote={@page.quote}/>
    <section>
      <h3 class="flag-total">
        "{@file.flags.size.with_noun("flag", "flags")}, weighing {rough_label(@file.weight)}"
      </h3>
      <FlagList file={@file}/>
    </section>
    <RulingPanel file={@file}/>
  </div>
}

table offenses(count: Int) -> Text {
  0    => "None of their other posts is swept or has an upheld flag."
  1    => "1 of their other posts is swept or has an upheld flag."
  else => "{count.with_commas()} of their other posts are swept or have upheld flags."
}
