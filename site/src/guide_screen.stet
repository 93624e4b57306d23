// The forum's rules, for its members.
import ../../share/terms { Reason }
import ../../share/weights { Record, hiding_weight, max_waiting_flags }
import ./author_notice { Reasons }
import ./shell { Shell }
import ./weight_bar { WeightBar }

const newcomer = Record {}.weight()
const proven = Record { upheld: 2 }.weight()
const mistaken = Record { rejected: 2 }.weight()

view GuideScreen() at "/guide" in Shell {
  <title>"How flagging works"</title>
  <main class="flow reading guide">
    <hgroup>
      <h1>"How flagging works"</h1>
      <p>
        "Our moderators are volunteers, and can't read everything. Your flags tell them where to look."
      </p>
    </hgroup>
    <section>
      <h2>"Flag abuse, and not disagreement"</h2>
      <Reasons reasons={Reason.all}/>
      <p>
        "Your name is never shown with a flag, even to moderators. You can have {max_waiting_flags} flags waiting at a time."
      </p>
    </section>
    <section>
      <h2>"Being right makes your flags heavier"</h2>
      <p>
        "A post is hidden once its flags weigh {hiding_weight}. No flag reaches 100, so nobody can hide a post alone."
      </p>
      <Example caption="Three newcomers hide a post." weights={[newcomer, newcomer, newcomer]}/>
      <Example
        caption="So do two members whose first two flags were upheld."
        weights={[proven, proven]}
      />
      <Example
        caption="Four whose first two were rejected don't, though a moderator still looks."
        weights={List.filled(4, mistaken)}
      />
    </section>
    <section>
      <h2>"If your post is hidden"</h2>
      <p>
        "You'll see why, and you can repair it once, which brings it straight back. If it's hidden again, it waits for a moderator. If you think that it's fine as it is, leave it for them to review."
      </p>
    </section>
    <section>
      <h2>"A moderator has the last word"</h2>
      <p>
        "They uphold the flags or reject them. Text that they've cleared can't be hidden by flags again unless it's edited. If they later reverse a ruling, each flagger's record becomes just what it would have been without the mistake."
      </p>
    </section>
    <section>
      <h2>"Suspensions"</h2>
      <p>
        "A moderator can suspend a member for 1, 7 or 30 days. If that's you, you'll see their note and when it ends. Until then you can't start a topic, reply, edit or flag. You can still read, delete your own posts and repair a hidden one, and the flags that you've already raised count as before. A suspension ends by itself, unless a moderator lifts or replaces it first."
      </p>
    </section>
    <section>
      <h2>"Sweeps"</h2>
      <p>
        "To clear away a flood, a moderator can sweep what a suspended or disabled member wrote in the last 24 hours, the last 7 days, or ever. That removes those posts at once, apart from any whose text has been cleared, and their author sees the moderator's note on each. Flags that were waiting on them count as upheld."
      </p>
      <p>
        "A swept post stays removed after the suspension ends, unless a moderator restores it. The post and its flaggers' records are then just as if the sweep had left it out."
      </p>
    </section>
  </main>
}

view Example(caption: Str, weights: List<Int>) {
  <figure><figcaption>{caption}</figcaption><WeightBar weights={weights}/></figure>
}
