// Small pieces that several screens draw.
import widgets/relative_time { RelativeTime }
import ../../share/boards { Board }
import ../../share/terms { Standing, Verdict }
import ../../src/topics { Place }

pub fn link_to(place: Place) -> Href {
  "/topics/{place.topic_id}?page={place.page}#post-{place.post_id}"
}

pub fn case_link(post_id: Int, number: Int) -> Href { "/cases/{post_id}/{number}" }

pub fn member_link(id: Str) -> Href { "/people/{id}" }

pub view Ago(moment: Moment) { <RelativeTime at={moment} is_past={true}/> }

pub view BoardBadge(board: Board) {
  <span class="badge hue-{Int(board) + 1}">{board.label}</span>
}

pub view StandingBadge(standing: Standing, is_repaired: Bool) {
  match standing {
    :visible if is_repaired => <span class="badge hue-1">"Repaired"</span>
    :visible => <span class="badge">"Visible"</span>
    :hidden => <span class="badge warning">"Hidden"</span>
    :removed => <span class="badge danger">"Removed"</span>
    :deleted => <span class="badge">"Deleted"</span>
  }
}

pub view VerdictBadge(verdict: Verdict) {
  <span class="badge {tone(verdict)}">{verdict.label}</span>
}

table tone(verdict: Verdict) -> Literal {
  :remove    => "danger"
  :keep_edit => "hue-1"
  :clear     => "success"
}
