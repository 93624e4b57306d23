// Small pieces that several screens draw.
import widgets/relative_time { RelativeTime }
import ../../share/boards { Board }
import ../../src/topics { Place }

pub fn link_to(place: Place) -> Href {
  "/topics/{place.topic_id}?page={place.page}#post-{place.post_id}"
}

pub view Ago(moment: Moment) { <RelativeTime at={moment} is_past={true}/> }

pub view BoardBadge(board: Board) {
  <span class="badge hue-{Int(board) + 1}">{board.label}</span>
}
