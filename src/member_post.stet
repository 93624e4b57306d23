// A post as it's listed on its author's page, for moderators.
import ../share/terms { Standing }
import ./docket { Docket }
import ./post { Wording }

pub data MemberPost {
  id: Int,
  written_at: Moment,
  standing: Standing,
  wording: Wording?,   // none if it's deleted
  sweep_number: Int?,  // the sweep that holds it, if one does
}

pub fn MemberPost.new(docket: Docket, sweep_number: Int?) -> MemberPost {
  claim result.wording == if docket.post.is_deleted { none } else { some(docket.post.wording) }

  MemberPost {
    id: docket.id,
    written_at: docket.post.written_at,
    standing: docket.standing(),
    wording: if docket.post.is_deleted { none } else { docket.post.wording },
    sweep_number,
  }
}
