import ./case { flag_by, polite, rude, ruling }
import ./post { Wording }

pub fn post_by(author_id: Str) -> Post {
  Post { topic_id: 1, author_id, wording: rude, written_at: Moment.epoch() }
}

fn heavy_case(number: Int, wording: Wording) -> Case {
  Case { number, flags: ["bo", "cy", "di"].map(id => flag_by(id, wording: wording)) }
}

fn hidden_post() -> Docket {
  Docket { id: 1, post: post_by("ann"), cases: [heavy_case(1, rude)], is_swept: false }
}

test "a hidden post follows whichever ruling stands" {
  var docket = hidden_post()
  expect docket.standing() is :hidden
  docket.cases[0].rulings.push(ruling(:remove))
  expect docket.standing() is :removed
  docket.cases[0].rulings.push(ruling(:clear))
  expect docket.standing() is :visible and docket.is_cleared()
  docket.cases[0].rulings.push(ruling(:remove))
  expect docket.standing() is :removed and not docket.is_cleared()
}

test "a repair shows the post, and it takes a new case to hide it again" {
  var docket = hidden_post()
  expect docket.open_case()?.number == 1
  docket.post = Post { ..docket.post, wording: polite, repaired_case: 1 }
  expect docket.standing() is :visible and docket.repair() is :unreviewed
  expect docket.open_case() is none
  docket.cases.push(heavy_case(2, polite))
  expect docket.standing() is :hidden
}

test "cleared text stays up under any weight, but an edit of it doesn't" {
  var docket = hidden_post()
  docket.cases[0].rulings.push(ruling(:clear))
  docket.cases.push(heavy_case(2, rude))
  expect docket.standing() is :visible
  docket.post.wording = polite
  expect docket.standing() is :hidden
}
