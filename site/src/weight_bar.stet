import ../../share/weights { hiding_weight }

// Draws flags end to end, against a line at the weight that hides a post.
pub view WeightBar(weights: List<Int>) {
  live total = weights.sum()

  // The bar runs past the line, so that its label always has room.
  live full_width = max(@total, hiding_weight * 4 / 3)

  <div class="weight-bar" role="img" aria-label="{@total} of the {hiding_weight} that hides a post">
    for i, weight in weights key i {
      <span class="part" style.width="{percent(weight, @full_width)}%">{weight}</span>
    }
    <span class="line" style.left="{percent(hiding_weight, @full_width)}%">
      <span>"Hides at {hiding_weight}"</span>
    </span>
  </div>
}

fn percent(part: Int, whole: Int) -> F64 { 100.0 * F64(part) / F64(whole) }
