// What's wrong with a month's figures, and what may be.
import ../../share/doubts
import ../../share/obstacles
import ../../src/months { Month }

// There's only a clash with another month once the figures have no obstacles of their own.
pub view Findings(month: Month) {
  live reasons = if month.clash is some(reason) {
    [reason]
  } else {
    obstacles.for_month(month.in_force, month.past)
  }

  live warnings =
    month.skipped + doubts.about(month.figures, month.offsets).map(doubt => doubt.reason)

  if not @reasons.is_empty() {
    <div class="alert danger obstacles">
      <Points title="This month can't be approved yet" points={@reasons}/>
    </div>
  }
  if not @warnings.is_empty() {
    <div class="alert warning doubts"><Points title="Worth a second look" points={@warnings}/></div>
  }
}

const shown_at_first = 4

// A short list under a heading. The rest of a long one is folded away.
pub view Points(title: Str, points: List<Text>) {
  live split = min(points.size, shown_at_first)

  <div class="points">
    <strong>{title}</strong>
    <ul>
      for i, point in points[..@split] key i { <li>{point}</li> }
    </ul>
    if points.size > @split {
      <details>
        <summary>"{points.size - @split} more"</summary>
        <ul>
          for i, point in points[@split..] key i { <li>{point}</li> }
        </ul>
      </details>
    }
  </div>
}
