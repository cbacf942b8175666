// Draws papers in a circle, with an arrow from each to the one that it needs.
import ../rules/papers { Paper }
import ./paper_icon { PaperIcon }
import ./words { circle_in_words }

// Lengths are in hundredths of the drawing's width, and angles in degrees clockwise from the top.
const radius = 35.0

fn x_at(angle: F64) -> F64 { (50.0 + radius * angle.to_radians().sin()).round_to(2) }

fn y_at(angle: F64) -> F64 { (50.0 - radius * angle.to_radians().cos()).round_to(2) }

// `children` go in the middle. If the ring `is_broken`, its first arrow is crossed out.
pub view Ring(papers: List<Paper>, is_broken: Bool = false, children: view()) {
  spacing = 360.0 / F64(papers.size)

  // Two papers sit side by side. Many are drawn smaller, to leave room for the arrows.
  first = if papers.size == 2 { -90.0 } else { 0.0 }
  clearance = min(27.0, spacing * 0.36)

  <div
    class="ring"
    role="img"
    aria-label={circle_in_words(papers)}
    style.--seal="{(clearance * 1.05).round_to(1)}cqw"
  >
    <svg viewBox="0 0 100 100">
      for i in 0..papers.size {
        from = first + spacing * F64(i)
        <Arrow
          from={from + clearance}
          to={from + spacing - clearance}
          is_cut={is_broken and i == 0}
        />
      }
    </svg>
    for i, paper in papers key i {
      angle = first + spacing * F64(i)
      <div class="seal" style.left="{x_at(angle)}%" style.top="{y_at(angle)}%">
        <PaperIcon paper={paper}/>
        <b>{paper.title}</b>
      </div>
    }
    <div class="middle">children()</div>
  </div>
}

view Arrow(from: F64, to: F64, is_cut: Bool) {
  middle = (from + to) / 2.0

  <g class="arrow" class.cut={is_cut}>
    <path
      class="shaft"
      d="M {x_at(from)} {y_at(from)} A {radius} {radius} 0 0 1 {x_at(to)} {y_at(to)}"
    />
    <path
      d="M -2.4 -1.9 L 0 0 L -2.6 1.7"
      transform="translate({x_at(to)} {y_at(to)}) rotate({to})"
    />
    if is_cut {
      <path
        class="cross"
        d="M -3 -3 L 3 3 M -3 3 L 3 -3"
        transform="translate({x_at(middle)} {y_at(middle)})"
      />
    } else {
      <text x={x_at(middle)} y={y_at(middle)}>"needs"</text>
    }
  </g>
}
