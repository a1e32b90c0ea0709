// The small pictures in the panels. Each stands beside words that say the same.
import ../emblems { Emblem }
import ../portraits { Expression, crown_drawing, portrait }
import ../rules/family { Guest }

pub view Face(guest: Guest, expression: Expression = :hopeful, is_crowned: Bool = false) {
  <svg class="face" viewBox="-48 -48 96 96" aria-hidden="true">
    for index, shape in portrait(guest, expression) key index {
      if shape.line_width > 0.0 {
        <path d={shape.drawing} fill="none" stroke={shape.color} stroke-width={shape.line_width}/>
      } else {
        <path d={shape.drawing} fill={shape.color}/>
      }
    }
    if is_crowned {
      <path class="crown" d={crown_drawing} transform="translate(-3 -27) rotate(-9)"/>
    }
  </svg>
}

pub view EmblemPicture(emblem: Emblem) {
  <svg class="emblem" viewBox="-11 -11 22 22" aria-hidden="true"><path d={emblem.drawing}/></svg>
}

pub view StarPicture(is_won: Bool) {
  <svg class="star" class.won={is_won} viewBox="-11 -11 22 22" aria-hidden="true">
    <path d={Emblem.star.drawing}/>
  </svg>
}
